expect keys_of("The quick-witted FOX's 2nd den.")
  == ["the", "quick", "witted", "fox", "s", "2nd", "den"]

expect keys_of(" \n…—!? 🦊\u{fe0f} \u{301}").is_empty()
expect keys_of("Straße ΟΔΟΣ ﬁn Ａ") == keys_of("STRASSE οδος fin a")
expect keys_of("cafe\u{301}") == keys_of("CAFÉ")
expect keys_of("café") != keys_of("cafe")
expect keys_of("हिन्दी भाषा 한국어").size == 3
expect keys_of("Go東京タワーgo") == ["go", "東", "京", "タ", "ワ", "ー", "go"]
expect keys_of("ｶﾞｰ") == keys_of("ガー")

test "a span counts the original characters, even where the key has more or fewer" {
  spans = split("🦊 Straße, cafe\u{301}".char_list()).map(word => (word.span.start, word.span.end))
  expect spans == [(2, 8), (10, 15)]
}

test "long words have short keys, and still differ at their last letter" {
  long = "x".repeat(10_000)
  expect keys_of(long)[0].size <= 128
  expect keys_of("{long}a") == keys_of("{long}A") and keys_of("{long}a") != keys_of("{long}b")
}

test "a word that's cut out of its text is the same word" (text: Text) {
  chars = text.char_list()
  for word in split(chars) {
    expect keys_of(text_of(chars[word.span.start..word.span.end])) == [word.key]
  }
}

// The index refuses such a key, since it keeps a document's keys one on each line.
test "no character puts a line break in a key" {
  for code in 0..=0x10ffff {
    c = Char.of(u32(code)) else continue
    if kind_of(c) is not :separator { expect not key_of([c]).has('\n') }
  }
}
