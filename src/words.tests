import random

expect keys_of("The quick-witted FOX's 2nd den.")
  == ["the", "quick", "witted", "fox", "s", "2nd", "den"]

expect keys_of(" \n…—!? 🦊\u{fe0f} \u{301}").is_empty()
expect keys_of("Straße ΟΔΟΣ ﬁn Ａ") == keys_of("STRASSE οδος fin a")
expect keys_of("cafe\u{301}") == keys_of("CAFÉ")
expect keys_of("café") != keys_of("cafe")
expect keys_of("हिन्दी भाषा 한국어").size == 3
expect keys_of("Go東京タワーgo") == ["go", "東", "京", "タ", "ワ", "ー", "go"]
expect keys_of("ｶﾞｰ") == keys_of("ガー")

test "a span counts the original characters, even where the key has more or fewer" {
  spans = split("🦊 Straße, cafe\u{301}".char_list()).map(word => (word.span.start, word.span.end))
  expect spans == [(2, 8), (10, 15)]
}

test "long words have short keys, and still differ at their last letter" {
  long = "x".repeat(10_000)
  expect keys_of(long)[0].size <= 128
  expect keys_of("{long}a") == keys_of("{long}A") and keys_of("{long}a") != keys_of("{long}b")
}

test "a word that's cut out of its text is the same word" (text: Text) {
  chars = text.char_list()
  for word in split(chars) {
    expect keys_of(text_of(chars[word.span.start..word.span.end])) == [word.key]
  }
}

// The index refuses such a key, since it keeps a document's keys one on each line.
test "no character puts a line break in a key" {
  for code in 0..=0x10ffff {
    c = Char.of(u32(code)) else continue
    if kind_of(c) is not :separator { expect not key_of([c]).has('\n') }
  }
}

// A rule in another module could change while `rules` stayed the same, and old documents would then
// be missed. If a new library is needed, see that `rules` covers its version before listing it
// here.
test "the rules' name covers all that they depend on" {
  expect source.lines().filter(line => line.starts_with("import ") or line.starts_with("part "))
    == ["import codec", "import json \{ Json }", "import sha256", "import unicode"]
  expect rules.contains(unicode.version) and rules.contains(codec.hex(sha256.sha256(source)))
}

// ## Spellings

// Generated text seldom has these side by side. The jamo and the kana compose with what follows.
table Piece | text: Str {
  letter    | "e"
  capital   | "É"
  digit     | "7"
  long      | "abcdefghijklmnopqrstuvwxyzabcdefghijklmnopqrstuvwxyzabcdefghijkl"
  sign      | "東"
  kana      | "ｶﾞ"
  jamo      | "\u{1112}\u{1161}"
  accent    | "\u{301}"
  space     | " "
  emoji     | "🦊"
}

fn joined(pieces: [Piece]) -> Text { pieces.map(piece => piece.text).join("") }

fn chars_from(first: Char, last: Char) -> List<Char> {
  List.filled_by(Int(last) - Int(first) + 1, i => {
    Char.of(u32(Int(first) + i)) else panic("the range has no surrogates")
  })
}

const invisibles: List<Char> = ['\u{ad}', '\u{200d}', '\u{2060}']
const selectors = chars_from('\u{fe00}', '\u{fe0f}') + chars_from('\u{e0100}', '\u{e01ef}')

test "invisible characters change no word, and belong to the one that they follow" (
  pieces: List<Piece>,
  other: Text,
  seed: u16,
) {
  var rng = random.new(seed)
  plain = (joined(pieces) + other).char_list()

  // `moved` has where each of the plain characters now is, and then where the text ends.
  var padded = List<Char>(), moved = List<Size>()
  for at in 0..=plain.size {
    for _ in 0..rng.below(3) {
      choices = if rng.below(2) == 0 { invisibles } else { selectors }
      padded.push(choices[rng.below(choices.size)])
    }

    moved.push(padded.size)
    if at < plain.size { padded.push(plain[at]) }
  }

  expect split(padded) == split(plain).map(word => {
    Word { span: Span { start: moved[word.span.start], end: moved[word.span.end] }, key: word.key }
  })
}

test "every invisible character is ignored" {
  for c in invisibles + selectors { expect keys_of("{c}a{c}b{c} {c} 東{c}") == ["ab", "東"] }
}

// A character that counts as another gives the same words and spans, whatever stands beside it.
fn check_counts_as(odd: Char, plain: Char, before: Str, after: Str) {
  expect split("{before}{odd}{after}".char_list()) == split("{before}{plain}{after}".char_list())
}

test "every subscript counts as its digit" (before: List<Piece>, after: List<Piece>) {
  for digit, subscript in chars_from('₀', '₉') {
    check_counts_as(subscript, chars_from('0', '9')[digit], joined(before), joined(after))
  }
}

test "every Kangxi radical counts as its compatible form" (before: Piece?, after: Piece?) {
  for radical in chars_from('\u{2f00}', '\u{2fd5}') {
    [plain] = unicode.nfkc("{radical}").char_list() else panic("it stands for one character")
    expect plain != radical
    check_counts_as(radical, plain, before?.text else "", after?.text else "")
  }
}

// Many of these have letters or digits as their compatible forms too, as ², ™ and ㎏ do.
test "every other character that's no letter, digit or mark only separates words" {
  joining = Set.of(invisibles + chars_from('₀', '₉') + chars_from('\u{2f00}', '\u{2fd5}'))
  for code in 0..=0x10ffff {
    c = Char.of(u32(code)) else continue
    label = unicode.category(c).label
    if label[0] is 'L' | 'M' or label is "Nd" | "Nl" or joining.has(c) { continue }
    expect kind_of(c) is :separator
  }
}

test "every letter matches its other cases" {
  for code in 0..=0x10ffff {
    c = Char.of(u32(code)) else continue
    if not unicode.is_letter(c) { continue }
    for other in [unicode.upper_char(c), unicode.lower_char(c), unicode.title_char(c)] {
      if other != c { expect key_of([other]) == key_of([c]) }
    }
  }
}

const spellings_of_i = ["i", "I", "ı", "İ", "i\u{307}", "I\u{307}", "I\u{ad}\u{307}", "Ｉ\u{307}"]

// Normalizing moves the ogonek and the dot below in front of a dot above, and the others stay put.
table Accent | mark: Char {
  acute      | '\u{301}'
  diaeresis  | '\u{308}'
  ogonek     | '\u{328}'
  dot_below  | '\u{323}'
  double_tie | '\u{361}'
}

test "every i matches the others, with any accents and in any normal form" (
  before: List<Piece>,
  accents: List<Accent>,
  after: List<Piece>,
) {
  rest = text_of(accents.map(accent => accent.mark)) + joined(after)
  for i in spellings_of_i {
    text = "{joined(before)}{i}{rest}"
    for form in [text, unicode.nfc(text), unicode.nfd(text)] {
      expect keys_of(form) == keys_of("{joined(before)}i{rest}")
    }
  }
}

test "an i's other accents still count, and so does a dot on anything else" {
  i = each(spellings_of_i)
  expect keys_of("{i}{each(Accent.all).mark}") != keys_of(i)
  expect keys_of("{i}\u{301}\u{307}") != keys_of("{i}\u{301}")
  expect keys_of("{i}ż") != keys_of("{i}z") and keys_of("{i}j\u{307}") != keys_of("{i}j")
}
