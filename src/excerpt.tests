import ./helpers { fields_of }

// Each phrase weighs twice as much as the one before it.
fn excerpt_of(texts: [Str], phrases: [Str]) -> Excerpt {
  sought = List.filled_by(phrases.size, i => {
    Sought { phrase: words.keys_of(phrases[i]), weight: 1 << i }
  })

  best(fields_of(texts), sought) else panic("nothing matched")
}

// Returns the excerpt's text, with brackets around each highlight.
fn marked(texts: [Str], phrases: [Str]) -> Text {
  excerpt = excerpt_of(texts, phrases)
  var chars = excerpt.text.char_list()
  for _, span in reverse excerpt.highlights {
    chars.insert(span.end - excerpt.start, ']')
    chars.insert(span.start - excerpt.start, '[')
  }

  words.text_of(chars)
}

fn filler(count: Size) -> Text { "blah ".repeat(count) }

expect marked(["“A Fox, a foxglove, a FOX!”"], ["fox"]) == "“A [Fox], a foxglove, a [FOX]!”"
expect marked(["🦊 İ Straße cafe\u{301}."], ["strasse", "café"]) == "🦊 İ [Straße] [cafe\u{301}]."
expect marked(["京都と東京"], ["東京"]) == "京都と[東][京]"
expect marked(["red hen, red fox, old fox"], ["red fox"]) == "red hen, [red] [fox], old fox"
expect marked(["a b c"], ["a b", "b c", "b"]) == "[a] [b] [c]"
expect best(fields_of(["red", "fox"]), [Sought { phrase: ["red", "fox"], weight: 1 }]) is none

test "the weightiest field is shown, or the first of those that tie" {
  expect marked(["fox fox fox", "a lynx", "lynx b"], ["fox", "lynx"]) == "a [lynx]"
  expect excerpt_of(["lynx", "fox lynx"], ["fox", "lynx"]).field == "f1"
}

test "the passage with the most different terms is centered, and no word is cut" {
  text = "fox fox fox {filler(100)}lynx {filler(100)}fox lynx {filler(100)}fox lynx"
  expect marked([text], ["fox", "lynx"]) == "{filler(19)}[fox] [lynx] {filler(19).trim()}"
  expect excerpt_of([text], ["fox", "lynx"]).start == 922
}

test "a match at one end of a field gets all of its context from the other side" {
  expect marked(["Lynx {filler(100)}"], ["lynx"]) == "[Lynx] {filler(39).trim()}"
  expect marked(["{filler(100)}lynx."], ["lynx"]) == "{filler(39)}[lynx]."
}

test "two matches share an excerpt only if they fit in 200 characters" {
  expect marked(["a{".".repeat(198)}b."], ["a", "b"]) == "[a]{".".repeat(198)}[b]"
  expect marked(["a{".".repeat(199)}b."], ["a", "b"]) == "[b]."
}

test "a long phrase is cut short, but a long word is shown whole" {
  expect marked(["x red{" ".repeat(500)}fox"], ["red fox"]) == "[red]"
  long = "x".repeat(300)
  expect marked(["a {long} b"], [long]) == "[{long}]"
}
