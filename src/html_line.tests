// Renders a field, leaving off some characters at each end. Every x, 東 and 京 is a highlight.
fn line(text: Str, cut_before: Size = 0, cut_after: Size = 0) -> Text {
  field = text.char_list()
  shown = Span { start: cut_before, end: field.size - cut_after }
  var highlights = List<Span>()
  for at in shown.start..shown.end {
    if field[at] is 'x' | '東' | '京' { highlights.push(Span { start: at, end: at + 1 }) }
  }

  render(field, shown, highlights)
}

expect line("x") == "<mark>x</mark>"
expect line("🦊東京 é x.") == "🦊<mark>東</mark><mark>京</mark> é <mark>x</mark>."

test "a run of whitespace is one space, or nothing at either end" {
  run = each(" ", "\t", "\r", "\n", "  ", "\r\n\t ")
  expect line("{run}a{run}x{run}x{run}b{run}") == "a <mark>x</mark> <mark>x</mark> b"
  expect line("{run}x{run}") == "<mark>x</mark>"
}

test "other whitespace and control characters stay as they are" {
  c = each("\u{a0}", "\u{b}", "\u{c}", "\u{85}", "\u{2028}", "\u{3000}", "\u{0}")
  expect line("{c}{c}x {c} {c}") == "{c}{c}<mark>x</mark> {c} {c}"
}

test "an ellipsis and one space stand for whatever was cut" {
  expect line("a x é", cut_before: 1) == "… <mark>x</mark> é"
  expect line("é x b", cut_after: 1) == "é <mark>x</mark> …"
  expect line("\n\nx\n\n", 1, 1) == "… <mark>x</mark> …"
  expect line("(x)", 1, 1) == "… <mark>x</mark> …"
}

test "a document's own markup is shown as text" {
  expect line(`<script>x("&amp;")</script> x <mark a='b'>`)
    == "&lt;script&gt;<mark>x</mark>(&quot;&amp;amp;&quot;)&lt;/script&gt; <mark>x</mark> "
      + "&lt;mark a=&#39;b&#39;&gt;"
}
