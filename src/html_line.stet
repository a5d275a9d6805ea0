// Writes an excerpt as one line of HTML, which a front end puts straight into its page.
import ./words { Span }

// `shown` and the highlights, which are in order and inside it, count the field's characters.
pub fn render(field: [Char], shown: Span, highlights: [Span]) -> Text {
  var html = "", at = shown.start
  if shown.start > 0 { html.add("… ") }

  for i, span in highlights {
    gap = tidied(field[at..span.start])
    html.add_html_escaped(if i == 0 { gap.trim_prefix(" ") } else { gap })
    add_marked(edit html, words.text_of(field[span.start..span.end]))
    at = span.end
  }

  html.add_html_escaped(tidied(field[at..shown.end]).trim_suffix(" "))
  if shown.end < field.size { html.add(" …") }
  html
}

fn add_marked(edit html: Text, word: Str) {
  html.add("<mark>")
  html.add_html_escaped(word)
  html.add("</mark>")
}

// Makes each run of these four characters one space. Str's `words` would take a form feed too.
fn tidied(chars: [Char]) -> Text {
  var text = ""
  for c in chars {
    if c is not (' ' | '\t' | '\r' | '\n') {
      text.push_char(c)
    } else if not text.ends_with(" ") {
      text.push(' ')
    }
  }

  text
}
