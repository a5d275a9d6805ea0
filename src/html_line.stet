// Writes an excerpt as one line of HTML, which a front end puts straight into its page.
import markup
import ./words { Span }

// **HTML.** A browser reads this as text and `2 * marks` tags, which are all named mark and have no
// attributes. It doesn't end inside a tag, so it can't swallow what follows it in the page.
pub spec fn has_only_marks(html: [u8], marks: Int) -> Bool {
  markup.is_simple_html(html)
    and markup.ends_in_text(html)
    and markup.quoted_attributes(html).is_empty()
    and markup.tag_names(html).size == 2 * marks
    and every name in markup.tag_names(html) { name == "mark" }
}

// `shown` and the highlights, which are in order and inside it, count the field's characters.
pub fn render(field: [Char], shown: Span, highlights: [Span]) -> Text {
  claim has_only_marks(result, highlights.size)

  var html = "", at = shown.start
  if shown.start > 0 { add_text(edit html, "… ") }

  for i, span in highlights {
    invariant has_only_marks(html, i)

    gap = tidied(field[at..span.start])
    add_text(edit html, if i == 0 { gap.trim_prefix(" ") } else { gap })
    add_marked(edit html, words.text_of(field[span.start..span.end]))
    at = span.end
  }

  add_text(edit html, tidied(field[at..shown.end]).trim_suffix(" "))
  if shown.end < field.size { add_text(edit html, " …") }
  html
}

fn add_text(edit html: Text, text: Str) {
  proved require markup.ends_in_text(html)
  claim adds_tags(old html, html, [])

  proof html_reads_back(text)
  proof markup.after_text(html, text.html_escaped())
  html.add_html_escaped(text)
}

fn add_marked(edit html: Text, word: Str) {
  proved require markup.ends_in_text(html)
  claim adds_tags(old html, html, ["mark", "mark"])

  proof markup.after_tag_name(html, "mark")
  proof markup.after_closing_bracket(html.bytes + "<" + "mark", "mark")
  html.add("<mark>")
  add_text(edit html, word)
  proof markup.after_end_tag(html, "mark")
  spec inside = html
  html.add("</mark>")
  prove html.bytes == inside.bytes + "</" + "mark" + ">"
}

spec fn adds_tags(before: [u8], after: [u8], names: [List<u8>]) -> Bool {
  markup.ends_in_text(after)
    and (markup.is_simple_html(after) or not markup.is_simple_html(before))
    and markup.quoted_attributes(after) == markup.quoted_attributes(before)
    and markup.tag_names(after) == markup.tag_names(before) + names
}

// Makes each run of these four characters one space. Str's `words` would take a form feed too.
fn tidied(chars: [Char]) -> Text {
  var text = ""
  for c in chars {
    if c is not (' ' | '\t' | '\r' | '\n') {
      text.push_char(c)
    } else if not text.ends_with(" ") {
      text.push(' ')
    }
  }

  text
}
