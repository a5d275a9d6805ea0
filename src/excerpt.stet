// Chooses the part of a document to show for a hit, and marks the words in it that matched.
//
// It works from the document's text, and not from the index, so the index needn't store offsets.
import json { Json }
import ./document { Field }
import ./html_line
import ./query { Phrase }
import ./scoring { Points }
import ./words { Span, Word }

const max_size = 200  // in characters

pub data Sought { phrase: Phrase, weight: Points }

// Every offset counts characters from the start of the field's text.
pub data Excerpt is Json {
  field: Text,
  start: Size,
  end: Size,
  text: Text,
  highlights: List<Span>,
  html: Text? = none,
}

// A run of words that begins with a match, and the total weight of the different phrases in it.
type Passage { first: Size, last: Size, weight: Points }
  claim @first <= @last

// Whether the words from `start` on are those of a phrase.
spec fn is_match(found: [Word], start: Int, phrase: [Text]) -> Bool {
  0 <= start <= found.size - phrase.size
    and every at in start..start + phrase.size { found[at].key == phrase[at - start] }
}

// Whether the word at `at` is in a whole match of something that's sought.
spec fn is_matched(found: [Word], at: Int, sought: [Sought]) -> Bool {
  any term in sought {
    any start in at - term.phrase.size + 1..at + 1 { is_match(found, start, term.phrase) }
  }
}

spec fn is_inside(inner: Span, start: Int, end: Int) -> Bool {
  start <= inner.start and inner.end <= end
}

// Whether these are the spans of the matched words between two offsets, each once and in order.
spec fn marks_matches(
  highlights: [Span],
  start: Int,
  end: Int,
  found: [Word],
  sought: [Sought],
) -> Bool {
  (every span in highlights {
    is_inside(span, start, end)
      and any at, word in found { word.span == span and is_matched(found, at, sought) }
  })
    and (every at, word in found {
      if is_inside(word.span, start, end) and is_matched(found, at, sought) {
        highlights.has(word.span)
      }
    })
    and every j in 0..highlights.size {
      every i in 0..j { highlights[i].end <= highlights[j].start }
    }
}

// An excerpt cuts no word in two, and only a single word may be longer than the limit.
spec fn is_well_cut(start: Int, end: Int, found: [Word]) -> Bool {
  (every word in found {
    is_inside(word.span, start, end) or word.span.end <= start or end <= word.span.start
  })
    and (end - start <= 200
      or any word in found { word.span.start == start and word.span.end == end })
}

// **Highlights.** The excerpt is the field's own text. Its highlights are exactly the matched words
// in it, and there's at least one. Each covers one whole word, which the query has.
pub spec fn is_faithful(excerpt: Excerpt, field: Field, sought: [Sought]) -> Bool {
  chars = field.text.char_list()
  excerpt.field == field.name
    and excerpt.start <= excerpt.end <= chars.size
    and excerpt.text.char_list() == chars[excerpt.start..excerpt.end]
    and is_well_cut(excerpt.start, excerpt.end, words.split(chars))
    and excerpt.highlights.size >= 1
    and marks_matches(excerpt.highlights, excerpt.start, excerpt.end, words.split(chars), sought)
    and every span in excerpt.highlights {
      excerpt.start <= span.start
        and span.end <= excerpt.end
        and words.is_word(chars, span)
        and any term in sought { term.phrase.has(words.key_of(chars[span.start..span.end])) }
    }
}

pub spec fn Excerpt.has_safe_html(self) -> Bool {
  @html is some(html) and html_line.has_only_marks(html, @highlights.size)
}

// Returns the excerpt around the weightiest passage, or around the earliest of those that tie.
// Returns none if nothing matches.
pub fn best(fields: [Field], sought: [Sought]) -> Excerpt? {
  claim if result is some(excerpt) {
    excerpt.html is none and any field in fields { is_faithful(excerpt, field, sought) }
  }

  claim if result is none {
    every field in fields {
      every term in sought { not field.has_phrase(term.phrase) }
    }
  }

  var chosen: Excerpt? = none, chosen_weight = 0
  for field in fields {
    (excerpt, weight) = best_in(field, sought) else continue
    if chosen is none or weight > chosen_weight {
      chosen = excerpt
      chosen_weight = weight
    }
  }

  chosen
}

// Returns one field's best excerpt, and its weight.
fn best_in(field: Field, sought: [Sought]) -> (Excerpt, Points)? {
  claim if result is some((excerpt, _)) {
    excerpt.html is none and is_faithful(excerpt, field, sought)
  }

  claim if result is none {
    every term in sought { not field.has_phrase(term.phrase) }
  }

  chars = field.text.char_list()
  found = words.split(chars)
  passage = try best_passage(found, sought)
  span = with_context(passage, found, chars.size)
  excerpt = Excerpt {
    field: field.name,
    start: span.start,
    end: span.end,
    text: words.text_of(chars[span.start..span.end]),
    highlights: highlights_in(span, found, sought),
  }

  (excerpt, passage.weight)
}

// `fields` are those that the excerpt was chosen from, and no two of them have the same name.
pub fn Excerpt.add_html(edit self, fields: [Field]) {
  claim self == Excerpt { ..old self, html: @html } and @has_safe_html()

  field = fields.first_where(it => it.name == @field) else panic("an excerpt is of a field")
  @html = html_line.render(field.text.char_list(), Span { start: @start, end: @end }, @highlights)
}

// ## Choosing

spec fn has_match_at(found: [Word], start: Int, sought: [Sought]) -> Bool {
  any term in sought { is_match(found, start, term.phrase) }
}

// It goes backward, so that it always knows where each phrase next begins.
fn best_passage(found: [Word], sought: [Sought]) -> Passage? {
  claim match result {
    some(passage) => has_match_at(found, passage.first, sought)
    none => every start in 0..found.size { not has_match_at(found, start, sought) }
  }

  var chosen: Passage? = none, next_starts = List<Size?>.filled(sought.size, none)
  for first in reverse 0..found.size {
    var begins_match = false
    for i, term in sought {
      invariant begins_match
        == any earlier in sought[..i] { is_match(found, first, earlier.phrase) }

      if is_phrase_at(found, first, term.phrase) {
        next_starts[i] = first
        begins_match = true
      }
    }

    if not begins_match { continue }
    passage = passage_from(first, found, sought, next_starts)
    if chosen is some(later) and later.weight > passage.weight { continue }
    chosen = passage
  }

  chosen
}

// A match that begins the passage counts even if it's too long to be shown whole.
fn passage_from(first: Size, found: [Word], sought: [Sought], next_starts: [Size?]) -> Passage {
  var passage = Passage { first, last: first, weight: 0 }
  for i, term in sought {
    start = next_starts[i] else continue
    last = start + term.phrase.size - 1
    if start == first or found[last].span.end - found[first].span.start <= max_size {
      passage.last = max(passage.last, last)
      passage.weight += term.weight
    }
  }

  passage
}

// Centers a passage in an excerpt that ends between words. It's only longer than `max_size` if the
// passage's first word is.
fn with_context(passage: Passage, found: [Word], text_size: Size) -> Span {
  proved require words.is_in_order(found) and every word in found { word.span.end <= text_size }
  claim is_inside(found[passage.first].span, result.start, result.end)
  claim is_well_cut(result.start, result.end, found)

  first = found[passage.first].span
  spare = max(max_size - (found[passage.last].span.end - first.start), 0)
  from = max(min(first.start - spare / 2, text_size - max_size), 0)
  to = max(from + max_size, first.end)

  before = found[..passage.first].first_where(word => word.span.start >= from)
  after = found[passage.first..].last_where(word => word.span.end <= to)
  Span {
    start: if from == 0 { 0 } else { before?.span.start else first.start },
    end: if to >= text_size { text_size } else { after?.span.end else first.end },
  }
}

// ## Highlighting

fn highlights_in(span: Span, found: [Word], sought: [Sought]) -> List<Span> {
  proved require words.is_in_order(found)
  claim marks_matches(result, span.start, span.end, found, sought)

  var highlights = List<Span>()
  for at, word in found {
    is_shown = span.start <= word.span.start and word.span.end <= span.end
    if is_shown and sought.any(term => is_in_phrase(found, at, term.phrase)) {
      highlights.push(word.span)
    }
  }

  highlights
}

// Returns whether the word at `at` is one of the words of a whole match of the phrase.
fn is_in_phrase(found: [Word], at: Size, phrase: Phrase) -> Bool {
  claim if result { at < found.size and phrase.has(found[at].key) }
  claim result == any start in at - phrase.size + 1..at + 1 { is_match(found, start, phrase) }

  for start in at - phrase.size + 1..at + 1 {
    if is_phrase_at(found, start, phrase) { return true }
  }

  false
}

fn is_phrase_at(found: [Word], start: Int, phrase: Phrase) -> Bool {
  claim result == is_match(found, start, phrase)

  if start < 0 or start + phrase.size > found.size { return false }
  for offset, key in phrase {
    if found[start + offset].key != key { return false }
  }

  true
}
