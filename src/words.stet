// Splits text into words. Documents, queries and highlights all use these rules.
import codec
import json { Json }
import sha256
import unicode

// Names these rules in the saved index. Any edit of this file, or a new version of Unicode, gives
// them a new name, and the next start then indexes the documents again. So keep every rule here.
pub const rules: Text = "Unicode {unicode.version}, {codec.hex(sha256.sha256(source))}"
const source: Str = embed "words.stet"

// A longer key is replaced by its hash, so that a word of any length fits in the index.
const max_key_size = 128

// The characters from `start` up to, but not including, `end`.
pub data Span is Json { start: Size, end: Size }

// A word of a text. Two words match if they have the same key.
pub data Word { span: Span, key: Text }

// A `sign` belongs to a script that has no spaces between its words. Each one counts as a word,
// so that several in a row are found as a phrase.
type Kind = letter | sign | mark | separator

fn kind_of(c: Char) -> Kind {
  if c is 'a'..='z' | 'A'..='Z' | '0'..='9' { return :letter }
  if Int(c) < 128 { return :separator }
  if is_invisible(c) { return :mark }

  // Superscripts aren't here, since they may be footnote marks.
  if c is '₀'..='₉' { return :letter }

  // The Kangxi radicals, which Unicode classes as symbols.
  if c is '\u{2f00}'..='\u{2fd5}' { return :sign }

  // Japanese's long-vowel and voicing signs, which Unicode doesn't assign to any one script.
  if c is '\u{30fc}' | '\u{ff70}' { return :sign }
  if c is '\u{ff9e}' | '\u{ff9f}' { return :mark }

  match unicode.category(c) {
    :uppercase_letter | :lowercase_letter | :titlecase_letter | :decimal_number => :letter
    :modifier_letter | :other_letter | :letter_number => {
      if has_no_spaces(unicode.script(c)) { :sign } else { :letter }
    }
    :nonspacing_mark | :spacing_mark | :enclosing_mark => :mark
    else => :separator
  }
}

// The soft hyphen, the zero-width joiner, the word joiner and the variation selectors.
fn is_invisible(c: Char) -> Bool {
  c is '\u{ad}' | '\u{200d}' | '\u{2060}' | '\u{fe00}'..='\u{fe0f}' | '\u{e0100}'..='\u{e01ef}'
}

fn has_no_spaces(script: unicode.Script) -> Bool {
  script is :han | :hiragana | :katakana | :thai | :lao | :khmer | :myanmar
}

fn begins_word(kind: Kind) -> Bool { kind is :letter | :sign }

table continues_word(first: Kind, next: Kind) -> Bool {
  _       | :mark   => true
  :letter | :letter => true
  _       | _       => false
}

// Whether the character at `at` is a letter that follows another, with only marks between them.
spec fn follows_letter(chars: [Char], at: Int) -> Bool {
  0 <= at < chars.size and kind_of(chars[at]) is :letter and any before in 0..at {
    kind_of(chars[before]) is :letter
      and every between in before + 1..at { kind_of(chars[between]) is :mark }
  }
}

// A whole word: it has nothing that doesn't belong in it, and it couldn't begin any earlier or go
// on any further.
pub spec fn is_word(chars: [Char], span: Span) -> Bool {
  span.start < span.end <= chars.size
    and begins_word(kind_of(chars[span.start]))
    and not follows_letter(chars, span.start)
    and (every at in span.start + 1..span.end {
      continues_word(kind_of(chars[span.start]), kind_of(chars[at]))
    })
    and (span.end == chars.size
      or not continues_word(kind_of(chars[span.start]), kind_of(chars[span.end])))
}

// No part of a word is a word itself, as the `ox` of `fox` isn't.
pub proof fn words_never_overlap(chars: [Char], a: Span, b: Span) {
  claim if is_word(chars, a) and is_word(chars, b) and a.start <= b.start < a.end { a == b }
}

pub spec fn is_in_order(found: [Word]) -> Bool {
  every j, word in found {
    word.span.start < word.span.end and every i in 0..j { found[i].span.end <= word.span.start }
  }
}

// Returns the words of a text, in order.
pub fn split(chars: [Char]) -> List<Word> {
  claim every word in result {
    is_word(chars, word.span) and word.key == key_of(chars[word.span.start..word.span.end])
  }

  // The words don't overlap, and no word or letter is left out of them.
  claim is_in_order(result)
  claim every span: Span {
    if is_word(chars, span) {
      any word in result { word.span == span }
    }
  } by {
    prove every word in result {
      if word.span.start <= span.start < word.span.end { word.span == span }
    } by {
      words_never_overlap(chars, word.span, span)
    }
  }

  claim every at, c in chars {
    if begins_word(kind_of(c)) {
      any word in result { word.span.start <= at < word.span.end }
    }
  }

  var found = List<Word>(), start = 0
  while start < chars.size {
    // It never stops in the middle of a word, so the next letter begins one.
    invariant every at in start..chars.size {
      if every between in start..at { kind_of(chars[between]) is :mark } {
        not follows_letter(chars, at)
      }
    }

    if not begins_word(kind_of(chars[start])) {
      start += 1
      continue
    }

    end = end_of_word(chars, start)
    found.push(Word { span: Span { start, end }, key: key_of(chars[start..end]) })
    start = end
  }

  found
}

fn end_of_word(chars: [Char], start: Size) -> Size {
  require start < chars.size and begins_word(kind_of(chars[start]))
  claim if not follows_letter(chars, start) { is_word(chars, Span { start, end: result }) }

  first = kind_of(chars[start])
  var end = start + 1
  while end < chars.size and continues_word(first, kind_of(chars[end])) { end += 1 }
  end
}

pub fn keys_of(text: Str) -> List<Text> {
  // The claims about matching are in terms of this, so it mustn't be free to leave a word out.
  spec chars = text.char_list()
  claim result.size == split(chars).size
    and every i, word in split(chars) { result[i] == key_of(chars[word.span.start..word.span.end]) }

  split(text.char_list()).map(word => word.key)
}

// A key ignores case, invisible characters, and how a character was encoded. It keeps accents.
pub fn key_of(chars: [Char]) -> Text {
  var word = ""
  for c in chars {
    if not is_invisible(c) { word.push_char(c) }
  }

  key = if word.is_ascii() {
    word.lower_ascii()
  } else {
    unicode.nfkc(with_plain_i(unicode.fold_full(unicode.nfkc(word))))
  }

  if key.size <= max_key_size { key } else { "#{codec.hex(sha256.sha256(key))}" }
}

const dot_above = '\u{307}'

// Turkish pairs I with ı and İ with i, and a text doesn't say its language, so all four become i.
// Folding has already made İ an i and a dot.
fn with_plain_i(take folded: Text) -> Text {
  if not folded.chars.any(c => c == 'ı' or c == dot_above) { return folded }

  var plain = "", is_on_i = false
  for c in unicode.nfd(folded).chars {
    if is_on_i and c == dot_above { continue }
    plain.push_char(if c == 'ı' { 'i' } else { c })
    is_on_i = c is 'i' | 'ı' or (is_on_i and goes_before_dot(c))
  }

  plain
}

// Whether normalizing puts a mark between a letter and its dot, as it does a mark below.
fn goes_before_dot(c: Char) -> Bool { not unicode.nfd("{dot_above}{c}").starts_with("{dot_above}") }

pub fn text_of(chars: [Char]) -> Text {
  claim result.char_list() == chars

  var text = ""
  for c in chars { text.push_char(c) }
  text
}
