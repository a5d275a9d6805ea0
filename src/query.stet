// Reads a query such as `fox +"deep snow" -wolf`.
import ./document { Document }
import ./refusal { Refusal }
import ./words

const max_size = 4_096
const max_words = 64

pub type Role = optional | required | excluded

// The keys of words that have to follow one another. A single word is a phrase of one.
pub type Phrase = List<Text> where it.size >= 1

pub data Term { role: Role, phrase: Phrase }

// No phrase is sought twice, so repeating one doesn't add to its weight.
pub data Query { sought: List<Term> = [], excluded: List<Phrase> = [] }

// **Matching.** A document matches if it has some term that's sought, every required one and no
// excluded one.
pub spec fn Query.matches(self, document: Document) -> Bool {
  (any term in @sought { document.has_phrase(term.phrase) })
    and (every term in @sought {
      if term.role is :required { document.has_phrase(term.phrase) }
    })
    and every phrase in @excluded { not document.has_phrase(phrase) }
}

pub fn parse(text: Str) -> Query fails Refusal {
  if text.size > max_size { fail Refusal.query_too_long }
  terms = read_terms(text.char_list())
  if terms.sum(term => term.phrase.size) > max_words { fail Refusal.query_too_long }

  var query = Query {}
  for term in terms { query.add(term) }
  if query.sought.is_empty() { fail Refusal.empty_query }
  query
}

fn Query.add(edit self, term: Term) {
  if term.role is :excluded {
    @excluded.push(term.phrase)
  } else if @sought.find_where(other => other.phrase == term.phrase) is some(at) {
    if term.role is :required { @sought[at].role = :required }
  } else {
    @sought.push(term)
  }
}

// Text with no words in it, such as a dash between two spaces, makes no term.
fn read_terms(chars: [Char]) -> List<Term> {
  var terms = List<Term>(), at = 0
  while at < chars.size {
    if chars[at].is_space() {
      at += 1
      continue
    }

    role = role_of(chars[at])
    if role is not :optional { at += 1 }
    size = size_of_term(chars[at..])
    keys = words.split(chars[at..at + size]).map(word => word.key)
    if Phrase.of(keys) is some(phrase) { terms.push(Term { role, phrase }) }
    at += size
  }

  terms
}

table role_of(first: Char) -> Role {
  '+'  => :required
  '-'  => :excluded
  else => :optional
}

// Returns how many characters the first term takes, including any quotes.
fn size_of_term(chars: [Char]) -> Size {
  if chars.first() is some(first) and is_quote(first) {
    inside = chars[1..].find_where(is_quote) else fail Refusal.unclosed_quote
    return inside + 2
  }

  chars.find_where(c => c.is_space() or is_quote(c)) else chars.size
}

// Phones and word processors replace straight quotes with curly ones.
fn is_quote(c: Char) -> Bool { c is '"' | '“' | '”' | '„' }
