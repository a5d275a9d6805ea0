// Compares searches with a slow model that has no index. The model never splits text: it builds
// each text from its words, and so it knows where they are.
import random
import ./batch { Edit }
import ./helpers { apply, put }
import ./query { Role }
import ./words { Span }

// With so few words and ids, phrases often match, and documents are often replaced.
table Lexeme | plain: Str | fancy: Str {
  fox        | "fox"      | "ＦＯＸ"
  street     | "strasse"  | "Straße"
  cafe       | "café"     | "CAFE\u{301}"
}

type Gap = space | emoji | long
type Name = a | b | c | d | e

data Token { lexeme: Lexeme, is_fancy: Bool, gap: Gap }
data ModelDocument { name: Name, fields: List<List<Token>> }
data ModelTerm { role: Role, first: Lexeme, second: Lexeme?, third: Lexeme? }
type Step = put(ModelDocument) | delete(Name) | commit

fn Token.word(self) -> Str {
  if @is_fancy { @lexeme.fancy } else { @lexeme.plain }
}

fn text_of(tokens: [Token]) -> Text {
  tokens
    .map(
      token => token.word() + match token.gap {
        :space => " "
        :emoji => "🦊—"
        :long => ".".repeat(90)
      }
    )
    .join("")
}

fn span_of(tokens: [Token], at: Size) -> Span {
  start = text_of(tokens[..at]).char_count()
  Span { start, end: start + tokens[at].word().char_count() }
}

fn ModelTerm.phrase(self) -> List<Lexeme> {
  var phrase: List<Lexeme> = [@first]
  if @second is some(lexeme) { phrase.push(lexeme) }
  if @third is some(lexeme) { phrase.push(lexeme) }
  phrase
}

fn ModelTerm.typed(self) -> Text {
  sign = match @role {
    :optional => ""
    :required => "+"
    :excluded => "-"
  }

  "{sign}\"{@phrase().map(lexeme => lexeme.plain).join(" ")}\""
}

fn starts_of(tokens: [Token], phrase: [Lexeme]) -> List<Size> {
  lexemes = tokens.map(token => token.lexeme)
  var starts = List<Size>()
  for at in 0..lexemes.size {
    if lexemes[at..].first_items(phrase.size) == phrase { starts.push(at) }
  }

  starts
}

fn ModelDocument.count(self, phrase: [Lexeme]) -> Int {
  @fields.sum(tokens => starts_of(tokens, phrase).size)
}

fn ModelDocument.length(self) -> Int { @fields.sum(tokens => tokens.size) }

fn ModelDocument.matches(self, terms: [ModelTerm]) -> Bool {
  terms.any(term => term.role is not :excluded and @count(term.phrase()) > 0)
    and terms.all(term => match term.role {
      :optional => true
      :required => @count(term.phrase()) > 0
      :excluded => @count(term.phrase()) == 0
    })
}

// The documents are in the order that they were put.
data Model { documents: List<ModelDocument>, sought: List<List<Lexeme>> }

fn Model.weight(self, phrase: [Lexeme]) -> F64 {
  var weight = 0.0
  for lexeme in phrase {
    frequency = @documents.count(document => document.count([lexeme]) > 0)
    weight += (F64(@documents.size + 1) / (F64(frequency) + 0.5)).ln()
  }

  weight
}

fn Model.score(self, document: ModelDocument) -> F64 {
  ratio = F64(document.length() * @documents.size) / F64(@documents.sum(other => other.length()))
  var score = 0.0
  for phrase in @sought {
    count = F64(document.count(phrase))
    score += @weight(phrase) * 2.2 * count / (count + 0.3 + 0.9 * ratio)
  }

  score
}

// Returns the weight of the different phrases that are wholly between two offsets.
fn Model.weight_between(self, tokens: [Token], start: Int, end: Int) -> F64 {
  var weight = 0.0
  for phrase in @sought {
    is_inside = starts_of(tokens, phrase).any(at => {
      span_of(tokens, at).start >= start and span_of(tokens, at + phrase.size - 1).end <= end
    })

    if is_inside { weight += @weight(phrase) }
  }

  weight
}

const rounding = 1e-9

fn Model.check_excerpt(self, document: ModelDocument, shown: Excerpt) {
  tokens = document.fields[shown.field.trim_prefix("f").to_int() else panic("fields are numbered")]
  expect shown.text.char_list() == text_of(tokens).char_list()[shown.start..shown.end]
  expect shown.end - shown.start <= 200

  var marked = List<Span>()
  for at in 0..tokens.size {
    span = span_of(tokens, at)
    is_matched = @sought.any(phrase => {
      starts_of(tokens, phrase).any(start => start <= at < start + phrase.size)
    })

    if is_matched and span.end > shown.start and span.start < shown.end { marked.push(span) }
  }

  expect shown.highlights == marked and not marked.is_empty()

  // No other 200 characters of the document have more weight.
  weight = @weight_between(tokens, shown.start, shown.end)
  for other in document.fields {
    for at in 0..other.size {
      start = span_of(other, at).start
      expect @weight_between(other, start, start + 200) <= weight + rounding
    }
  }
}

fn all_hits(search: Search, size: PageSize) -> List<ShownHit> {
  var hits = List<ShownHit>(), offset: Size = 0
  loop {
    page = search.page(offset, size)
    hits.extend(page.hits)
    offset = page.next else return hits
  }
}

fn check_search(view: View, documents: List<ModelDocument>, terms: [ModelTerm]) {
  var model = Model { documents, sought: [] }
  for term in terms {
    if term.role is not :excluded { model.sought.push_unique(term.phrase()) }
  }

  search = view.search(query.parse(terms.map(term => term.typed()).join(" ")))
  hits = all_hits(search, 2)
  matching = documents.filter(document => document.matches(terms))
  expect hits.map(hit => hit.id).sorted() == matching.map(it => "{it.name.name}").sorted()
  expect search.total() == matching.size

  var order = List<(F64, Size)>()
  for hit in hits {
    at = documents.find_where(it => it.name.name == hit.id) else panic("the ids were compared")
    expect (hit.score - model.score(documents[at])).abs() < rounding
    model.check_excerpt(documents[at], hit.excerpt else panic("a hit has an excerpt"))
    order.push((-hit.score, at))
  }

  expect order.is_sorted()
}

test "searches agree with the model" (steps: List<Step>, terms: List<ModelTerm>) {
  var index = Index(), edits = List<Edit>(), documents = List<ModelDocument>()
  for step in steps {
    match step {
      :put(document) => {
        texts = document.fields.map(tokens => text_of(tokens))
        edits.push(put(document.name.name, texts.map(text => text[..])))
        documents.retain(other => other.name != document.name)
        documents.push(document)
      }
      :delete(name) => {
        edits.push(:delete(name.name))
        documents.retain(other => other.name != name)
      }
      :commit => apply(edit index, replace(edit edits, []))
    }
  }

  apply(edit index, edits)
  view = View(Frozen.of(index))

  // A long query of so few words would nearly always contradict itself.
  for chunk in terms.chunks(each(1, 3)) {
    if chunk.any(term => term.role is not :excluded) { check_search(view, documents, chunk) }
  }
}

// Generated fields are seldom long enough to have several passages to choose from.
test "excerpts of long fields agree with the model" (seed: u16, first: Lexeme, second: Lexeme) {
  var rng = random.new(seed)
  fields = List.filled_by(2, _ => List.filled_by(12, _ => Token {
    lexeme: Lexeme.all[rng.below(3)],
    is_fancy: rng.below(2) == 0,
    gap: if rng.below(4) == 0 { :emoji } else { :long },
  }))

  index = helpers.index_of([put("a", [text_of(fields[0]), text_of(fields[1])])])

  var terms = Lexeme.all.map(lexeme => {
    ModelTerm { role: :optional, first: lexeme, second: none, third: none }
  })

  terms.push(ModelTerm { role: :optional, first, second, third: none })
  check_search(View(Frozen.of(index)), [ModelDocument { name: :a, fields }], terms)
}
