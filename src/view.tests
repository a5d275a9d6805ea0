// Compares searches with a slow model that has no index. The model never splits text: it builds
// each text from its words, and so it knows where they are.
import random
import ./batch { Edit }
import ./helpers { apply, delete, put }
import ./query { Role }
import ./words { Span }

// A sign belongs to a script without spaces. `long` doesn't fit in an excerpt, and its key is a
// hash.
table Lexeme | plain: Str | fancy: Str             | is_sign: Bool | repeats: Size {
  fox        | "fox"      | "ＦＯＸ"               | false         | 1
  street     | "strasse"  | "Straße"               | false         | 1
  cafe       | "café"     | "CAFE\u{301}"          | false         | 1
  gold       | "金"       | "\u{f90a}"             | true          | 1
  ga         | "ガ"       | "ｶﾞ"                   | true          | 1
  long       | "x"        | "X"                    | false         | 201
  hyphen     | "hyphen"   | "hy\u{ad}phen\u{2060}" | false         | 1
  water      | "h2o"      | "H₂O"                  | false         | 1
  fish       | "魚"       | "\u{2fc2}"             | true          | 1
  town       | "izmirli"  | "İZMıRLI\u{307}"       | false         | 1
  vine       | "葛"       | "葛\u{e0100}"          | true          | 1
}

fn Lexeme.spelled(self, is_fancy: Bool) -> Text {
  (if is_fancy { @fancy } else { @plain }).repeat(@repeats)
}

// Returns the least that keeps two words apart. Beside a sign, that's nothing.
fn joint(before: Lexeme, after: Lexeme?) -> Str {
  if after is some(next) and not before.is_sign and not next.is_sign { "-" } else { "" }
}

type Gap = space | emoji | long | joint | lines | markup
type Quoting = straight | curly | bare
type Name = a | b | c | d | e

data ModelWord { lexeme: Lexeme, is_fancy: Bool, gap: Gap }
data ModelField { text: Text = "", lexemes: List<Lexeme> = [], spans: List<Span> = [] }
data ModelDocument { name: Name, fields: List<ModelField> }
data ModelTerm { role: Role, phrase: List<Lexeme>, quoting: Quoting }

fn field_of(written: [ModelWord]) -> ModelField {
  var field = ModelField {}
  for at, word in written {
    start = field.text.char_count()
    field.text.add(word.lexeme.spelled(word.is_fancy))
    field.lexemes.push(word.lexeme)
    field.spans.push(Span { start, end: field.text.char_count() })
    field.text.add(match word.gap {
      :space => " "
      :emoji => "🦊—"
      :long => ".".repeat(90)
      :lines => "\r\n\t \u{a0}\u{c}  \n"
      :markup => `</>&#"'`
      :joint => joint(word.lexeme, written.get(at + 1)?.lexeme)
    })
  }

  field
}

fn ModelDocument.put(self) -> Edit { put(@name.name, @fields.map(field => field.text[..])) }

// Without quotes, a phrase is typed as `e-mail` and `東京` are.
fn ModelTerm.typed(self) -> Text {
  sign = match @role {
    :optional => ""
    :required => "+"
    :excluded => "-"
  }

  spaced = @phrase.map(lexeme => lexeme.spelled(false)).join(" ")
  joined = List.filled_by(@phrase.size, i => {
    @phrase[i].spelled(true) + joint(@phrase[i], @phrase.get(i + 1))
  })

  match @quoting {
    :straight => "{sign}\"{spaced}\""
    :curly => "{sign}“{spaced}”"
    :bare => "{sign}{joined.join("")}"
  }
}

// Returns the characters that each match of a phrase covers.
fn ModelField.matches_of(self, phrase: [Lexeme]) -> List<Span> {
  var matches = List<Span>()
  for at in 0..@lexemes.size {
    if @lexemes[at..].first_items(phrase.size) == phrase {
      matches.push(Span { start: @spans[at].start, end: @spans[at + phrase.size - 1].end })
    }
  }

  matches
}

fn ModelDocument.count(self, phrase: [Lexeme]) -> Int {
  @fields.sum(field => field.matches_of(phrase).size)
}

fn ModelDocument.length(self) -> Int { @fields.sum(field => field.lexemes.size) }

fn ModelDocument.matches(self, terms: [ModelTerm]) -> Bool {
  terms.any(term => term.role is not :excluded and @count(term.phrase) > 0)
    and terms.all(term => match term.role {
      :optional => true
      :required => @count(term.phrase) > 0
      :excluded => @count(term.phrase) == 0
    })
}

// The documents are in the order that they were put.
data Model { documents: List<ModelDocument>, sought: List<List<Lexeme>> }

fn Model.frequency(self, lexeme: Lexeme) -> Int {
  @documents.count(document => document.count([lexeme]) > 0)
}

fn Model.weight(self, phrase: [Lexeme]) -> F64 {
  var weight = 0.0
  for lexeme in phrase {
    weight += (F64(@documents.size + 1) / (F64(@frequency(lexeme)) + 0.5)).ln()
  }

  weight
}

fn Model.score(self, document: ModelDocument) -> F64 {
  ratio = F64(document.length() * @documents.size) / F64(@documents.sum(other => other.length()))
  var score = 0.0
  for phrase in @sought {
    count = F64(document.count(phrase))
    score += @weight(phrase) * 2.2 * count / (count + 0.3 + 0.9 * ratio)
  }

  score
}

// Describes what each word adds to a score, with no rounding. That depends only on the word's
// frequency, and on one fraction, which is given in its lowest terms.
fn Model.amounts(self, document: ModelDocument) -> List<(Int, Int, Int)> {
  length = @documents.sum(other => other.length()) + 3 * document.length() * @documents.size
  var amounts = List<(Int, Int, Int)>()
  for phrase in @sought {
    count = document.count(phrase)
    if count == 0 { continue }
    common = length.gcd(count)
    for lexeme in phrase {
      amounts.push((@frequency(lexeme), length / common, count / common))
    }
  }

  amounts.sorted()
}

// Returns the words of the different phrases that are wholly between two offsets, or that begin at
// the first and are too long for any excerpt.
fn Model.words_between(self, field: ModelField, start: Int, end: Int) -> List<Lexeme> {
  var words = List<Lexeme>()
  for phrase in @sought {
    is_shown = field.matches_of(phrase).any(span => {
      (start <= span.start and span.end <= end) or (span.start == start and span.end > start + 200)
    })

    if is_shown { words.extend(phrase) }
  }

  words
}

fn Model.frequencies(self, words: [Lexeme]) -> List<Int> {
  words.map(lexeme => @frequency(lexeme)).sorted()
}

const rounding = 1e-9

fn field_number(shown: Excerpt) -> Int {
  shown.field.trim_prefix("f").to_int() else panic("fields are numbered")
}

fn ModelDocument.field_for(self, shown: Excerpt) -> ModelField { @fields[field_number(shown)] }

fn Model.check_excerpt(self, document: ModelDocument, shown: Excerpt) {
  field = document.field_for(shown)
  expect shown.text.char_list() == field.text.char_list()[shown.start..shown.end]
  expect shown.end - shown.start <= 200
    or field.spans.has(Span { start: shown.start, end: shown.end })

  matches = @sought.flat_map(phrase => field.matches_of(phrase))
  marked = field.spans.filter(word => {
    word.end > shown.start
      and word.start < shown.end
      and matches.any(span => span.start <= word.start and word.end <= span.end)
  })

  expect shown.highlights == marked and not marked.is_empty()

  // No other 200 characters of the document have more weight.
  words = @words_between(field, shown.start, shown.end)
  weight = @weight(words)
  for other in document.fields {
    for word in other.spans {
      expect @weight(@words_between(other, word.start, word.start + 200)) <= weight + rounding
    }
  }

  // No earlier passage has words that are just as rare.
  for number, other in document.fields {
    for span in @sought.flat_map(phrase => other.matches_of(phrase)) {
      if (number, span.start) >= (field_number(shown), shown.start) { continue }
      earlier = @words_between(other, span.start, span.start + 200)
      expect @frequencies(earlier) != @frequencies(words)
    }
  }
}

// It marks the whole excerpt a character at a time, and only then tidies the spaces.
fn ModelDocument.html_of(self, shown: Excerpt) -> Text {
  var html = ""
  for i, c in shown.text.char_list() {
    if shown.highlights.any(span => span.start == shown.start + i) { html.add("<mark>") }
    html.add(match c {
      '&' => "&amp;"
      '<' => "&lt;"
      '>' => "&gt;"
      '"' => "&quot;"
      '\'' => "&#39;"
      '\t' | '\r' | '\n' => " "
      else => "{c}"
    })

    if shown.highlights.any(span => span.end == shown.start + i + 1) { html.add("</mark>") }
  }

  before = if shown.start > 0 { "…" } else { "" }
  after = if shown.end < @field_for(shown).text.char_count() { "…" } else { "" }
  "{before} {html} {after}".split(' ').filter(part => not part.is_empty()).join(" ")
}

fn all_hits(search: Search, size: PageSize, format: Format) -> List<ShownHit> {
  var hits = List<ShownHit>(), offset: Size = 0
  loop {
    page = search.page(offset, size, format)
    hits.extend(page.hits)
    offset = page.next else return hits
  }
}

fn search_for(view: View, terms: [ModelTerm]) -> Search {
  view.search(query.parse(terms.map(term => term.typed()).join(" ")))
}

fn check_search(view: View, documents: List<ModelDocument>, terms: [ModelTerm]) {
  var model = Model { documents, sought: [] }
  for term in terms {
    if term.role is not :excluded { model.sought.push_unique(term.phrase) }
  }

  search = search_for(view, terms)
  hits = all_hits(search, 2, :plain)
  with_html = all_hits(search, 3, :html)
  expect with_html.size == hits.size

  matching = documents.filter(document => document.matches(terms))
  expect hits.map(hit => hit.id).sorted() == matching.map(it => "{it.name.name}").sorted()
  expect search.total() == matching.size

  var order = List<(F64, Size)>(), scores = Map<List<(Int, Int, Int)>, F64>()
  for i, hit in hits {
    at = documents.find_where(it => it.name.name == hit.id) else panic("the ids were compared")
    expect (hit.score - model.score(documents[at])).abs() < rounding

    // Documents whose words add the same amounts have exactly the same score.
    expect scores.get_or_insert(model.amounts(documents[at]), hit.score) == hit.score

    shown = hit.excerpt else panic("a hit has an excerpt")
    model.check_excerpt(documents[at], shown)
    expect shown.html is none
    expect with_html[i]
      == ShownHit { ..hit, excerpt: Excerpt { ..shown, html: documents[at].html_of(shown) } }
    order.push((-hit.score, at))
  }

  expect order.is_sorted()
}

// ## Generated commits

// Each run uses just three words. With so few words and ids, phrases often match, and documents are
// often replaced.
type Vocabulary = [Lexeme; 3]
type Pick = one | two | three

data DrawnWord { pick: Pick, is_fancy: Bool, gap: Gap }
data DrawnTerm { role: Role, first: Pick, second: Pick?, third: Pick?, quoting: Quoting }
type Step = put(Name, List<List<DrawnWord>>) | delete(Name) | commit

fn DrawnWord.word(self, vocabulary: Vocabulary) -> ModelWord {
  ModelWord { lexeme: vocabulary[Int(@pick)], is_fancy: @is_fancy, gap: @gap }
}

fn DrawnTerm.term(self, vocabulary: Vocabulary) -> ModelTerm {
  phrase = [some(@first), @second, @third].filter_map(pick => pick.map(it => vocabulary[Int(it)]))
  ModelTerm { role: @role, phrase, quoting: @quoting }
}

test "searches agree with the model" (steps: List<Step>, drawn_terms: List<DrawnTerm>) {
  vocabulary: Vocabulary = each(
    [:fox, :street, :cafe],
    [:gold, :ga, :fox],
    [:long, :cafe, :ga],
    [:hyphen, :vine, :water],
    [:fish, :town, :vine],
  )
  var index = Index(), edits = List<Edit>(), documents = List<ModelDocument>()
  for step in steps {
    match step {
      :put(name, drawn) => {
        fields = drawn.map(written => field_of(written.map(it => it.word(vocabulary))))
        document = ModelDocument { name, fields }
        edits.push(document.put())
        documents.retain(other => other.name != name)
        documents.push(document)
      }
      :delete(name) => {
        edits.push(delete(name.name))
        documents.retain(other => other.name != name)
      }
      :commit => apply(edit index, replace(edit edits, []))
    }
  }

  apply(edit index, edits)
  view = View(Frozen.of(index))

  // A long query of so few words would nearly always contradict itself.
  terms = drawn_terms.map(it => it.term(vocabulary))
  for chunk in terms.chunks(each(1, 3)) {
    if chunk.any(term => term.role is not :excluded) { check_search(view, documents, chunk) }
  }
}

// ## Long fields

fn optional(phrase: [Lexeme], quoting: Quoting = :straight) -> ModelTerm {
  ModelTerm { role: :optional, phrase: copy phrase, quoting }
}

// Lexemes and gaps that are listed more often are drawn more often.
fn random_field(edit rng: random.Rng, size: Size, lexemes: [Lexeme], gaps: [Gap]) -> ModelField {
  field_of(List.filled_by(size, _ => ModelWord {
    lexeme: lexemes[rng.below(lexemes.size)],
    is_fancy: rng.below(2) == 0,
    gap: gaps[rng.below(gaps.size)],
  }))
}

fn check_one_document(fields: List<ModelField>, terms: [ModelTerm]) {
  document = ModelDocument { name: :a, fields }
  check_search(View(Frozen.of(helpers.index_of([document.put()]))), [document], terms)
}

// Generated fields are seldom long enough to have several passages to choose from.
test "excerpts of long fields agree with the model" (seed: u16, first: Pick, second: Pick) {
  vocabulary: Vocabulary = each([:fox, :street, :cafe], [:gold, :ga, :long])
  var rng = random.new(seed)
  fields =
    List.filled_by(2, _ => random_field(edit rng, 12, vocabulary, [:emoji, :long, :long, :long]))

  var terms = vocabulary.map(lexeme => optional([lexeme]))
  terms.push(optional([vocabulary[Int(first)], vocabulary[Int(second)]]))
  check_one_document(fields, terms)
}

test "html that's cut from among line breaks and markup agrees with the model" (seed: u16) {
  var rng = random.new(seed)
  lexemes: List<Lexeme> = [:fox, :street, :cafe, :gold, :ga]
  fields = List.filled_by(2, _ => random_field(edit rng, 40, lexemes, [:lines, :markup, :joint]))
  check_one_document(fields, lexemes.map(lexeme => optional([lexeme, :fox])))
}

// The phrases are cut from the document, since one of so many words would never match by chance.
test "phrases of more words than an excerpt holds agree with the model" (
  seed: u16,
  quoting: Quoting,
) {
  var rng = random.new(seed)
  lexemes: List<Lexeme> = [:fox, :street, :street, :cafe, :gold, :ga]
  fields = List.filled_by(2, _ => random_field(edit rng, 70, lexemes, [:space, :emoji, :joint]))

  // It may begin in one field and end in the next, and then it mustn't match.
  all = fields[0].lexemes + fields[1].lexemes
  terms =
    [each(35, 60), 4].map(size => optional(all[rng.below(all.size - size + 1)..][..size], quoting))
  check_one_document(fields, terms)
}

// ## Ties

// The other tests' documents seldom tie. Here, swapping two words in each text gives another text
// of the same index, so those words are equally rare, and the two texts match equally well.
test "ties go to the earlier document or passage, whatever the order of the query" (seed: u16) {
  var rng = random.new(seed)
  lexemes: List<Lexeme> = [:fox, :street, :cafe, :water, :town]
  texts = List.filled_by(3, _ => List.filled_by(2 + rng.below(6), _ => lexemes[rng.below(5)]))
  pair = [texts[0], swapped(texts[0])].map(text => field_of(spaced(text)))
  far_apart = field_of(spaced(texts[1] + [Lexeme.long] + swapped(texts[1])))
  documents = [
    ModelDocument { name: :a, fields: [pair[0]] },
    ModelDocument { name: :b, fields: [pair[1]] },
    ModelDocument { name: :c, fields: pair },
    ModelDocument { name: :d, fields: [far_apart] },
    ModelDocument { name: :e, fields: [field_of(spaced(texts[2] + swapped(texts[2])))] },
  ]
  view = View(Frozen.of(helpers.index_of(documents.map(it => it.put()))))

  phrase = texts[rng.below(2)].first_items(each(1, 4))
  var terms = lexemes.map(it => optional([it])) + [optional(phrase), optional(swapped(phrase))]
  hits = all_hits(search_for(view, terms), 5, :plain)
  rng.shuffle(edit terms)
  expect all_hits(search_for(view, terms), 5, :plain) == hits
  check_search(view, documents, terms)
}

fn swapped(text: [Lexeme]) -> List<Lexeme> {
  text.map(lexeme => match lexeme {
    :fox => Lexeme.town
    :town => Lexeme.fox
    else => lexeme
  })
}

fn spaced(text: [Lexeme]) -> List<ModelWord> {
  text.map(lexeme => ModelWord { lexeme, is_fancy: false, gap: :space })
}

// A word counts for as much once in 1 word as 2 times in 3 or 3 times in 5, if the average is 3.
test "documents of different lengths tie if a word's count makes up for it" {
  third: Size = each(1..8)  // of the average length
  count: Size = each(2, 3)
  longer = count * (1 + third) - third
  texts = [(1, 1), (count, longer), (0, 15 * third - 1 - longer), (0, 0), (0, 0)]
  documents = Name.all.map(name => {
    (foxes, length) = texts[Int(name)]
    text = List.filled_by(length, i => if i < foxes { Lexeme.fox } else { Lexeme.cafe })
    ModelDocument { name, fields: [field_of(spaced(text))] }
  })

  view = View(Frozen.of(helpers.index_of(documents.map(it => it.put()))))
  check_search(view, documents, [optional([:fox])])
}
