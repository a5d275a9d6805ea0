// A document, as a client sends it and as the index needs it.
import ./places { Place }
import ./words

// Both are repeated in every hit, so these keep a page small.
const max_id_size = 1_024
pub const max_field_name_size = 1_024

pub type Id = Text where 1 <= it.size <= max_id_size

pub data Field { name: Text, text: Text }
pub data Document { id: Id, fields: List<Field> }

pub fn Document.bytes(self) -> Int {
  @id.size + @fields.sum(field => field.name.size + field.text.size)
}

// The keys of a field's words, in order. A rule on the saved index has to have a value even for a
// text that's too large to split, which no document can have been indexed with.
pub spec fn Field.keys(self) -> [Text] {
  opaque
  if words.keys_of(@text) returns keys { return keys }
  []
}

// **Phrases.** Whether a phrase's words follow one another in a field's text, or in the text of one
// of a document's fields. Every claim about what matches is in these terms, and not the index's.
pub spec fn Field.has_phrase(self, phrase: [Text]) -> Bool {
  keys = @keys()
  any start in 0..keys.size { places.begins_phrase(keys, start, phrase) }
}

pub spec fn Document.has_phrase(self, phrase: [Text]) -> Bool {
  any field in @fields { field.has_phrase(phrase) }
}

pub spec fn Document.has_word(self, key: Text) -> Bool {
  any field in @fields { field.keys().has(key) }
}

pub spec fn Document.length(self) -> Int { @fields.sum(field => field.keys().size) }

spec fn Document.has_word_at(self, key: Text, place: Place) -> Bool {
  place.field < @fields.size
    and place.position < @fields[place.field].keys().size
    and @fields[place.field].keys()[place.position] == key
}

// Whether these are all the places where a word stands, in reading order, and there are some.
pub spec fn Document.has_word_just_at(self, key: Text, listed: [Place]) -> Bool {
  @has_word(key)
    and listed.size >= 1
    and places.is_in_order(listed)
    and (every place in listed { @has_word_at(key, place) })
    and every number, field in @fields {
      every position, other in field.keys() {
        if other == key { places.lists(listed, number, position) }
      }
    }
}

// A document that has a phrase has each of its words.
pub proof fn Document.phrase_has_words(self, phrase: [Text]) {
  about @has_phrase(phrase)
  claim if @has_phrase(phrase) {
    every key in phrase { @has_word(key) }
  }

  claim if phrase.size == 1 and @has_word(phrase[0]) { @has_phrase(phrase) }
}

// Given the places of each of a phrase's words, a run of them is a match in the text.
pub proof fn Document.runs_are_phrases(self, phrase: [Text], listed: [List<Place>]) {
  require listed.size == phrase.size >= 1
  require every i, key in phrase { @has_word_just_at(key, listed[i]) }
  claim @has_phrase(phrase) == any start in listed[0] { places.is_run(listed, start) }

  prove every start in listed[0] {
    if places.is_run(listed, start) { @has_phrase(phrase) }
  } by {
    prove places.begins_phrase(@fields[start.field].keys(), start.position, phrase)
  }
}

// A document with its number of words, and the places of each one.
pub type Analysis {
  pub readonly document: Document,
  pub readonly length: Size,
  pub readonly places_by_key: Map<Text, List<Place>>,
}
  claim @length == @document.length()
  claim every key, listed in @places_by_key { @document.has_word_just_at(key, listed) }
  claim every key: Text { @places_by_key.has(key) == @document.has_word(key) }
  claim (@length > 0) == (@places_by_key.size > 0)

pub fn Document.analyze(self) -> Analysis {
  claim result.document == self

  keys = @fields.map(field => words.keys_of(field.text))
  Analysis {
    document: self,
    length: keys.sum(field => field.size),
    places_by_key: places.by_key(keys),
  }
}
