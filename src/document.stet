// A document, as a client sends it and as the index needs it.
import ./places { Place }
import ./words

// Both are repeated in every hit, so these keep a page small.
const max_id_size = 1_024
pub const max_field_name_size = 1_024

pub type Id = Text where 1 <= it.size <= max_id_size

pub data Field { name: Text, text: Text }
pub data Document { id: Id, fields: List<Field> }

pub fn Document.bytes(self) -> Int {
  @id.size + @fields.sum(field => field.name.size + field.text.size)
}

// **Phrases.** Whether a phrase's words follow one another in a field's text, or in the text of one
// of a document's fields. Every claim about what matches is in these terms, and not the index's.
pub spec fn Field.has_phrase(self, phrase: [Text]) -> Bool {
  keys = words.keys_of(@text)
  any start in 0..keys.size { places.begins_phrase(keys, start, phrase) }
}

pub spec fn Document.has_phrase(self, phrase: [Text]) -> Bool {
  any field in @fields { field.has_phrase(phrase) }
}

// A document with its number of words, and the places of each one.
pub data Analysis { document: Document, length: Size, places_by_key: Map<Text, List<Place>> }

pub fn Document.analyze(self) -> Analysis {
  keys = @fields.map(field => words.keys_of(field.text))
  Analysis {
    document: self,
    length: keys.sum(field => field.size),
    places_by_key: places.by_key(keys),
  }
}
