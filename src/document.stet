// A document, as a client sends it.

const max_id_size = 1_024

pub type Id = Text where 1 <= it.size <= max_id_size

pub data Field { name: Text, text: Text }
pub data Document { id: Id, fields: List<Field> }

pub fn Document.bytes(self) -> Int {
  @id.size + @fields.sum(field => field.name.size + field.text.size)
}
