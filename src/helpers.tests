// Builds documents and indexes for the other tests.
import ./batch { Batch, Edit }
import ./document { Document, Field, Id }
import ./index { Index }

// The fields are named f0, f1 and so on.
pub fn fields_of(texts: [Str]) -> List<Field> {
  List.filled_by(texts.size, i => Field { name: "f{i}", text: texts[i] })
}

pub fn put(id: Id, texts: [Str]) -> Edit {
  :put(Frozen.of(Document { id, fields: fields_of(texts) }.analyze()))
}

pub fn delete(id: Id) -> Edit { :delete(Frozen.of(id)) }

pub fn batch_of(edits: [Edit]) -> Batch {
  var batch = Batch()
  for next in edits { batch.add(next) }
  batch
}

pub fn apply(edit index: Index, edits: [Edit]) { index.apply(batch_of(edits)) }

pub fn index_of(edits: [Edit]) -> Index {
  var index = Index()
  apply(edit index, edits)
  index
}
