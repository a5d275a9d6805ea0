// The saved documents.
import server/saved_state
import server/store
import ./batch { Batch }
import ./document { Document, Id }

pub type Index {
  pub readonly version: Int = 0,  // how many commits there have been
  documents: store.Table<Id, Document> = store.Table(),
}

pub Index is store.Tables

pub Index is saved_state.Stored {
  fn rules(_before: Index, _after: Index, edit _tx: saved_state.Tx) {}
}

pub const database = saved_state.Database<Index>.new()

pub fn Index.document_count(self) -> Size { @documents.size() }

pub fn Index.find(self, id: Id) -> Document? { @documents.get(id) }

// Makes a batch's edits in order, as the next version.
pub fn Index.apply(edit self, batch: Batch) {
  for next in batch.edits {
    match next {
      :put(document) => @documents.put(document.id, document)
      :delete(id) => @documents.remove(id)
    }
  }

  @version += 1
}
