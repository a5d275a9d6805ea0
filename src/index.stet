// The saved documents.
import server/saved_state
import server/store
import ./document { Document, Id }

pub type Index {
  pub readonly version: Int = 0,  // how many commits there have been
  documents: store.Table<Id, Document> = store.Table(),
}

pub Index is store.Tables

pub Index is saved_state.Stored {
  fn rules(_before: Index, _after: Index, edit _tx: saved_state.Tx) {}
}

pub const database = saved_state.Database<Index>.new()

// Adds or replaces a document, and returns the new version.
pub fn Index.put(edit self, document: Document) -> Int {
  @documents.put(document.id, document)
  @version += 1
  @version
}
