// The edits of one transaction, which wait here until it's committed.
import ./document { Analysis, Id }
import ./refusal { Refusal }

const max_edits = 10_000
const max_bytes = 16 << 20
const max_words = 250_000

// What an edit holds is Frozen so that it counts as memory in use, and can't stop its session.
pub type Edit = put(Frozen<Analysis>) | delete(Frozen<Id>)

pub fn Edit.id(self) -> Id {
  match self {
    :put(analysis) => analysis.document.id
    :delete(id) => id
  }
}

pub type Batch { pub readonly edits: List<Edit> = [], bytes: Int = 0, words: Int = 0 }

pub fn Batch.new() -> Batch { Batch {} }

pub fn Batch.add(edit self, take next: Edit) {
  claim if succeeds { identical(@edits, old @edits + [next]) }

  (bytes, words): (Int, Int) = match next {
    :put(analysis) => (analysis.document.bytes(), analysis.length)
    :delete(id) => (id.size, 0)
  }

  if @edits.size >= max_edits or @bytes + bytes > max_bytes or @words + words > max_words {
    fail Refusal.too_large
  }

  @bytes += bytes
  @words += words
  @edits.push(next)
}

// Counts the words of the documents that a transaction deletes or replaces. Removing a word takes
// as long as adding one, and other commits wait meanwhile, so it has the same limit.
pub type RemovedWords { count: Int = 0 }

pub fn RemovedWords.new() -> RemovedWords { RemovedWords {} }

// New word rules can take one document over the limit, and it still has to be possible to remove
// it.
pub fn RemovedWords.add_document(edit self, length: Size) {
  @count += min(length, max_words)
  if @count > max_words { fail Refusal.too_large }
}
