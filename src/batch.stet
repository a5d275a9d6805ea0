// The edits of one transaction, which wait here until it's committed.
import ./document { Document, Id }
import ./refusal { Refusal }

const max_edits = 10_000
const max_bytes = 16 << 20

pub type Edit = put(Document) | delete(Id)

fn Edit.bytes(self) -> Int {
  match self {
    :put(document) => document.bytes()
    :delete(id) => id.size
  }
}

pub type Batch { pub readonly edits: List<Edit> = [], bytes: Int = 0 }

pub fn Batch.new() -> Batch { Batch {} }

pub fn Batch.add(edit self, take next: Edit) {
  bytes = @bytes + next.bytes()
  if @edits.size >= max_edits or bytes > max_bytes { fail Refusal.too_large }
  @bytes = bytes
  @edits.push(next)
}
