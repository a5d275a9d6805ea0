// Estimates how much memory a commit needs: for the rows that it adds and removes, and for the
// store's pages that it copies. src/room.stet decides whether there's that much.
//
// The store doesn't say, so the numbers here were measured. test/memory_random_commits.py fails if
// they become much too small, and test/emptying_in_hundreds.py if they become much too large.
part of index

// ## The size of a row
//
// The same row has two sizes. A commit works on it unpacked, where each number takes eight bytes.
// The store packs it into a page, where a small number takes a byte or two.

// What a field takes besides its name and its text, and what one place of a word takes.
const unpacked_field_bytes = 24
const unpacked_place_bytes = 16
const packed_field_bytes = 2
const packed_place_bytes = 3

// This is for all of a document's rows together. They hold its id twice, in `numbers` and in its
// entry, and its keys twice, in its entry and in `postings`.
fn unpacked_bytes(document: Document, length: Size, key_bytes: Size) -> Size {
  document.bytes()
    + document.id.size
    + 2 * key_bytes
    + unpacked_field_bytes * document.fields.size
    + unpacked_place_bytes * length
}

// These are for one row each, since a page has the rows of just one table.
fn packed_number_bytes(id: Id, _number: Number) -> Size { id.size }

fn packed_entry_bytes(_number: Number, entry: Entry) -> Size {
  entry.document.bytes() + packed_field_bytes * entry.document.fields.size + entry.keys.size
}

fn packed_posting_bytes(key: (Text, Number), posting: Posting) -> Size {
  key.0.size + packed_place_bytes * posting.places.size
}

// ## Adding and removing rows

// A document has a row for its id and one for its entry, as well as one for each different word.
const rows_besides_postings = 2

// While a commit is saved, it holds each edit, and several copies of the edit's bytes.
const added_row_bytes = 288
const removed_row_bytes = 192
const copies_of_edit = 4

// In bytes, a commit needs `working` only while it's saved, and changes the index by the others.
pub type Cost {
  pub readonly working: Size = 0,
  pub readonly added: Size = 0,
  pub readonly removed: Size = 0,
  rows: Size = 0,
}

pub fn Cost.new() -> Cost { Cost {} }

pub fn Cost.add(edit self, rows: Size, bytes: Size) {
  @rows += rows
  @working += rows * added_row_bytes + copies_of_edit * bytes
  @added += with_overhead(bytes)
}

// A removal is saved as just its key.
pub fn Cost.remove(edit self, rows: Size, bytes: Size, key_bytes: Size) {
  @rows += rows
  @working += rows * removed_row_bytes + copies_of_edit * key_bytes
  @removed += with_overhead(bytes)
}

fn with_overhead(bytes: Size) -> Size { bytes + bytes / 4 }

// The most that it could need, if each row were on a different page of the largest size.
pub fn Cost.at_most(self, index_bytes: Size) -> Size {
  @working + min(@rows * (TableName.numbers.max_page_bytes + branch_bytes), index_bytes)
}

// A batch that removes too many of the index's words is refused here, so that it isn't taken for
// one that lacks memory. `apply` may still refuse it, since that also counts the documents that the
// batch itself puts and then removes.
pub fn Index.cost_of(self, edits: Batch) -> Cost fails Refusal {
  var cost = Cost(), removed_words = RemovedWords()
  for next in edits.edits {
    :put(analysis) = next else continue
    var key_bytes = 0
    for key, _ in analysis.places_by_key { key_bytes += key.size + 1 }
    bytes = unpacked_bytes(analysis.document, analysis.length, key_bytes)
    cost.add(rows_besides_postings + analysis.places_by_key.size, bytes)
  }

  for number in @numbers_removed_by(edits) {
    _ = @entries.read(number, entry => {
      rows = rows_besides_postings + entry.posting_keys().count()
      bytes = unpacked_bytes(entry.document, entry.length, entry.keys.size)
      cost.remove(rows, bytes, key_bytes: entry.document.id.size + entry.keys.size)
      removed_words.add_document(entry.length)
    })
  }

  cost
}

fn Index.numbers_removed_by(self, edits: Batch) -> Set<Number> {
  Set.of(edits.edits.filter_map(it => @numbers.get(it.id())))
}

pub fn Index.posting_count(self) -> Size { @postings.size() }

// Returns none if no document has the id.
pub fn Index.posting_count_of(self, id: Id) -> Size? {
  number = try @numbers.get(id)
  @entries.read(number, entry => entry.posting_keys().count())
    else panic("a number belongs to a document")
}

// ## Copying pages

// The store copies the page that each changed row is on, and the branch that leads to that page.
const rows_per_page = 28
const pages_per_branch = 24
const branch_bytes = 1_024
const row_overhead = 12

// A larger row is kept outside its page. Sizes are only estimated, so one near this counts in full.
const max_row_bytes = 1_024
const pointer_bytes = 32

// A page of large rows has fewer of them, though long keys don't shorten it.
table TableName | max_page_bytes: Size {
  numbers       | 32 << 10
  entries       | 16 << 10
  postings      | 20 << 10
}

// About how many bytes of this index's pages a batch would copy.
pub fn Index.bytes_to_copy(self, edits: Batch) -> Size {
  var copied = CopiedPages {}
  for next in edits.edits {
    copied.change_row(:numbers, @numbers, next.id(), packed_number_bytes)
    :put(analysis) = next else continue
    for key, _ in analysis.places_by_key {
      copied.change_row(:postings, @postings, (key, @next_number), packed_posting_bytes)
    }
  }

  for number in @numbers_removed_by(edits) {
    copied.change_row(:entries, @entries, number, packed_entry_bytes)
    @entries.read(number, entry => {
      for key in entry.posting_keys() {
        copied.change_row(:postings, @postings, (key, number), packed_posting_bytes)
      }

      // This errs on the safe side. Without it, some commits that get `ERR full` would go ahead.
      if entry.length == 0 {
        copied.change_row(:postings, @postings, ("", number), packed_posting_bytes)
      }
    }) else panic("a number belongs to a document")
  }

  copied.bytes
}

// `uncopied` has what's left of each page that has been changed, in case it's really several.
type CopiedPages {
  uncopied: Map<(TableName, Int), Size> = Map(),
  branches: Set<(TableName, Int)> = Set(),
  bytes: Size = 0,
}

fn CopiedPages.change_row<K: store.SavedKey, V: Copy + Owned>(
  edit self,
  table: TableName,
  rows: store.Table<K, V>,
  key: K,
  bytes_of: fn(K, V) -> Size,
) {
  position: Size = rows.all().before(key).count()
  (page, before) = (position / rows_per_page, position % rows_per_page)
  edit left =
    @uncopied.get_or_insert_by((table, page), () => page_bytes(rows, key, before, bytes_of))
  copied = min(left, table.max_page_bytes)
  left -= copied
  @bytes += copied
  if @branches.add((table, page / pages_per_branch)) { @bytes += branch_bytes }
}

// Measures the page on which `before` rows come before the key. It reads them all, since they may
// be far larger than the one that changes.
fn page_bytes<K: store.SavedKey, V: Copy + Owned>(
  rows: store.Table<K, V>,
  key: K,
  before: Size,
  bytes_of: fn(K, V) -> Size,
) -> Size {
  var bytes = 0
  for row in rows.all().before(key).reversed().limit(before) {
    bytes += bytes_in_page(row.read(value => bytes_of(row.key(), value)))
  }

  for row in rows.all().from(key).limit(rows_per_page - before) {
    bytes += bytes_in_page(row.read(value => bytes_of(row.key(), value)))
  }

  bytes
}

fn bytes_in_page(row_bytes: Size) -> Size {
  is_outside = row_bytes > max_row_bytes + max_row_bytes / 2
  row_overhead + if is_outside { pointer_bytes } else { min(row_bytes, max_row_bytes) }
}
