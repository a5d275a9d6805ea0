// Estimates how much memory the store takes to change rows.
//
// The store doesn't say, so these numbers were measured. test/memory_random_commits.py fails if
// they become much too small, and test/deleting_everything.py if they become much too large.

// ## Adding and removing rows

// While a commit is saved, it holds each edit, and several copies of the edit's bytes.
const added_row_bytes = 288
const removed_row_bytes = 192
const copies_of_edit = 4

// In bytes, a commit needs `working` only while it's saved, and changes the index by the others.
pub type Cost {
  pub readonly working: Size = 0,
  pub readonly added: Size = 0,
  pub readonly removed: Size = 0,
  rows: Size = 0,
}

pub fn Cost.new() -> Cost { Cost {} }

pub fn Cost.add(edit self, rows: Size, bytes: Size) {
  @rows += rows
  @working += rows * added_row_bytes + copies_of_edit * bytes
  @added += stored(bytes)
}

// A removal is saved as just its key.
pub fn Cost.remove(edit self, rows: Size, bytes: Size, key_bytes: Size) {
  @rows += rows
  @working += rows * removed_row_bytes + copies_of_edit * key_bytes
  @removed += stored(bytes)
}

fn stored(bytes: Size) -> Size { bytes + bytes / 4 }

// The most that it could need, if each row were on a different page of the largest size.
pub fn Cost.at_most(self, index_bytes: Size) -> Size {
  @working + min(@rows * (Table.numbers.max_page_bytes + branch_bytes), index_bytes)
}

// ## Copying pages

// The store copies the page that each changed row is on, and the branch that leads to that page.
const rows_per_page = 28
const pages_per_branch = 24
const branch_bytes = 1_024
const row_overhead = 12

// A larger row is kept outside its page. Sizes are only estimated, so one near this counts in full.
const max_row_bytes = 1_024
const pointer_bytes = 32

// A page of large rows has fewer of them, though long keys don't shorten it.
pub table Table | max_page_bytes: Size {
  numbers       | 32 << 10
  entries       | 16 << 10
  postings      | 20 << 10
}

pub fn bytes_in_page(row_bytes: Size) -> Size {
  is_outside = row_bytes > max_row_bytes + max_row_bytes / 2
  row_overhead + if is_outside { pointer_bytes } else { min(row_bytes, max_row_bytes) }
}

// `uncopied` has what's left of each page that has been changed, in case it's really several.
pub type Pages {
  uncopied: Map<(Table, Int), Size> = Map(),
  branches: Set<(Table, Int)> = Set(),
  pub readonly bytes: Size = 0,
}

pub fn Pages.new() -> Pages { Pages {} }

// `position` is how many rows come before this one. `measure` adds up `bytes_in_page` for a number
// of rows before it, and a number from it on.
pub fn Pages.change_row(edit self, table: Table, position: Size, measure: fn(Size, Size) -> Size) {
  (page, before) = (position / rows_per_page, position % rows_per_page)
  edit left =
    @uncopied.get_or_insert_by((table, page), () => measure(before, rows_per_page - before))
  copied = min(left, table.max_page_bytes)
  left -= copied
  @bytes += copied
  if @branches.add((table, page / pages_per_branch)) { @bytes += branch_bytes }
}
