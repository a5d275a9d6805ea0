// Estimates how much memory the store takes to change rows that an older view shares.
//
// It copies the page that each such row is on. The store doesn't say how large those are, so these
// numbers were measured, and test/kept_deletes.py fails if they become much too small.
const rows_per_page = 32
const row_overhead = 48
const max_row_bytes = 1_024  // A larger row is kept outside its page.

pub type Table = numbers | entries | postings

pub type Pages { changed: Set<(Table, Int)> = Set(), pub readonly bytes: Size = 0 }

pub fn Pages.new() -> Pages { Pages {} }

// `position` is how many rows come before this one. Its neighbors are taken to be the same size.
pub fn Pages.change_row(edit self, table: Table, position: Size, row_bytes: Int) {
  if @changed.add((table, position / rows_per_page)) {
    @bytes += rows_per_page * (row_overhead + min(row_bytes, max_row_bytes))
  }
}
