// Estimates how much memory a commit needs.
part of index

// A document has a row for its id, one for its entry, and one for each different word. A batch that
// removes too many words is refused here, so that it's never taken for one that lacks memory.
pub fn Index.cost_of(self, edits: Batch) -> Cost fails Refusal {
  var cost = Cost(), removed_words = 0
  for next in edits.edits {
    :put(analysis) = next else continue
    var key_bytes = 0
    for key, _ in analysis.places_by_key { key_bytes += key.size + 1 }
    bytes = bytes_in_rows(analysis.document, analysis.length, key_bytes)
    cost.add(2 + analysis.places_by_key.size, bytes)
  }

  for number in @numbers_removed_by(edits) {
    _ = @entries.read(number, entry => {
      bytes = bytes_in_rows(entry.document, entry.length, entry.keys.size)
      cost.remove(2 + entry.key_count(), bytes, key_bytes: entry.document.id.size + entry.keys.size)
      removed_words += min(entry.length, batch.max_words)
    })

    if removed_words > batch.max_words { fail Refusal.too_large }
  }

  cost
}

fn Index.numbers_removed_by(self, edits: Batch) -> Set<Number> {
  Set.of(edits.edits.filter_map(it => @numbers.get(it.id())))
}

// The id and the keys are each held twice, and a field and a place take more than their text.
fn bytes_in_rows(document: Document, length: Size, key_bytes: Size) -> Size {
  document.bytes() + document.id.size + 2 * key_bytes + 24 * document.fields.size + 16 * length
}

pub fn Index.posting_count(self) -> Size { @postings.size() }

// Returns none if no document has the id.
pub fn Index.posting_count_of(self, id: Id) -> Size? {
  number = try @numbers.get(id)
  @entries.read(number, entry => entry.key_count()) else panic("a number belongs to a document")
}

fn Entry.key_count(self) -> Size {
  if @length > 0 { @keys.split('\n').count() } else { 0 }
}

// About how many bytes of this index's pages a batch would copy.
pub fn Index.bytes_to_copy(self, edits: Batch) -> Size {
  var copied = Pages()
  for next in edits.edits {
    change_row(edit copied, :numbers, @numbers, next.id(), (id, _) => id.size)
    :put(analysis) = next else continue
    for key, _ in analysis.places_by_key {
      change_row(edit copied, :postings, @postings, (key, @next_number), posting_bytes)
    }
  }

  for number in @numbers_removed_by(edits) {
    change_row(edit copied, :entries, @entries, number, entry_bytes)
    keys = @entries.read(number, entry => entry.keys) else panic("a number belongs to a document")
    for key in keys.split('\n') {
      change_row(edit copied, :postings, @postings, (key, number), posting_bytes)
    }
  }

  copied.bytes
}

fn entry_bytes(_number: Number, entry: Entry) -> Size {
  entry.document.bytes() + 2 * entry.document.fields.size + entry.keys.size
}

fn posting_bytes(key: (Text, Number), posting: Posting) -> Size {
  key.0.size + 3 * posting.places.size
}

// It reads the rows that share the page, since they may be far larger than the one that changes.
fn change_row<K: store.SavedKey, V: Copy + Owned>(
  edit copied: Pages,
  table: pages.Table,
  rows: store.Table<K, V>,
  key: K,
  bytes_of: fn(K, V) -> Size,
) {
  copied.change_row(table, rows.all().before(key).count(), (before, after) => {
    var bytes = 0
    for row in rows.all().before(key).reversed().limit(before) {
      bytes += pages.bytes_in_page(row.read(value => bytes_of(row.key(), value)))
    }

    for row in rows.all().from(key).limit(after) {
      bytes += pages.bytes_in_page(row.read(value => bytes_of(row.key(), value)))
    }

    bytes
  })
}
