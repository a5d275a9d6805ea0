// Indexes the documents again, when the word rules aren't those that they were indexed by.
part of index

pub fn Index.is_up_to_date(self) -> Bool { @word_rules == words.rules and @stale_from is none }

fn Index.first_stale(self) -> Number {
  if @word_rules == words.rules { @stale_from else @next_number } else { 0 }
}

spec fn Index.has_same_documents_as(self, earlier: Index) -> Bool {
  (every number: Number { @at(number) == earlier.at(number) })
    and every id: Id { @numbers.row(id) == earlier.numbers.row(id) }
}

// Indexes the next documents by this build's word rules, until it has read `max_bytes` of them.
// Each keeps its number, and so its place in ties. Work that other rules left half done starts
// over.
pub fn Index.reindex_some(edit self, max_bytes: Size) {
  // **Upgrades.** No document is lost, changed or moved, and the version stays as it was.
  claim if (old self).is_consistent() { @has_same_documents_as(old self) }
  claim @version == old @version and @next_number == old @next_number

  // However often it was interrupted, an index that says it's up to date agrees with the text.
  claim if (old self).is_consistent() { @is_as_valid_as(old self) }
  claim if (old self).is_valid_so_far() {
    @is_valid_so_far() and if @is_up_to_date() { @is_valid() }
  }

  first = @first_stale()
  var number = first, bytes = 0
  while number < @next_number and bytes < max_bytes {
    invariant if (old self).is_consistent() {
      @has_same_documents_as(old self) and @is_as_valid_as(old self) and every done: Number {
        if first <= done < number { @agrees_with_text(done) }
      }
    }

    bytes += @reindex(number)
    number += 1
  }

  @word_rules = words.rules
  @stale_from = if number < @next_number { number } else { none }
}

// Returns how many bytes the document has, which is 0 if none has that number any longer.
fn Index.reindex(edit self, number: Number) -> Int {
  claim if (old self).is_consistent() {
    @has_same_documents_as(old self) and @is_as_valid_as(old self) and @agrees_with_text(number)
  }

  entry = @entries.get(number) else return 0
  analysis = entry.document.analyze()
  if not @is_indexed_as(number, entry, analysis) {
    _ = @remove(entry.document.id)
    @insert(number, analysis)
  }

  entry.document.bytes()
}

// A change of rules leaves most documents alone, and comparing is far cheaper than rewriting.
fn Index.is_indexed_as(self, number: Number, entry: Entry, analysis: Analysis) -> Bool {
  claim if result
      and @is_consistent()
      and @entries.row(number) == entry
      and entry.document == analysis.document {
    @agrees_with_text(number)
  }

  Analysis { length, places_by_key, .. } = analysis
  if entry.length != length or entry.keys != on_lines(places_by_key.keys()) { return false }
  for key, found in places_by_key {
    posting = @postings.get((key, number)) else return false
    if posting.length != length or posting.places != found { return false }
  }

  true
}
