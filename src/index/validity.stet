// What every commit keeps true. These are the terms that the claims about the index are in.
part of index

// **The index.** The ids, the postings and the total length all agree with the documents' text.
pub spec fn Index.is_valid(self) -> Bool {
  @is_consistent() and every number: Number { @agrees_with_text(number) }
}

// The same, for just the documents that the index says were indexed by this build's rules.
spec fn Index.is_valid_so_far(self) -> Bool {
  @is_consistent() and every number: Number {
    if number < @first_stale() { @agrees_with_text(number) }
  }
}

pub proof fn new_index_is_valid() { claim Index {}.is_valid() and Index {}.is_valid_so_far() }

// The tables agree with one another. This doesn't depend on the word rules, so it's all that's
// supposed of another build's data.
spec fn Index.is_consistent(self) -> Bool {
  @are_ids_valid()
    and @are_postings_listed()
    and @total_length == @entries.sum(entry => entry.length)
}

// Each id leads to a document with that id, and each document is the one that its id leads to.
spec fn Index.are_ids_valid(self) -> Bool {
  (every id: Id {
    if @numbers.row(id) is some(number) {
      @entries.row(number) is some(entry) and entry.document.id == id
    }
  })
    and every number: Number {
      if @entries.row(number) is some(entry) {
        number < @next_number and @numbers.row(entry.document.id) == number
      }
    }
}

// The postings are just those that the entries name.
spec fn Index.are_postings_listed(self) -> Bool {
  (every key: Text {
    every number: Number {
      (@postings.row((key, number)) is not none)
        == (@entries.row(number) is some(entry) and entry.lists(key))
    }
  }) and every key: Text { @postings.count_in(:under(key)) == @documents_listing(key) }
}

spec fn Index.documents_listing(self, key: Text) -> Int {
  @entries.sum(entry => if entry.lists(key) { 1 } else { 0 })
}

spec fn Entry.lists(self, key: Text) -> Bool { @length > 0 and @keys.parts('\n').has(key) }

// A document has its right length, and a posting for each of its words, and no others.
spec fn Index.agrees_with_text(self, number: Number) -> Bool {
  (if @entries.row(number) is some(entry) { entry.length == entry.document.length() })
    and every key: Text {
      is_posting_valid(@postings.row((key, number)), key, @entries.row(number))
    }
}

spec fn is_posting_valid(row: Posting?, key: Text, owner: Entry?) -> Bool {
  match (row, owner) {
    (some(posting), some(entry)) =>
      posting.length == entry.length and entry.document.has_word_just_at(key, posting.places)
    (some(_), none) => false
    (none, some(entry)) => not entry.document.has_word(key)
    (none, none) => true
  }
}

pub spec fn Index.documents_with(self, key: Text) -> Int {
  @entries.sum(entry => if entry.document.has_word(key) { 1 } else { 0 })
}

// So counting the postings under a key counts the documents that have the word.
proof fn Index.lists_are_counted(self, key: Text) {
  claim if @is_valid() { @documents_listing(key) == @documents_with(key) }

  rows = @entries.contents().entry_list()
  prove @documents_listing(key) == rows.sum(row => if row.value.lists(key) { 1 } else { 0 }) by {
    unfold @entries.sum(entry => if entry.lists(key) { 1 } else { 0 }) 3
  }

  prove @documents_with(key)
      == rows.sum(row => if row.value.document.has_word(key) { 1 } else { 0 }) by {
    unfold @entries.sum(entry => if entry.document.has_word(key) { 1 } else { 0 }) 3
  }

  if @is_valid() {
    prove every row in rows { row.value.lists(key) == row.value.document.has_word(key) } by {
      prove @entries.contents().get(row.key) == row.value
      prove @entries.row(row.key) == row.value
    }

    sum_same(
      rows,
      row => if row.value.lists(key) { 1 } else { 0 },
      row => if row.value.document.has_word(key) { 1 } else { 0 },
    )
  }
}

// Whether the tables are still consistent, and no document has stopped agreeing with its text.
spec fn Index.is_as_valid_as(self, earlier: Index) -> Bool {
  @is_consistent() and every number: Number {
    if earlier.agrees_with_text(number) { @agrees_with_text(number) }
  }
}
