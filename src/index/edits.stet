// Applies a transaction's edits to the index.
part of index

// What an id has after some edits: whatever the last one to name it left, or else what it had.
spec fn after_edits(had: Document?, id: Id, edits: [Edit]) -> Document? {
  last = edits.last() else return had
  match last {
    :put(analysis) if analysis.document.id == id => analysis.document
    :delete(deleted) if deleted == id => none
    else => after_edits(had, id, edits[..edits.size - 1])
  }
}

// Makes a batch's edits in order, as the next version. If this fails, discard the Index.
pub fn Index.apply(edit self, edits: Batch) {
  claim if (old self).is_consistent() { @is_as_valid_as(old self) }

  // **Transactions.** Every edit is made, and no other document changes.
  claim if succeeds and (old self).is_valid() {
    every id: Id {
      @named(id) == after_edits((old self).named(id), id, edits.edits)
    }
  }

  var removed_words = RemovedWords()
  for done, next in edits.edits {
    invariant if (old self).is_consistent() {
      @is_as_valid_as(old self) and every id: Id {
        @named(id) == after_edits((old self).named(id), id, edits.edits[..done])
      }
    }

    removed_words.add_document(length: @remove(next.id()))
    if next is :put(analysis) {
      @next_number += 1
      @insert(@next_number - 1, analysis)
    }
  }

  @version += 1
}

fn Index.insert(edit self, number: Number, analysis: Analysis) {
  require number < @next_number
  claim if (old self).is_consistent() { @is_as_valid_as(old self) and @agrees_with_text(number) }
  claim @numbers.differs_only_at(old @numbers, analysis.document.id)
    and @entries.differs_only_at(old @entries, number)
    and @numbers.row(analysis.document.id) == number
    and @at(number) == analysis.document

  Analysis { document, length, places_by_key } = analysis
  @total_length += length
  @numbers.insert(document.id, number)
  @entries.insert(number, Entry { document, length, keys: on_lines(places_by_key.keys()) })
  for key, found in places_by_key {
    invariant every other: Text {
      every owner: Number {
        if owner == number and not _rest.has(other) and places_by_key.get(other) is some(listed) {
          @postings.row((other, owner)) is some(posting)
            and posting.length == length
            and posting.places == listed
        } else {
          @postings.row((other, owner)) == (old @postings).row((other, owner))
        }
      }
    }

    invariant every other: Text {
      @postings.count_in(:under(other))
        == (old @postings).count_in(:under(other))
          + if places_by_key.has(other) and not _rest.has(other) { 1 } else { 0 }
    }

    @postings.insert((key, number), Posting { length, places: found })
  }
}

// Returns how many words the document had, which is 0 if there wasn't one.
fn Index.remove(edit self, id: Id) -> Size {
  claim if (old self).is_consistent() { @is_as_valid_as(old self) }
  claim @numbers.differs_only_at(old @numbers, id) and @numbers.row(id) is none
  claim every number: Number {
    @at(number) == if (old @numbers).row(id) == number { none } else { (old self).at(number) }
  }

  number = @numbers.get(id) else return 0
  entry = @entries.get(number) else panic("a number belongs to a document")
  keys = entry.posting_keys().list()
  for done, key in keys {
    invariant every other: Text {
      every owner: Number {
        @postings.row((other, owner))
          == if owner == number and keys[..done].has(other) {
            none
          } else {
            (old @postings).row((other, owner))
          }
      }
    }

    invariant every other: Text {
      @postings.count_in(:under(other))
        == (old @postings).count_in(:under(other))
          - if keys[..done].has(other) and (old @postings).row((other, number)) is not none {
            1
          } else {
            0
          }
    }

    @postings.remove((key, number))
  }

  // It had a posting for each key that it lists, and for no other.
  prove if (old self).is_consistent() {
    every key: Text {
      (keys.has(key) and (old @postings).row((key, number)) is not none) == entry.lists(key)
    }
  }

  @entries.remove(number)
  @numbers.remove(id)
  @total_length -= entry.length
  entry.length
}
