// The saved documents, and the index that finds them by their words. This file has the tables, and
// the parts in index/ have what's done with them.
part index/validity, index/lookups, index/edits, index/cost, index/reindexing

import server/saved_state
import server/store
import ./batch { Batch, Edit, RemovedWords }
import ./document { Analysis, Document, Id }
import ./places { Place }
import ./query { Phrase }
import ./refusal { Refusal }
import ./words

// Documents are numbered in the order that they're put. One that's replaced gets a new number.
pub type Number = Size

// `keys` names the document's postings, so that removing it doesn't depend on splitting its text
// in the same way again, as a later version of Unicode might not. It has one on each line, which
// takes far less memory than a list.
data Entry { document: Document, length: Size, keys: Text }

// A key that had a line break would be read back as two, and its posting would never be removed.
fn on_lines(keys: [Text]) -> Text {
  require keys.all(key => not key.has('\n'))
  claim if keys.size > 0 { result.parts('\n') == keys }

  keys.join("\n")
}

// Reads them back, without making a list of what may be 250,000 keys.
fn Entry.posting_keys(self) -> Parts {
  claim every key: Text { result.list().has(key) == @lists(key) }

  // A document with no words has no keys, though its empty text splits into one line.
  var lines = @keys.split('\n')
  while @length == 0 and lines.next() is not none {}
  lines
}

// One word's places in one document. It repeats the document's length in words, so that ranking
// needs no other table.
data Posting { length: Size, places: List<Place> }

// A document that has a phrase: its length in words, and how many times the phrase is there.
pub data Found { number: Number, length: Size, count: Size }

pub type Index {
  pub readonly version: Int = 0,        // how many commits there have been
  pub readonly total_length: Size = 0,  // how many words the documents have in all
  next_number: Number = 0,
  numbers: store.Table<Id, Number> = store.Table(),
  entries: store.Table<Number, Entry> = store.Table(),
  postings: store.Table<(Text, Number), Posting> = store.Table(),

  // The word rules that the documents were indexed by. While that's being done again, it only
  // holds for those whose numbers are below `stale_from`.
  word_rules: Text = "",
  stale_from: Number? = none,
}

pub Index is store.Tables

pub Index is saved_state.Stored {
  fn rules(before: Index, after: Index, edit tx: saved_state.Tx) {
    tx.guard_rule(
      "there are as many documents as ids",
      after.numbers.size() == after.entries.size(),
    )

    proved require if before.is_valid() { after.is_valid() }
    proved require if before.is_valid_so_far() { after.is_valid_so_far() }
  }
}

pub const database = saved_state.Database<Index>.new()

pub fn Index.new() -> Index { Index {} }
