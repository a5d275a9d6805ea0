// The saved documents, and the index that finds them by their words.
import server/saved_state
import server/store
import ./batch { Batch }
import ./document { Analysis, Document, Id }
import ./places { Place }
import ./query { Phrase }
import ./refusal { Refusal }

// Documents are numbered in the order that they're put. One that's replaced gets a new number.
pub type Number = Size

// `keys` names the document's postings, so that removing it doesn't depend on splitting its text
// in the same way again, as a later version of Unicode might not. It has one on each line, which
// takes far less memory than a list.
data Entry { document: Document, length: Size, keys: Text }

// One word's places in one document. It repeats the document's length in words, so that ranking
// needs no other table.
data Posting { length: Size, places: List<Place> }

// A document that has a phrase: its length in words, and how many times the phrase is there.
pub data Found { number: Number, length: Size, count: Size }

pub type Index {
  pub readonly version: Int = 0,        // how many commits there have been
  pub readonly total_length: Size = 0,  // how many words the documents have in all
  next_number: Number = 0,
  numbers: store.Table<Id, Number> = store.Table(),
  entries: store.Table<Number, Entry> = store.Table(),
  postings: store.Table<(Text, Number), Posting> = store.Table(),
}

pub Index is store.Tables

pub Index is saved_state.Stored {
  fn rules(_before: Index, after: Index, edit tx: saved_state.Tx) {
    tx.guard_rule(
      "there are as many documents as ids",
      after.numbers.size() == after.entries.size(),
    )
  }
}

pub const database = saved_state.Database<Index>.new()

pub fn Index.new() -> Index { Index {} }

// ## Reading

pub fn Index.document_count(self) -> Size { @entries.size() }

pub fn Index.find(self, id: Id) -> Document? { @document(try @numbers.get(id)) }

// `number` has to come from this version of the index.
pub fn Index.document(self, number: Number) -> Document {
  @entries.read(number, entry => entry.document) else panic("a number belongs to a document")
}

// Returns how many documents have a word.
pub fn Index.frequency(self, key: Str) -> Int { @postings.count_under(key) }

// Returns the documents that have a phrase. It only visits those that have its rarest word.
pub fn Index.search(self, phrase: Phrase) -> List<Found> {
  rarest = phrase.min_by(key => @frequency(key)) else panic("a phrase has a word")
  var found = List<Found>()
  for row in @postings.all().under(rarest) {
    number = row.key().1
    posting = row.value()
    count = if phrase.size == 1 { posting.places.size } else { @count_in(number, phrase) }
    if count > 0 { found.push(Found { number, length: posting.length, count }) }
  }

  found
}

fn Index.count_in(self, number: Number, phrase: Phrase) -> Size {
  var words = List<List<Place>>()
  for key in phrase {
    posting = @postings.get((key, number)) else return 0
    words.push(posting.places)
  }

  places.phrase_starts(words).size
}

// ## Writing

// Makes a batch's edits in order, as the next version. If this fails, discard the Index.
pub fn Index.apply(edit self, edits: Batch) {
  var removed_words = 0
  for next in edits.edits {
    // Removing a word takes as long as adding one, and other commits wait meanwhile.
    removed_words += @remove(next.id())
    if removed_words > batch.max_words { fail Refusal.too_large }
    if next is :put(analysis) { @insert(analysis) }
  }

  @version += 1
}

fn Index.insert(edit self, analysis: Analysis) {
  Analysis { document, length, places_by_key } = analysis
  number = @next_number
  @next_number += 1
  @total_length += length
  @numbers.insert(document.id, number)
  @entries.insert(number, Entry { document, length, keys: places_by_key.keys().join("\n") })
  for key, found in places_by_key {
    @postings.insert((key, number), Posting { length, places: found })
  }
}

// Returns how many words the document had, which is 0 if there wasn't one.
fn Index.remove(edit self, id: Id) -> Size {
  number = @numbers.get(id) else return 0
  entry = @entries.get(number) else panic("a number belongs to a document")
  for key in entry.keys.lines() { @postings.remove((key, number)) }
  @entries.remove(number)
  @numbers.remove(id)
  @total_length -= entry.length
  entry.length
}
