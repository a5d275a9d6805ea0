// The saved documents, and the index that finds them by their words.
import server/saved_state
import server/store
import ./batch { Batch, Edit }
import ./document { Analysis, Document, Id }
import ./pages { Cost, Pages }
import ./places { Place }
import ./query { Phrase }
import ./refusal { Refusal }
import ./words

// Documents are numbered in the order that they're put. One that's replaced gets a new number.
pub type Number = Size

// `keys` names the document's postings, so that removing it doesn't depend on splitting its text
// in the same way again, as a later version of Unicode might not. It has one on each line, which
// takes far less memory than a list.
data Entry { document: Document, length: Size, keys: Text }

// One word's places in one document. It repeats the document's length in words, so that ranking
// needs no other table.
data Posting { length: Size, places: List<Place> }

// A document that has a phrase: its length in words, and how many times the phrase is there.
pub data Found { number: Number, length: Size, count: Size }

pub type Index {
  pub readonly version: Int = 0,        // how many commits there have been
  pub readonly total_length: Size = 0,  // how many words the documents have in all
  next_number: Number = 0,
  numbers: store.Table<Id, Number> = store.Table(),
  entries: store.Table<Number, Entry> = store.Table(),
  postings: store.Table<(Text, Number), Posting> = store.Table(),

  // The word rules that the documents were indexed by. While that's being done again, it only
  // holds for those whose numbers are below `stale_from`.
  word_rules: Text = "",
  stale_from: Number? = none,
}

pub Index is store.Tables

pub Index is saved_state.Stored {
  fn rules(before: Index, after: Index, edit tx: saved_state.Tx) {
    tx.guard_rule(
      "there are as many documents as ids",
      after.numbers.size() == after.entries.size(),
    )

    proved require if before.is_valid() { after.is_valid() }
    proved require if before.is_valid_so_far() { after.is_valid_so_far() }
  }
}

pub const database = saved_state.Database<Index>.new()

pub fn Index.new() -> Index { Index {} }

// ## What every commit keeps true

// **The index.** The ids, the postings and the total length all agree with the documents' text.
pub spec fn Index.is_valid(self) -> Bool {
  @is_consistent() and every number: Number { @agrees_with_text(number) }
}

// The same, for just the documents that the index says were indexed by this build's rules.
spec fn Index.is_valid_so_far(self) -> Bool {
  @is_consistent() and every number: Number {
    if number < @first_stale() { @agrees_with_text(number) }
  }
}

pub proof fn new_index_is_valid() { claim Index {}.is_valid() and Index {}.is_valid_so_far() }

// The tables agree with one another. This doesn't depend on the word rules, so it's all that's
// supposed of another build's data.
spec fn Index.is_consistent(self) -> Bool {
  @are_ids_valid()
    and @are_postings_listed()
    and @total_length == @entries.sum(entry => entry.length)
}

// Each id leads to a document with that id, and each document is the one that its id leads to.
spec fn Index.are_ids_valid(self) -> Bool {
  (every id: Id {
    if @numbers.row(id) is some(number) {
      @entries.row(number) is some(entry) and entry.document.id == id
    }
  })
    and every number: Number {
      if @entries.row(number) is some(entry) {
        number < @next_number and @numbers.row(entry.document.id) == number
      }
    }
}

// The postings are just those that the entries name.
spec fn Index.are_postings_listed(self) -> Bool {
  (every key: Text {
    every number: Number {
      (@postings.row((key, number)) is not none)
        == (@entries.row(number) is some(entry) and entry.lists(key))
    }
  }) and every key: Text { @postings.count_in(:under(key)) == @documents_listing(key) }
}

spec fn Index.documents_listing(self, key: Text) -> Int {
  @entries.sum(entry => if entry.lists(key) { 1 } else { 0 })
}

spec fn Entry.lists(self, key: Text) -> Bool { @length > 0 and @keys.parts('\n').has(key) }

// A document has its right length, and a posting for each of its words, and no others.
spec fn Index.agrees_with_text(self, number: Number) -> Bool {
  (if @entries.row(number) is some(entry) { entry.length == entry.document.length() })
    and every key: Text {
      is_posting_valid(@postings.row((key, number)), key, @entries.row(number))
    }
}

spec fn is_posting_valid(row: Posting?, key: Text, owner: Entry?) -> Bool {
  match (row, owner) {
    (some(posting), some(entry)) =>
      posting.length == entry.length and entry.document.has_word_just_at(key, posting.places)
    (some(_), none) => false
    (none, some(entry)) => not entry.document.has_word(key)
    (none, none) => true
  }
}

pub spec fn Index.documents_with(self, key: Text) -> Int {
  @entries.sum(entry => if entry.document.has_word(key) { 1 } else { 0 })
}

// So counting the postings under a key counts the documents that have the word.
proof fn Index.lists_are_counted(self, key: Text) {
  claim if @is_valid() { @documents_listing(key) == @documents_with(key) }

  rows = @entries.contents().entry_list()
  prove @documents_listing(key) == rows.sum(row => if row.value.lists(key) { 1 } else { 0 }) by {
    unfold @entries.sum(entry => if entry.lists(key) { 1 } else { 0 }) 3
  }

  prove @documents_with(key)
      == rows.sum(row => if row.value.document.has_word(key) { 1 } else { 0 }) by {
    unfold @entries.sum(entry => if entry.document.has_word(key) { 1 } else { 0 }) 3
  }

  if @is_valid() {
    prove every row in rows { row.value.lists(key) == row.value.document.has_word(key) } by {
      prove @entries.contents().get(row.key) == row.value
      prove @entries.row(row.key) == row.value
    }

    sum_same(
      rows,
      row => if row.value.lists(key) { 1 } else { 0 },
      row => if row.value.document.has_word(key) { 1 } else { 0 },
    )
  }
}

// Whether the tables are still consistent, and no document has stopped agreeing with its text.
spec fn Index.is_as_valid_as(self, earlier: Index) -> Bool {
  @is_consistent() and every number: Number {
    if earlier.agrees_with_text(number) { @agrees_with_text(number) }
  }
}

// ## Reading

pub fn Index.document_count(self) -> Size { @entries.size() }

// The document that has a number, and the one that has an id.
pub spec fn Index.at(self, number: Number) -> Document? { @entries.row(number)?.document }

pub spec fn Index.named(self, id: Id) -> Document? {
  if @numbers.row(id) is some(number) { @at(number) } else { none }
}

pub fn Index.find(self, id: Id) -> Document? {
  claim result == @named(id)

  @document(try @numbers.get(id))
}

// `number` has to come from this version of the index.
pub fn Index.document(self, number: Number) -> Document {
  claim @at(number) == result

  @entries.read(number, entry => entry.document) else panic("a number belongs to a document")
}

// Returns how many documents have a word.
pub fn Index.frequency(self, key: Str) -> Int {
  claim if @is_valid() { result == @documents_with(key) }

  proof @lists_are_counted(key)
  @postings.count_under(key)
}

pub spec fn Index.has_phrase(self, number: Number, phrase: [Text]) -> Bool {
  @at(number) is some(document) and document.has_phrase(phrase)
}

// Returns the documents that have a phrase. It only visits those that have its rarest word.
pub fn Index.search(self, phrase: Phrase) -> List<Found> {
  // **Phrases.** It finds just the documents that have the phrase in one field's text, once each.
  claim if @is_valid() {
    every number: Number {
      result.any(it => it.number == number) == @has_phrase(number, phrase)
    }
  }

  claim every j in 0..result.size {
    every i in 0..j { result[i].number != result[j].number }
  }

  claim if @is_valid() {
    every it in result {
      @at(it.number) is some(document) and it.length == document.length()
    }
  }

  rarest = phrase.min_by(key => @frequency(key)) else panic("a phrase has a word")
  var found = List<Found>()
  for row in @postings.all().under(rarest) {
    invariant every it in found { not _rest.rows_left().has((rarest, it.number)) }
    invariant if @is_valid() {
      every number: Number {
        found.any(it => it.number == number)
          == (@has_phrase(number, phrase) and not _rest.rows_left().has((rarest, number)))
      }
    }

    number = row.key().1
    posting = row.value()
    prove row.key().0 == rarest
    prove @postings.row((rarest, number)) == posting
    count = if phrase.size == 1 { posting.places.size } else { @count_in(number, phrase) }
    prove if @is_valid() { (count > 0) == @has_phrase(number, phrase) }
    if count > 0 { found.push(Found { number, length: posting.length, count }) }
  }

  found
}

// It reads one word's places at a time, since each word of a phrase may have megabytes of them.
fn Index.count_in(self, number: Number, phrase: Phrase) -> Size {
  claim if @is_valid() { (result > 0) == @has_phrase(number, phrase) }

  var starts = @postings.get((phrase[0], number))?.places else return 0
  spec var words: List<List<Place>> = [starts]
  for offset in 1..phrase.size {
    invariant words.size == offset

    // `words` has the places of each of the phrase's words so far.
    invariant every i in 0..offset {
      @postings.row((phrase[i], number)) is some(it) and it.places == words[i]
    }

    invariant every start in starts { words[0].has(start) and places.is_run(words, start) }
    invariant if @is_valid() {
      every start in words[0] {
        if places.is_run(words, start) { starts.has(start) }
      }
    }

    posting = @postings.get((phrase[offset], number)) else return 0
    starts = places.followed_by(starts, offset, posting.places)
    spec words = words + [posting.places]
  }

  proof {
    if @is_valid() and @at(number) is some(document) { document.runs_are_phrases(phrase, words) }
  }

  prove if starts.size > 0 { words[0].has(starts[0]) and places.is_run(words, starts[0]) }
  starts.size
}

// ## Writing

// What an id has after some edits: whatever the last one to name it left, or else what it had.
spec fn after_edits(had: Document?, id: Id, edits: [Edit]) -> Document? {
  last = edits.last() else return had
  match last {
    :put(analysis) if analysis.document.id == id => analysis.document
    :delete(deleted) if deleted == id => none
    else => after_edits(had, id, edits[..edits.size - 1])
  }
}

// Makes a batch's edits in order, as the next version. If this fails, discard the Index.
pub fn Index.apply(edit self, edits: Batch) {
  claim if (old self).is_consistent() { @is_as_valid_as(old self) }

  // **Transactions.** Every edit is made, and no other document changes.
  claim if succeeds and (old self).is_valid() {
    every id: Id {
      @named(id) == after_edits((old self).named(id), id, edits.edits)
    }
  }

  var removed_words = 0
  for done, next in edits.edits {
    invariant if (old self).is_consistent() {
      @is_as_valid_as(old self) and every id: Id {
        @named(id) == after_edits((old self).named(id), id, edits.edits[..done])
      }
    }

    // Removing a word takes as long as adding one, and other commits wait meanwhile. New word
    // rules can take one document over the limit, and it still has to be possible to remove that.
    removed_words += min(@remove(next.id()), batch.max_words)
    if removed_words > batch.max_words { fail Refusal.too_large }
    if next is :put(analysis) {
      @next_number += 1
      @insert(@next_number - 1, analysis)
    }
  }

  @version += 1
}

fn Index.insert(edit self, number: Number, analysis: Analysis) {
  require number < @next_number
  claim if (old self).is_consistent() { @is_as_valid_as(old self) and @agrees_with_text(number) }
  claim @numbers.differs_only_at(old @numbers, analysis.document.id)
    and @entries.differs_only_at(old @entries, number)
    and @numbers.row(analysis.document.id) == number
    and @at(number) == analysis.document

  Analysis { document, length, places_by_key } = analysis
  @total_length += length
  @numbers.insert(document.id, number)
  @entries.insert(number, Entry { document, length, keys: on_lines(places_by_key.keys()) })
  for key, found in places_by_key {
    invariant every other: Text {
      every owner: Number {
        if owner == number and not _rest.has(other) and places_by_key.get(other) is some(listed) {
          @postings.row((other, owner)) is some(posting)
            and posting.length == length
            and posting.places == listed
        } else {
          @postings.row((other, owner)) == (old @postings).row((other, owner))
        }
      }
    }

    invariant every other: Text {
      @postings.count_in(:under(other))
        == (old @postings).count_in(:under(other))
          + if places_by_key.has(other) and not _rest.has(other) { 1 } else { 0 }
    }

    @postings.insert((key, number), Posting { length, places: found })
  }
}

// A key that had a line break would be read back as two, and its posting would never be removed.
fn on_lines(keys: [Text]) -> Text {
  require keys.all(key => not key.has('\n'))
  claim if keys.size > 0 { result.parts('\n') == keys }

  keys.join("\n")
}

// Returns how many words the document had, which is 0 if there wasn't one.
fn Index.remove(edit self, id: Id) -> Size {
  claim if (old self).is_consistent() { @is_as_valid_as(old self) }
  claim @numbers.differs_only_at(old @numbers, id) and @numbers.row(id) is none
  claim every number: Number {
    @at(number) == if (old @numbers).row(id) == number { none } else { (old self).at(number) }
  }

  number = @numbers.get(id) else return 0
  entry = @entries.get(number) else panic("a number belongs to a document")
  keys = entry.keys.split('\n').list()
  for done, key in keys {
    invariant every other: Text {
      every owner: Number {
        @postings.row((other, owner))
          == if owner == number and keys[..done].has(other) {
            none
          } else {
            (old @postings).row((other, owner))
          }
      }
    }

    invariant every other: Text {
      @postings.count_in(:under(other))
        == (old @postings).count_in(:under(other))
          - if keys[..done].has(other) and (old @postings).row((other, number)) is not none {
            1
          } else {
            0
          }
    }

    @postings.remove((key, number))
  }

  // It had a posting for each key that it lists, and for no other.
  prove if (old self).is_consistent() {
    every key: Text {
      (keys.has(key) and (old @postings).row((key, number)) is not none) == entry.lists(key)
    }
  }

  @entries.remove(number)
  @numbers.remove(id)
  @total_length -= entry.length
  entry.length
}

// ## What a commit costs

// A document has a row for its id, one for its entry, and one for each different word. A batch that
// removes too many words is refused here, so that it's never taken for one that lacks memory.
pub fn Index.cost_of(self, edits: Batch) -> Cost fails Refusal {
  var cost = Cost(), removed_words = 0
  for next in edits.edits {
    :put(analysis) = next else continue
    var key_bytes = 0
    for key, _ in analysis.places_by_key { key_bytes += key.size + 1 }
    bytes = bytes_in_rows(analysis.document, analysis.length, key_bytes)
    cost.add(2 + analysis.places_by_key.size, bytes)
  }

  for number in @numbers_removed_by(edits) {
    _ = @entries.read(number, entry => {
      bytes = bytes_in_rows(entry.document, entry.length, entry.keys.size)
      cost.remove(2 + entry.key_count(), bytes, key_bytes: entry.document.id.size + entry.keys.size)
      removed_words += min(entry.length, batch.max_words)
    })

    if removed_words > batch.max_words { fail Refusal.too_large }
  }

  cost
}

fn Index.numbers_removed_by(self, edits: Batch) -> Set<Number> {
  Set.of(edits.edits.filter_map(it => @numbers.get(it.id())))
}

// The id and the keys are each held twice, and a field and a place take more than their text.
fn bytes_in_rows(document: Document, length: Size, key_bytes: Size) -> Size {
  document.bytes() + document.id.size + 2 * key_bytes + 24 * document.fields.size + 16 * length
}

pub fn Index.posting_count(self) -> Size { @postings.size() }

// Returns none if no document has the id.
pub fn Index.posting_count_of(self, id: Id) -> Size? {
  number = try @numbers.get(id)
  @entries.read(number, entry => entry.key_count()) else panic("a number belongs to a document")
}

fn Entry.key_count(self) -> Size {
  if @length > 0 { @keys.split('\n').count() } else { 0 }
}

// About how many bytes of this index's pages a batch would copy.
pub fn Index.bytes_to_copy(self, edits: Batch) -> Size {
  var copied = Pages()
  for next in edits.edits {
    change_row(edit copied, :numbers, @numbers, next.id(), (id, _) => id.size)
    :put(analysis) = next else continue
    for key, _ in analysis.places_by_key {
      change_row(edit copied, :postings, @postings, (key, @next_number), posting_bytes)
    }
  }

  for number in @numbers_removed_by(edits) {
    change_row(edit copied, :entries, @entries, number, entry_bytes)
    keys = @entries.read(number, entry => entry.keys) else panic("a number belongs to a document")
    for key in keys.split('\n') {
      change_row(edit copied, :postings, @postings, (key, number), posting_bytes)
    }
  }

  copied.bytes
}

fn entry_bytes(_number: Number, entry: Entry) -> Size {
  entry.document.bytes() + 2 * entry.document.fields.size + entry.keys.size
}

fn posting_bytes(key: (Text, Number), posting: Posting) -> Size {
  key.0.size + 3 * posting.places.size
}

// It reads the rows that share the page, since they may be far larger than the one that changes.
fn change_row<K: store.SavedKey, V: Copy + Owned>(
  edit copied: Pages,
  table: pages.Table,
  rows: store.Table<K, V>,
  key: K,
  bytes_of: fn(K, V) -> Size,
) {
  copied.change_row(table, rows.all().before(key).count(), (before, after) => {
    var bytes = 0
    for row in rows.all().before(key).reversed().limit(before) {
      bytes += pages.bytes_in_page(row.read(value => bytes_of(row.key(), value)))
    }

    for row in rows.all().from(key).limit(after) {
      bytes += pages.bytes_in_page(row.read(value => bytes_of(row.key(), value)))
    }

    bytes
  })
}

// ## Indexing again

pub fn Index.is_up_to_date(self) -> Bool { @word_rules == words.rules and @stale_from is none }

fn Index.first_stale(self) -> Number {
  if @word_rules == words.rules { @stale_from else @next_number } else { 0 }
}

spec fn Index.has_same_documents_as(self, earlier: Index) -> Bool {
  (every number: Number { @at(number) == earlier.at(number) })
    and every id: Id { @numbers.row(id) == earlier.numbers.row(id) }
}

// Indexes the next documents by this build's word rules, until it has read `max_bytes` of them.
// Each keeps its number, and so its place in ties. Work that other rules left half done starts
// over.
pub fn Index.reindex_some(edit self, max_bytes: Size) {
  // **Upgrades.** No document is lost, changed or moved, and the version stays as it was.
  claim if (old self).is_consistent() { @has_same_documents_as(old self) }
  claim @version == old @version and @next_number == old @next_number

  // However often it was interrupted, an index that says it's up to date agrees with the text.
  claim if (old self).is_consistent() { @is_as_valid_as(old self) }
  claim if (old self).is_valid_so_far() {
    @is_valid_so_far() and if @is_up_to_date() { @is_valid() }
  }

  first = @first_stale()
  var number = first, bytes = 0
  while number < @next_number and bytes < max_bytes {
    invariant if (old self).is_consistent() {
      @has_same_documents_as(old self) and @is_as_valid_as(old self) and every done: Number {
        if first <= done < number { @agrees_with_text(done) }
      }
    }

    bytes += @reindex(number)
    number += 1
  }

  @word_rules = words.rules
  @stale_from = if number < @next_number { number } else { none }
}

// Returns how many bytes the document has, which is 0 if none has that number any longer.
fn Index.reindex(edit self, number: Number) -> Int {
  claim if (old self).is_consistent() {
    @has_same_documents_as(old self) and @is_as_valid_as(old self) and @agrees_with_text(number)
  }

  entry = @entries.get(number) else return 0
  analysis = entry.document.analyze()
  if not @is_indexed_as(number, entry, analysis) {
    _ = @remove(entry.document.id)
    @insert(number, analysis)
  }

  entry.document.bytes()
}

// A change of rules leaves most documents alone, and comparing is far cheaper than rewriting.
fn Index.is_indexed_as(self, number: Number, entry: Entry, analysis: Analysis) -> Bool {
  claim if result
      and @is_consistent()
      and @entries.row(number) == entry
      and entry.document == analysis.document {
    @agrees_with_text(number)
  }

  Analysis { length, places_by_key, .. } = analysis
  if entry.length != length or entry.keys != on_lines(places_by_key.keys()) { return false }
  for key, found in places_by_key {
    posting = @postings.get((key, number)) else return false
    if posting.length != length or posting.places != found { return false }
  }

  true
}
