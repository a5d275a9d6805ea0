// Finds documents by their ids and their words.
part of index

pub fn Index.document_count(self) -> Size { @entries.size() }

// The document that has a number, and the one that has an id.
pub spec fn Index.at(self, number: Number) -> Document? { @entries.row(number)?.document }

pub spec fn Index.named(self, id: Id) -> Document? {
  if @numbers.row(id) is some(number) { @at(number) } else { none }
}

pub fn Index.find(self, id: Id) -> Document? {
  claim result == @named(id)

  @document(try @numbers.get(id))
}

// `number` has to come from this version of the index.
pub fn Index.document(self, number: Number) -> Document {
  claim @at(number) == result

  @entries.read(number, entry => entry.document) else panic("a number belongs to a document")
}

// Returns how many documents have a word.
pub fn Index.frequency(self, key: Str) -> Int {
  claim if @is_valid() { result == @documents_with(key) }

  proof @lists_are_counted(key)
  @postings.count_under(key)
}

pub spec fn Index.has_phrase(self, number: Number, phrase: [Text]) -> Bool {
  @at(number) is some(document) and document.has_phrase(phrase)
}

// Returns the documents that have a phrase. It only visits those that have its rarest word.
pub fn Index.search(self, phrase: Phrase) -> List<Found> {
  // **Phrases.** It finds just the documents that have the phrase in one field's text, once each.
  claim if @is_valid() {
    every number: Number {
      result.any(it => it.number == number) == @has_phrase(number, phrase)
    }
  }

  claim every j in 0..result.size {
    every i in 0..j { result[i].number != result[j].number }
  }

  claim if @is_valid() {
    every it in result {
      @at(it.number) is some(document) and it.length == document.length()
    }
  }

  rarest = phrase.min_by(key => @frequency(key)) else panic("a phrase has a word")
  var found = List<Found>()
  for row in @postings.all().under(rarest) {
    invariant every it in found { not _rest.rows_left().has((rarest, it.number)) }
    invariant if @is_valid() {
      every number: Number {
        found.any(it => it.number == number)
          == (@has_phrase(number, phrase) and not _rest.rows_left().has((rarest, number)))
      }
    }

    number = row.key().1
    posting = row.value()
    prove row.key().0 == rarest
    prove @postings.row((rarest, number)) == posting
    count = if phrase.size == 1 { posting.places.size } else { @count_in(number, phrase) }
    prove if @is_valid() { (count > 0) == @has_phrase(number, phrase) }
    if count > 0 { found.push(Found { number, length: posting.length, count }) }
  }

  found
}

// It reads one word's places at a time, since each word of a phrase may have megabytes of them.
fn Index.count_in(self, number: Number, phrase: Phrase) -> Size {
  claim if @is_valid() { (result > 0) == @has_phrase(number, phrase) }

  var starts = @postings.get((phrase[0], number))?.places else return 0
  spec var words: List<List<Place>> = [starts]
  for offset in 1..phrase.size {
    invariant words.size == offset

    // `words` has the places of each of the phrase's words so far.
    invariant every i in 0..offset {
      @postings.row((phrase[i], number)) is some(it) and it.places == words[i]
    }

    invariant every start in starts { words[0].has(start) and places.is_run(words, start) }
    invariant if @is_valid() {
      every start in words[0] {
        if places.is_run(words, start) { starts.has(start) }
      }
    }

    posting = @postings.get((phrase[offset], number)) else return 0
    starts = places.followed_by(starts, offset, posting.places)
    spec words = words + [posting.places]
  }

  proof {
    if @is_valid() and @at(number) is some(document) { document.runs_are_phrases(phrase, words) }
  }

  prove if starts.size > 0 { words[0].has(starts[0]) and places.is_run(words, starts[0]) }
  starts.size
}
