// Stands in for an earlier build, which had other word rules and didn't record them. It has its own
// copy of the saved types, as they were then.
import server/rules
import server/saved_state
import server/store
import ./document { Document, Field, Id }
import ./places { Place }
import ./words

// Each differs from today's rules in another way. `backward` only moves the words.
pub type Rules = unchanged | by_spaces | only_ascii | no_words | backward

fn Rules.keys_of(self, text: Str) -> List<Text> {
  match self {
    :unchanged => words.keys_of(text)
    :by_spaces => text.words().map(word => "{word.first_bytes(100)}")
    :only_ascii => words.keys_of(text).filter(key => key.is_ascii())
    :no_words => []
    :backward => words.keys_of(text).reversed()
  }
}

data Entry { document: Document, length: Size, keys: Text }
data Posting { length: Size, places: List<Place> }

type Index {
  version: Int = 0,
  total_length: Size = 0,
  next_number: Size = 0,
  numbers: store.Table<Id, Size> = store.Table(),
  entries: store.Table<Size, Entry> = store.Table(),
  postings: store.Table<(Text, Size), Posting> = store.Table(),
}

Index is store.Tables

Index is saved_state.Stored {
  fn rules(_before: Index, _after: Index, edit _tx: saved_state.Tx) {}
}

const database = saved_state.Database<Index>.new()

// A body to put, or none to delete.
pub data Change { id: Id, body: Text? }

fn Index.apply(edit self, change: Change, word_rules: Rules) {
  if @numbers.get(change.id) is some(number) {
    entry = @entries.get(number) else panic("a number belongs to a document")
    for key in entry.keys.split('\n') { @postings.remove((key, number)) }
    @entries.remove(number)
    @numbers.remove(change.id)
    @total_length -= entry.length
  }

  text = change.body else return
  keys = word_rules.keys_of(text)
  by_key = places.by_key([keys])
  for key, found in by_key {
    @postings.insert((key, @next_number), Posting { length: keys.size, places: found })
  }

  document = Document { id: change.id, fields: [Field { name: "body", text }] }
  @entries.insert(@next_number, Entry {
    document,
    length: keys.size,
    keys: by_key.keys().join("\n"),
  })

  @numbers.insert(change.id, @next_number)
  @total_length += keys.size
  @next_number += 1
}

// Saves the changes as one commit, in the folder data.
pub fn commit(changes: [Change], word_rules: Rules) {
  with saved_state.Store = database.open_in("data") {
    database.upkeep().run(() => database.change(rules.no_caller(), (index, _) => {
      for change in changes { index.apply(change, word_rules) }
      index.version += 1
    }))
  }
}
