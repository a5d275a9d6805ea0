// Brings the saved index up to this build's word rules.
import server/rules
import ./index { database, Index }

// How much text one step indexes. Each is saved by itself, so it needs little memory, and a start
// that's killed has only its last step to do again.
const step_bytes = 64 << 10

pub fn finish() {
  claim if succeeds { last Index.is_up_to_date returned true }

  if database.state().is_up_to_date() { return }

  // A new store has only to record the rules.
  count = database.state().document_count()
  if count > 0 {
    Log.line("indexing the documents again by new word rules, {count} in all")
  }

  while not database.state().is_up_to_date() {
    database.change(rules.no_caller(), (index, _) => index.reindex_some(step_bytes)) catch failure {
      Log.line("can't finish indexing, but no document is lost, and the next start will carry on")
      fail failure
    }
  }

  if count == 0 { return }
  Log.line("the index is up to date")

  // The journal has each rewritten document twice, which would slow every later start.
  database.erase_removed_data() catch failure { Log.line("can't compact the data yet: {failure}") }
}
