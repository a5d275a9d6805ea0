// What one connection has open, and the commands that use it.
import error
import json { Json }
import server/config
import server/rules
import ./batch { Batch, Edit }
import ./index { database }
import ./protocol { Request }
import ./refusal { Refusal }

// A transaction is spoiled once a request has been refused during it. A client may send a whole
// transaction without reading the replies, and its COMMIT mustn't save just the part that was good.
type Transaction = not_begun | open(Batch) | spoiled

pub type Session { transaction: Transaction = :not_begun }

pub fn Session.new() -> Session { Session {} }

// Carries out one line, and returns the reply.
pub fn Session.respond(edit self, line: [u8]) -> Text fails Refusal {
  @run(protocol.parse(line)) catch refusal {
    if @transaction is :open(_) { @transaction = :spoiled }
    fail refusal
  }
}

fn Session.run(edit self, take request: Request) -> Text fails Refusal {
  match take request {
    :begin => @begin()
    :put(document) => {
      if not config.has_memory_for_growth() { fail Refusal.full }
      @stage(:put(document))
    }
    :delete(id) => @stage(:delete(id))
    :commit => @commit()
    :abort => @abort()
  }
}

fn ok<T: Json>(body: T) -> Text { "OK {json.encode(body)}" }

// ## Writing

data Committed is Json { version: Int, documents: Size }

fn Session.begin(edit self) -> Text {
  if @transaction is not :not_begun { fail Refusal.in_transaction }
  @transaction = :open(Batch())
  "OK"
}

fn Session.stage(edit self, take next: Edit) -> Text {
  match edit @transaction {
    :not_begun => fail Refusal.no_transaction
    :spoiled => fail Refusal.spoiled
    :open(batch) => batch.add(next)
  }

  "OK"
}

// This ends the transaction, whether or not it's saved.
fn Session.commit(edit self) -> Text {
  match replace(edit @transaction, :not_begun) {
    :not_begun => fail Refusal.no_transaction
    :spoiled => fail Refusal.spoiled
    :open(batch) => ok(save(batch))
  }
}

fn Session.abort(edit self) -> Text {
  if @transaction is :not_begun { fail Refusal.no_transaction }
  @transaction = :not_begun
  "OK"
}

// Returns once the whole batch is on disk.
fn save(batch: Batch) -> Committed fails Refusal {
  database.change(rules.no_caller(), (index, _) => {
    index.apply(batch)
    Committed { version: index.version, documents: index.document_count() }
  }) catch failure {
    Log.line("can't save a commit: {failure}")
    fail refusal_for(failure)
  }
}

fn refusal_for(failure: error.Error) -> Refusal {
  if not failure.had_no_effect() { return :maybe_saved }
  match failure.status {
    413 => :too_large
    507 => :full
    else => :not_saved
  }
}
