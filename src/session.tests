// Work takes no time on a simulated clock, so these tests interrupt a request by giving it none.
// test/interrupted.py reaches the real limit.
import runtime
import system { FakeDisk }
import ./open_views { OpenViews, ViewCounts }
import ./room { Credit, WriterCredit }
import ./tokens { TokenTable }

with Fs, Disk, FileInfo, FileControl = FakeDisk.new(),
  Tokens = TokenTable(),
  OpenViews = ViewCounts(),
  WriterCredit = Credit(),
  saved_state.Store = database.open_in("data", saved_state.Options {})

// Returns the reply to the last line.
fn Session.ask(edit self, lines: [Str]) -> Text {
  var reply = ""
  for line in lines {
    reply = @respond(line) catch refusal { refusal.reply() }
  }

  reply
}

const fox = `PUT fox {"body":"red fox"}`
const cub = `PUT cub {"body":"fox cub"}`

// Returns a session that has searched a view of one fox. Another session has since replaced it.
fn stale_reader() -> Session {
  var reader = Session(), writer = Session()
  expect reader.ask(["BEGIN", fox, "COMMIT", "OPEN", "SEARCH fox"]) == `OK {"total":1}`
  expect writer.ask(["BEGIN", "DELETE fox", cub, "COMMIT"]) == `OK {"version":2,"documents":1}`
  reader
}

// ## With no time

fn Session.ask_with_no_time(edit self, line: Str) -> Text {
  tasks.limit_waits(0s, () => @ask([line]))
}

fn Session.page_with_fox(edit self) -> Text {
  page = @ask(["PAGE 0 10"])
  expect page.contains(`"id":"fox"`)
  page
}

test "an interrupted SEARCH ends the last search, and keeps the view" {
  var reader = stale_reader()
  before = reader.page_with_fox()
  expect reader.ask_with_no_time("SEARCH red") == Refusal.interrupted.reply()
  expect reader.ask(["PAGE 0 10"]) == Refusal.no_search.reply()
  expect reader.ask(["GET fox"]) == `OK {"body":"red fox"}`
  expect reader.ask(["SEARCH fox", "PAGE 0 10"]) == before
}

test "an interrupted PAGE can be asked for again" {
  var reader = stale_reader()
  before = reader.page_with_fox()
  expect reader.ask_with_no_time("PAGE 0 10") == Refusal.interrupted.reply()
  expect reader.ask(["PAGE 0 10"]) == before
}

test "any interrupted request spoils a transaction, but not the next one" {
  var session = stale_reader()
  expect session.ask(["BEGIN", "DELETE cub"]) == "OK"
  expect session.ask_with_no_time(each(fox, "SEARCH fox", "PAGE 0 10"))
    == Refusal.interrupted.reply()
  expect session.ask([fox]) == Refusal.spoiled.reply()
  expect session.ask(["COMMIT"]) == Refusal.spoiled.reply()
  expect session.ask(["OPEN"]) == `OK {"version":2,"documents":1}`
  expect session.ask(["BEGIN", fox, "COMMIT"]) == `OK {"version":3,"documents":2}`
}

test "a COMMIT that has no time saves nothing, and ends its transaction" {
  var session = Session()
  expect session.ask(["BEGIN", fox]) == "OK"
  expect session.ask_with_no_time("COMMIT") == Refusal.not_saved.reply()
  expect session.ask(["COMMIT"]) == Refusal.no_transaction.reply()
  expect session.ask(["BEGIN", cub, "COMMIT"]) == `OK {"version":1,"documents":1}`
}

// ## With little memory

fn Session.new_token(edit self) -> Token {
  json.decode<Issued>(@ask(["KEEP 60"]).trim_prefix("OK ")).token
}

fn Session.delete_cub(edit self) -> Text { @ask(["BEGIN", "DELETE cub", "COMMIT"]) }

test "when memory is short, a transaction may still delete 100 documents" {
  var session = Session()
  expect session.ask(["BEGIN", cub, "COMMIT", "OPEN"]) == `OK {"version":1,"documents":1}`
  runtime.simulate_memory_shortage(true)
  expect session.ask(["BEGIN"]) == "OK"
  for _ in 0..100 { expect session.ask(["DELETE cub"]) == "OK" }

  if each(false, true) {
    expect session.ask(["DELETE cub"]) == Refusal.full.reply()
    expect session.ask(["COMMIT"]) == Refusal.spoiled.reply()
  } else {
    expect session.ask(["COMMIT"]) == `OK {"version":2,"documents":0}`
  }

  expect session.ask(["GET cub"]) == `OK {"body":"fox cub"}`
}

test "when memory is short, deleting is refused until no connection has an old view" {
  var reader = stale_reader(), writer = Session()
  runtime.simulate_memory_shortage(true)
  expect writer.delete_cub() == Refusal.full.reply()
  expect reader.ask(["GET fox"]) == `OK {"body":"red fox"}`

  if each(false, true) {
    _ = take reader
  } else {
    _ = reader.ask([each("CLOSE", "OPEN", "RESUME nonsense")])
  }

  expect writer.delete_cub() == `OK {"version":3,"documents":0}`
}

test "when memory is short, deleting is refused until an old token and its readers have ended" {
  var reader = stale_reader(), other = Session(), writer = Session()
  token = reader.new_token()
  runtime.simulate_memory_shortage(true)
  expect reader.ask(["CLOSE"]) == "OK"
  expect writer.delete_cub() == Refusal.full.reply()
  expect other.ask(["RESUME {token}", "RELEASE {token}"]) == "OK"
  expect writer.delete_cub() == Refusal.full.reply()
  expect other.ask(["CLOSE"]) == "OK"
  expect writer.delete_cub() == `OK {"version":3,"documents":0}`
}

// Both commits remove too many words. But `fox` is the transaction's own, and its words aren't
// counted until there's room to apply it.
test "when memory is short, a commit is too large only by the saved words that it removes" {
  var writer = Session()
  long = "PUT long \{\"body\":\"{"a ".repeat(250_000)}\"}"
  expect writer.ask(["BEGIN", long, "COMMIT", "OPEN", "BEGIN", cub, "COMMIT"])
    == `OK {"version":2,"documents":2}`

  (id, refusal) = each(("cub", Refusal.too_large), ("fox", Refusal.full))
  expect writer.ask(["BEGIN", fox, "DELETE long", "DELETE {id}"]) == "OK"
  runtime.simulate_memory_shortage(true)
  expect writer.ask(["COMMIT"]) == refusal.reply()
}

test "when memory is short, KEEP is refused, and RESUME, KEPT and RELEASE go on" {
  var reader = stale_reader(), other = Session()
  token = reader.new_token()
  runtime.simulate_memory_shortage(true)
  expect other.ask(["KEEP 60"]) == Refusal.no_view.reply()
  expect reader.ask(["KEEP 60"]) == Refusal.full.reply()
  expect other.ask(["RESUME {token}"]) == `OK {"version":1,"documents":1,"total":1}`
  expect other.ask(["PAGE 0 10"]) == reader.ask(["PAGE 0 10"])
  expect other.ask(["KEPT"]).contains(token)
  expect other.ask(["RELEASE {token}"]) == "OK"
  expect other.ask(["RESUME {token}"]) == Refusal.gone.reply()
}
