// The server starts on data that was indexed by older word rules.
import server/scenarios { becomes_true, checkpoint, power_loss, set_disk_fault, start_command }
import ../main { start_on, with_old_data }
import ../old_build { Change }
import ./client { commit, highlighted, put, send }

with scenarios

fn requests_for(changes: [Change]) -> List<Text> {
  changes.map(it => if it.body is some(body) { put(it.id, body) } else { "DELETE {it.id}" })
}

type Name = a | b | c

table Spelling | text: Str {
  plain        | "hyphen"
  hyphenated   | "hy\u{ad}phen"
  formula      | "CO₂"
  radical      | "\u{2fa6}魚"
  dotted       | "İstanbul"
}

data DrawnChange { name: Name, body: List<Spelling>? }

fn DrawnChange.change(self) -> Change {
  Change { id: @name.name, body: @body.map(body => body.map(it => it.text).join(" ")) }
}

// Returns the replies to OPEN, to a GET of each id, and to some searches and their pages.
fn answers(connection: Str) -> List<Text> {
  queries = ["hyphen co2 金 魚 istanbul", "phen co", `"hyphen co2" "co2 hyphen" 金魚`]
  requests = ["OPEN", "GET a", "GET b", "GET c"]
    + queries.flat_map(query => ["SEARCH {query}", "PAGE 0 2", "PAGE 2 2"])
  requests.map(request => send(connection, request))
}

test "old data answers as if the same commits had been made to this build" (
  earlier: List<DrawnChange>,
  later: List<DrawnChange>,
) {
  changes = earlier.map(it => it.change())
  with_old_data(changes, each(old_build.Rules.all), () => {
    replies = ["data", "new"].map(folder => {
      start_on(folder)
      if folder == "new" { _ = commit(folder, requests_for(changes)) }
      before = answers(folder)
      reply = commit(folder, requests_for(later.map(it => it.change())))
      before + [reply] + answers(folder)
    })

    expect replies[0] == replies[1]
  })
}

// The padding makes the upgrade take three steps.
fn padded_changes() -> List<Change> {
  padding = ".".repeat(64 << 10)
  [
    Change { id: "c", body: "hy\u{ad}phen{padding}" },
    Change { id: "b", body: "hyphen{padding}" },
    Change { id: "a", body: "hy\u{ad}phen" },
  ]
}

fn check_upgraded() {
  expect send("reader", "OPEN") == `OK {"version":1,"documents":3}`
  expect highlighted("reader", "hyphen") == ["c 0-7", "b 0-6", "a 0-7"]
  for change in padded_changes() {
    expect send("reader", "GET {change.id}") == "OK \{\"body\":\"{change.body else ""}\"}"
  }

  since = checkpoint()
  power_loss()
  start_on("data")
  expect not since.was_logged("indexing")
}

test "whatever interrupts an upgrade, it's finished by the next start, and no document changes" {
  with_old_data(padded_changes(), :by_spaces, () => {
    since = checkpoint()
    simulate(() => start_on("data"))

    // A simulation may start the server late, after start has returned.
    expect becomes_true(1m, () => since.output().contains("listening"))
    check_upgraded()
  })
}

test "an upgrade that fills the disk says so and fails, and is finished once there's room" {
  with_old_data(padded_changes(), :by_spaces, () => {
    since = checkpoint()
    set_disk_fault(:slow(1s))
    server = start_command("--listen 127.0.0.1:8090")
    expect becomes_true(1m, () => server.stderr().contains("indexing the documents again"))
    set_disk_fault(:full)
    expect server.wait_for_exit(1m) == 1
    expect server.stdout().is_empty()
    expect server.stderr().contains("can't finish indexing") and server.stderr().contains("full")

    set_disk_fault(:ok)
    start_on("data")
    expect since.was_logged("the index is up to date")
    check_upgraded()
  })
}
