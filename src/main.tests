// These tests run the real main on a simulated network, disk and clock.
import tasks
import server/scenarios { close, power_loss, set_disk_fault, start, write_bytes, write_bytes_until }
import ./refusal { Refusal }

with scenarios

fn with_server(scenario: fn()) {
  scenarios.run(main, settings: ["--listen", "127.0.0.1:8090"], scenario)
}

// Sends a request on the named connection, which stays open. Returns the reply, which is empty if
// there wasn't one.
fn send(connection: Str, request: Str) -> Text {
  write_bytes(connection, "{request}\n", 10s).bytes().utf8_lossy().trim_end()
}

// Sends a whole transaction at once, and returns the reply to its COMMIT.
fn commit(connection: Str, edits: [Str]) -> Text {
  request = "BEGIN\n{edits.map(line => "{line}\n").join("")}COMMIT\n"
  reply = write_bytes_until(connection, request, 30s, arrived => {
    arrived.bytes().count(byte => byte == '\n') == edits.size + 2
  })

  reply.bytes().utf8_lossy().lines().get(edits.size + 1) else ""
}

const fox = `PUT fox {"body":"red fox"}`
const wolf = `PUT wolf {"body":"grey wolf"}`

// ## Transactions

test "a confirmed commit survives a power failure" {
  with_server(() => {
    expect commit("before", [fox, wolf]) == `OK {"version":1,"documents":2}`
    power_loss()
    start([])
    expect commit("after", ["DELETE fox", "DELETE nobody"]) == `OK {"version":2,"documents":1}`
  })
}

test "a transaction that's aborted or cut off saves nothing" {
  with_server(() => {
    expect send("a", "BEGIN\n{fox}\nABORT") == "OK\nOK\nOK"
    expect send("a", "COMMIT") == Refusal.no_transaction.reply()
    expect send("b", "BEGIN\n{wolf}") == "OK\nOK"
    close("b")
    expect commit("a", []) == `OK {"version":1,"documents":0}`
  })
}

test "one refused request spoils its whole transaction" {
  with_server(() => {
    expect commit("a", [fox, each("PUT broken [", "DELETE", "BEGIN"), wolf])
      == Refusal.spoiled.reply()
    expect commit("a", []) == `OK {"version":1,"documents":0}`
  })
}

test "an edit needs a transaction" {
  with_server(() => {
    expect send("a", each(fox, "DELETE fox", "ABORT")) == Refusal.no_transaction.reply()
  })
}

test "a commit on a full disk is refused, and works once there's room" {
  with_server(() => {
    set_disk_fault(:full)
    expect commit("a", [fox]) == Refusal.full.reply()
    set_disk_fault(:ok)
    expect commit("a", [wolf]) == `OK {"version":1,"documents":1}`
  })
}

test "commits that arrive together are saved one after another" {
  with_server(() => {
    replies = simulate(only: [], () => {
      tasks.map_index(3, i => commit("client-{i}", ["PUT a{i} \{}", "PUT b{i} \{}"]))
    })

    expect replies.sorted() == [
      `OK {"version":1,"documents":2}`,
      `OK {"version":2,"documents":4}`,
      `OK {"version":3,"documents":6}`,
    ]
  })
}

// ## Connections

test "a line that isn't a command closes the connection, and the lines after it aren't run" {
  with_server(() => {
    reply = write_bytes("stranger", "HELLO\nBEGIN\n", 1s)
    expect reply.bytes() == "{Refusal.unknown_command.reply()}\n"
    expect reply.is_closed()
  })
}
