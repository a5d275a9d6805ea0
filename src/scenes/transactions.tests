// A transaction is saved whole or not at all, whatever goes wrong.
import tasks
import server/scenarios { close, power_loss, set_disk_fault, start, wait }
import ../main { with_server }
import ../refusal { Refusal }
import ./client { commit, fox, put, search, send, wolf }

with scenarios

test "a confirmed commit survives a power failure" {
  with_server(() => {
    expect commit("before", [fox, wolf]) == `OK {"version":1,"documents":2}`
    power_loss()
    start([])
    expect commit("after", ["DELETE fox", "DELETE nobody"]) == `OK {"version":2,"documents":1}`
  })
}

test "a transaction that's aborted or cut off saves nothing" {
  with_server(() => {
    expect send("a", "BEGIN\n{fox}\nABORT") == "OK\nOK\nOK"
    expect send("a", "COMMIT") == Refusal.no_transaction.reply()
    expect send("b", "BEGIN\n{wolf}") == "OK\nOK"
    close("b")
    expect commit("a", []) == `OK {"version":1,"documents":0}`
  })
}

test "one refused request spoils its whole transaction" {
  with_server(() => {
    expect commit("a", [fox, each("PUT broken [", "DELETE", "BEGIN"), wolf])
      == Refusal.spoiled.reply()
    expect commit("a", []) == `OK {"version":1,"documents":0}`
  })
}

test "an edit needs a transaction" {
  with_server(() => {
    expect send("a", each(fox, "DELETE fox", "ABORT")) == Refusal.no_transaction.reply()
  })
}

test "a document that a transaction puts and then deletes counts toward the words that it removes" {
  with_server(() => {
    _ = commit("a", [put("a", "a ".repeat(200_000))])
    expect commit("a", ["DELETE a", put("b", "b ".repeat(50_001)), "DELETE b"])
      == Refusal.too_large.reply()
    expect send("a", "OPEN") == `OK {"version":1,"documents":1}`
    expect commit("a", ["DELETE a", put("b", "b ".repeat(50_000)), "DELETE b"])
      == `OK {"version":2,"documents":0}`
  })
}

test "a commit on a full disk is refused, and works once there's room" {
  with_server(() => {
    set_disk_fault(:full)
    expect commit("a", [fox]) == Refusal.full.reply()
    set_disk_fault(:ok)
    expect commit("a", [wolf]) == `OK {"version":1,"documents":1}`
  })
}

test "once a sync has failed, commits aren't saved until the disk works, and reading goes on" {
  with_server(() => {
    _ = commit("writer", [fox])
    set_disk_fault(:error)
    expect commit("writer", []) == Refusal.maybe_saved.reply()
    expect commit("writer", ["DELETE fox", wolf]) == Refusal.not_saved.reply()
    expect send("writer", "COMMIT") == Refusal.no_transaction.reply()
    expect send("during", "OPEN") == `OK {"version":1,"documents":1}`
    expect search("during", "fox wolf") == ["fox"]

    set_disk_fault(:ok)
    wait(5s)
    expect commit("writer", [put("cub", "wolf cub")]) == `OK {"version":2,"documents":2}`
    power_loss()
    start([])
    expect send("after", "OPEN") == `OK {"version":2,"documents":2}`
    expect search("after", "fox wolf") == ["fox", "cub"]
  })
}

test "commits that arrive together are saved one after another" {
  with_server(() => {
    replies = simulate(only: [], () => {
      tasks.map_index(3, i => commit("client-{i}", ["PUT a{i} \{}", "PUT b{i} \{}"]))
    })

    expect replies.sorted() == [
      `OK {"version":1,"documents":2}`,
      `OK {"version":2,"documents":4}`,
      `OK {"version":3,"documents":6}`,
    ]
  })
}

// This runs many times, each with a different fault inside `simulate`: a crash, a power loss, a
// full disk or a failed sync, at each write and sync in turn.
test "whatever fails, a commit is saved whole or not at all, and its reply is truthful" {
  with_server(() => {
    _ = commit("writer", [fox])
    reply = simulate(() => commit("writer", ["DELETE fox", wolf]))

    opened = send("reader", "OPEN")
    if opened == `OK {"version":2,"documents":1}` {
      expect [opened, "", Refusal.maybe_saved.reply()].has(reply)
      expect send("reader", "GET wolf") == `OK {"body":"grey wolf"}`
      expect search("reader", "fox wolf") == ["wolf"]
    } else {
      expect opened == `OK {"version":1,"documents":1}` and not reply.starts_with("OK")
      expect search("reader", "fox wolf") == ["fox"]
      expect send("reader", "GET fox") == `OK {"body":"red fox"}`
    }
  })
}
