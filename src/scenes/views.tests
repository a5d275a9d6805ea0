// A view keeps the documents that it was opened with.
import server/scenarios
import ../main { with_server }
import ../refusal { Refusal }
import ./client { commit, fox, send, wolf }

with scenarios

test "a view keeps its documents until it's opened again" {
  with_server(() => {
    _ = commit("writer", [fox])
    expect send("reader", "OPEN") == `OK {"version":1,"documents":1}`
    _ = commit(each("writer", "reader"), [`PUT fox {"body":"arctic fox"}`, wolf])
    expect send("reader", "GET fox") == `OK {"body":"red fox"}`
    expect send("reader", "GET wolf") == Refusal.not_found.reply()

    expect send("reader", "OPEN") == `OK {"version":2,"documents":2}`
    expect send("reader", "GET fox") == `OK {"body":"arctic fox"}`
  })
}

test "a view doesn't see a transaction that isn't committed" {
  with_server(() => {
    expect send("writer", "BEGIN\n{fox}") == "OK\nOK"
    expect send(each("writer", "reader"), "OPEN") == `OK {"version":0,"documents":0}`
  })
}

test "a read needs a view" {
  with_server(() => {
    expect send("reader", "OPEN\nCLOSE").ends_with("\nOK")
    expect send("reader", each("SEARCH fox", "GET fox", "CLOSE")) == Refusal.no_view.reply()
  })
}
