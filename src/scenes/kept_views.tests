// A token gives any connection the view and the search that it was kept with.
import json
import tasks
import server/scenarios { close, move_clock, power_loss, set_disk_fault, start, wait }
import ../main { with_server }
import ../refusal { Refusal }
import ../tokens { Listing }
import ./client { commit, keep, page, put, send, send_all }

with scenarios

// Returns each hit's id and score, as in `a 0.4904`.
fn scored(connection: Str, offset: Int = 0, size: Int = 10) -> List<Text> {
  page(connection, offset, size).hits.map(hit => "{hit.id} {hit.score.to_fixed(4)}")
}

fn listing(connection: Str) -> Listing {
  json.decode<Listing>(send(connection, "KEPT").trim_prefix("OK "))
}

const resumed_view = `OK {"version":1,"documents":4}`
const resumed_snow = `OK {"version":1,"documents":4,"total":3}`
const snow_hits: List<Text> = ["a 0.4904", "b 0.3567", "c 0.2961"]

// The scenario gets a token for a view of version 1, and one for a search of it for `snow`. Their
// connection has closed, and version 2 has other hits.
fn with_kept_snow(scenario: fn(Text, Text)) {
  with_server(() => {
    _ = commit("writer", [
      put("a", "snow snow"),
      put("b", "snow fox"),
      put("c", "snow fox den"),
      put("d", "wolf"),
    ])
    _ = send("first", "OPEN")
    view_token = keep("first", 600, version: 1, documents: 4)
    _ = send("first", "SEARCH snow")
    expect scored("first", 0, 1) == ["a 0.4904"]
    snow_token = keep("first", 600, version: 1, documents: 4)
    expect snow_token != view_token and scored("first") == snow_hits
    close("first")

    _ = commit("writer", ["DELETE b", put("e", "snow snow snow"), put("c", "rain")])
    scenario(view_token, snow_token)
  })
}

test "another connection gets the next page of a kept search" {
  with_kept_snow((_, snow) => {
    expect send("a", "RESUME {snow}") == resumed_snow
    expect scored("a", 1, 2) == ["b 0.3567", "c 0.2961"]
    expect send("a", "PAGE 1 2")
      .ends_with(`"text":"snow fox den","highlights":[{"start":0,"end":4}]}}]}`)
    expect send("a", "GET b") == `OK {"body":"snow fox"}`
    expect send("a", "GET e") == Refusal.not_found.reply()

    _ = send("a", "OPEN\nSEARCH snow")
    expect scored("a") == ["e 0.9446", "a 0.9163"]
  })
}

test "a view that was kept with no search is resumed with none" {
  with_kept_snow((view, _) => {
    _ = send("a", "OPEN\nSEARCH snow")
    expect send("a", "RESUME {view}") == resumed_view
    expect send("a", "PAGE 0 10") == Refusal.no_search.reply()
  })
}

test "connections that resume one token don't affect it, or each other" {
  with_kept_snow((_, snow) => {
    for name in ["a", "b"] { expect send(name, "RESUME {snow}") == resumed_snow }
    _ = send("a", "SEARCH fox")
    fox_token = keep("a", 600, version: 1, documents: 4)
    expect send("a", "CLOSE") == "OK"

    expect scored("b") == snow_hits
    expect send("b", "RESUME {snow}") == resumed_snow
    expect scored("b") == snow_hits
    expect send("b", "RESUME {fox_token}") == `OK {"version":1,"documents":4,"total":2}`
    expect scored("b") == ["b 0.6931", "c 0.5754"]
  })
}

test "a refused RESUME leaves no view or search for the requests behind it" {
  with_kept_snow((_, snow) => {
    _ = send("a", "RESUME {snow}")
    released = keep("a", 600, version: 1, documents: 4)
    _ = send("a", "RELEASE {released}")
    token = each(released, "nonsense", "", snow.upper_ascii(), "{snow} {snow}")
    expect send("a", "RESUME {token}\nPAGE 0 10\nGET a\nKEEP 5")
      == [Refusal.gone, :no_search, :no_view, :no_view].map(it => it.reply()).join("\n")
    expect send("a", "KEEP {each("0", "86401", "1.5", "")}") == Refusal.bad_keep.reply()
    expect send("a", "RESUME {snow}") == resumed_snow
  })
}

test "a token lasts from its latest RESUME, whatever the date, and its reader keeps the view" {
  with_kept_snow((_, snow) => {
    _ = send("a", "RESUME {snow}")
    token = keep("a", 3, version: 1, documents: 4)
    move_clock(each(0s, 48h, -48h))
    for _ in 0..2 {
      wait(2s)
      expect send("b", "RESUME {token}") == resumed_snow
    }

    wait(2s)
    expect listing("operator").tokens.any(it => it.token == token and it.seconds_left == 1)
    wait(2s)
    expect not listing("operator").tokens.any(it => it.token == token)
    expect scored("b") == snow_hits
    expect send("b", "RESUME {token}") == Refusal.gone.reply()
  })
}

test "RELEASE ends just its token, and a connection that has the view keeps it" {
  with_kept_snow((_, snow) => {
    _ = send("a", "RESUME {snow}")
    token = keep("a", 600, version: 1, documents: 4)
    _ = send("a", "RESUME {token}")
    for it in [token[..], token[..], "nonsense", ""] { expect send("a", "RELEASE {it}") == "OK" }

    expect scored("a") == snow_hits
    expect send("b", "RESUME {token}") == Refusal.gone.reply()
    expect send("b", "RESUME {snow}") == resumed_snow
  })
}

test "connections that resume, keep and release at once each get the token's search or a refusal" {
  with_kept_snow((_, snow) => {
    _ = send("reader", "RESUME {snow}")
    served = "{resumed_snow}\n{send("reader", "PAGE 0 10")}"
    refused = "{Refusal.gone.reply()}\n{Refusal.no_search.reply()}"
    (replies, kept_again, _, _) = simulate(
      only: [],
      () => tasks.all(
        () => tasks.map_index(2, i => send_all("pool-{i}", ["RESUME {snow}", "PAGE 0 10"])),
        () => keep("reader", 600, version: 1, documents: 4),
        () => send("operator", "RELEASE {snow}"),
        () => commit("writer", ["DELETE a"]),
      ),
    )

    for reply in replies { expect reply == served or reply == refused }
    expect send_all("late", ["RESUME {kept_again}", "PAGE 0 10"]) == served
    expect send_all("late", ["RESUME {snow}", "PAGE 0 10"]) == refused
  })
}

test "connections that page one token at once each get the format that they asked for" {
  with_kept_snow((_, snow) => {
    requests = ["PAGE 0 10 html", "PAGE 0 10"]
    expected = requests.map(request => send_all("reader", ["RESUME {snow}", request]))
    (replies, _) = simulate(
      only: [],
      () => tasks.all(
        () => tasks.map_index(2, i => send_all("pool-{i}", ["RESUME {snow}", requests[i]])),
        () => commit("writer", [put("a", "new snow")]),
      ),
    )

    expect replies == expected
    expect replies.map(reply => reply.count(`"html":`)) == [3, 0]
  })
}

test "KEPT lists the lowest version first, and then the token that was kept earlier" {
  with_kept_snow((view, snow) => {
    _ = send("a", "RESUME {snow}\nSEARCH fox")
    fox_token = keep("a", 600, version: 1, documents: 4)
    _ = send("a", "OPEN")
    newest = keep("a", 600, version: 2, documents: 4)
    _ = send("a", "RESUME {snow}")
    again = keep("a", 600, version: 1, documents: 4)

    Listing { total, tokens } = listing("operator")
    expect total == 5
    expect tokens.map(it => (it.token, it.version))
      == [(view, 1), (snow, 1), (fox_token, 1), (again, 1), (newest, 2)]
    expect tokens.all(it => 590 <= it.seconds_left <= 600)

    _ = send("a", "RELEASE {again}")
    expect listing("operator").total == 4
  })
}

test "requests about tokens leave a transaction alone, unless they're refused" {
  with_kept_snow((view, snow) => {
    expect commit("a", [put("f", "snow"), "RESUME {snow}", "KEPT", "KEEP 5", "RELEASE {view}"])
      == `OK {"version":3,"documents":5}`
    expect send("a", "GET f") == Refusal.not_found.reply()
    expect commit("a", [put("g", "snow"), each("RESUME {view}", "RESUME", "KEEP 0")])
      == Refusal.spoiled.reply()
  })
}

test "a restart ends every token, and none is given again" {
  with_kept_snow((view, snow) => {
    power_loss()
    start([])
    expect send("a", "KEPT") == `OK {"total":0,"tokens":[]}`
    _ = send("a", "OPEN")
    for _ in 0..4 {
      expect not [view, snow].has(keep("a", 600, version: 2, documents: 4))
    }

    expect send("a", "RESUME {snow}") == Refusal.gone.reply()
  })
}

test "a token outlasts a disk that fails" {
  with_kept_snow((_, snow) => {
    set_disk_fault(:error)
    expect commit("writer", ["DELETE a"]) == Refusal.maybe_saved.reply()
    expect send("during", "RESUME {snow}") == resumed_snow and scored("during") == snow_hits

    set_disk_fault(:ok)
    wait(5s)
    expect commit("writer", ["DELETE a"]) == `OK {"version":3,"documents":3}`
    expect send("after", "RESUME {snow}") == resumed_snow and scored("after") == snow_hits
  })
}
