// These tests run the real main on a simulated network, disk and clock.
import json
import tasks
import server/scenarios {
  becomes_true, checkpoint, close, move_clock, power_loss, run_command, set_disk_fault, start,
  start_command, wait, write_bytes, write_bytes_until,
}
import ./old_build { Change }
import ./refusal { Refusal }
import ./scenes/client {
  commit, fox, highlighted, keep, page, put, search, send, send_all, start_search, wolf,
}
import ./tokens { Listing }
import ./view { Page }

with scenarios

fn with_server(scenario: fn()) {
  scenarios.run(main, settings: ["--listen", "127.0.0.1:8090"], scenario)
}

// The PUTs are the server's first commit, and the connection `reader` has a view of it.
fn with_view_of(puts: List<Text>, scenario: fn()) {
  with_server(() => {
    _ = commit("writer", puts)
    expect send("reader", "OPEN") == "OK \{\"version\":1,\"documents\":{puts.size}}"
    scenario()
  })
}

// ## Transactions

test "a confirmed commit survives a power failure" {
  with_server(() => {
    expect commit("before", [fox, wolf]) == `OK {"version":1,"documents":2}`
    power_loss()
    start([])
    expect commit("after", ["DELETE fox", "DELETE nobody"]) == `OK {"version":2,"documents":1}`
  })
}

test "a transaction that's aborted or cut off saves nothing" {
  with_server(() => {
    expect send("a", "BEGIN\n{fox}\nABORT") == "OK\nOK\nOK"
    expect send("a", "COMMIT") == Refusal.no_transaction.reply()
    expect send("b", "BEGIN\n{wolf}") == "OK\nOK"
    close("b")
    expect commit("a", []) == `OK {"version":1,"documents":0}`
  })
}

test "one refused request spoils its whole transaction" {
  with_server(() => {
    expect commit("a", [fox, each("PUT broken [", "DELETE", "BEGIN"), wolf])
      == Refusal.spoiled.reply()
    expect commit("a", []) == `OK {"version":1,"documents":0}`
  })
}

test "an edit needs a transaction" {
  with_server(() => {
    expect send("a", each(fox, "DELETE fox", "ABORT")) == Refusal.no_transaction.reply()
  })
}

test "a commit on a full disk is refused, and works once there's room" {
  with_server(() => {
    set_disk_fault(:full)
    expect commit("a", [fox]) == Refusal.full.reply()
    set_disk_fault(:ok)
    expect commit("a", [wolf]) == `OK {"version":1,"documents":1}`
  })
}

test "once a sync has failed, commits aren't saved until the disk works, and reading goes on" {
  with_server(() => {
    _ = commit("writer", [fox])
    set_disk_fault(:error)
    expect commit("writer", []) == Refusal.maybe_saved.reply()
    expect commit("writer", ["DELETE fox", wolf]) == Refusal.not_saved.reply()
    expect send("writer", "COMMIT") == Refusal.no_transaction.reply()
    expect send("during", "OPEN") == `OK {"version":1,"documents":1}`
    expect search("during", "fox wolf") == ["fox"]

    set_disk_fault(:ok)
    wait(5s)
    expect commit("writer", [put("cub", "wolf cub")]) == `OK {"version":2,"documents":2}`
    power_loss()
    start([])
    expect send("after", "OPEN") == `OK {"version":2,"documents":2}`
    expect search("after", "fox wolf") == ["fox", "cub"]
  })
}

test "commits that arrive together are saved one after another" {
  with_server(() => {
    replies = simulate(only: [], () => {
      tasks.map_index(3, i => commit("client-{i}", ["PUT a{i} \{}", "PUT b{i} \{}"]))
    })

    expect replies.sorted() == [
      `OK {"version":1,"documents":2}`,
      `OK {"version":2,"documents":4}`,
      `OK {"version":3,"documents":6}`,
    ]
  })
}

// This runs many times, each with a different fault inside `simulate`: a crash, a power loss, a
// full disk or a failed sync, at each write and sync in turn.
test "whatever fails, a commit is saved whole or not at all, and its reply is truthful" {
  with_server(() => {
    _ = commit("writer", [fox])
    reply = simulate(() => commit("writer", ["DELETE fox", wolf]))

    opened = send("reader", "OPEN")
    if opened == `OK {"version":2,"documents":1}` {
      expect [opened, "", Refusal.maybe_saved.reply()].has(reply)
      expect send("reader", "GET wolf") == `OK {"body":"grey wolf"}`
      expect search("reader", "fox wolf") == ["wolf"]
    } else {
      expect opened == `OK {"version":1,"documents":1}` and not reply.starts_with("OK")
      expect search("reader", "fox wolf") == ["fox"]
      expect send("reader", "GET fox") == `OK {"body":"red fox"}`
    }
  })
}

// ## Views

test "a view keeps its documents until it's opened again" {
  with_server(() => {
    _ = commit("writer", [fox])
    expect send("reader", "OPEN") == `OK {"version":1,"documents":1}`
    _ = commit(each("writer", "reader"), [`PUT fox {"body":"arctic fox"}`, wolf])
    expect send("reader", "GET fox") == `OK {"body":"red fox"}`
    expect send("reader", "GET wolf") == Refusal.not_found.reply()

    expect send("reader", "OPEN") == `OK {"version":2,"documents":2}`
    expect send("reader", "GET fox") == `OK {"body":"arctic fox"}`
  })
}

test "a view doesn't see a transaction that isn't committed" {
  with_server(() => {
    expect send("writer", "BEGIN\n{fox}") == "OK\nOK"
    expect send(each("writer", "reader"), "OPEN") == `OK {"version":0,"documents":0}`
  })
}

test "a read needs a view" {
  with_server(() => {
    expect send("reader", "OPEN\nCLOSE").ends_with("\nOK")
    expect send("reader", each("SEARCH fox", "GET fox", "CLOSE")) == Refusal.no_view.reply()
  })
}

// ## Searches

test "pages hold still while other clients add, replace and delete" {
  with_server(() => {
    _ = commit("writer", List.filled_by(5, i => put("d{i}", "fox {"den ".repeat(i)}")))
    _ = send("reader", "OPEN")
    expect search("reader", "fox") == ["d0", "d1", "d2", "d3", "d4"]
    before = page("reader", 0, 5).hits

    (during, _, _) = simulate(
      only: [],
      () => tasks.all(
        () => [0, 2, 4].flat_map(offset => page("reader", offset, 2).hits),
        () => commit("one", ["DELETE d0", put("d4", "fox fox fox")]),
        () => commit("two", ["DELETE d3", put("new", "fox fox")]),
      ),
    )
    expect during == before

    _ = search("reader", "fox")
    expect page("reader", 0, 5).hits == before
    _ = send("reader", "OPEN")
    expect search("reader", "fox") == ["d4", "new", "d1", "d2"]
  })
}

test "a word is as rare as it was when the view opened" {
  with_server(() => {
    _ = commit("writer", [put("a", "fox"), put("b", "fox"), put("c", "wolf")])
    _ = send("early", "OPEN")
    _ = commit("writer", [put("d", "wolf"), put("e", "wolf")])
    _ = send("late", "OPEN")
    expect search("early", "fox wolf") == ["c", "a", "b"]
    expect search("late", "fox wolf") == ["a", "b", "c", "d", "e"]
  })
}

test "a hit has its view's excerpt, with offsets in the original characters" {
  with_server(() => {
    _ = commit("writer", [`PUT a {"title":"Red","body":"Fox 🦊, RED fox"}`])
    _ = send("reader", `OPEN`)
    _ = commit("writer", [put("a", "red fox")])
    expect send("reader", `SEARCH "red fox"`) == `OK {"total":1}`

    excerpt = `{"field":"body","start":0,"end":14,"text":"Fox 🦊, RED fox",`
      + `"highlights":[{"start":7,"end":10},{"start":11,"end":14}]}`
    expect send("reader", "PAGE 0 1").ends_with(`"excerpt":` + excerpt + "}]}")
  })
}

test "a page past the end is empty" {
  with_server(() => {
    _ = commit("a", [fox])
    expect send("a", "OPEN\nSEARCH fox").ends_with(`OK {"total":1}`)
    expect send("a", "PAGE {each(1, 1 << 48)} 10") == `OK {"total":1,"hits":[]}`
  })
}

test "a search ends with its view, or when another is refused" {
  with_server(() => {
    _ = send("a", "OPEN\nSEARCH fox")
    _ = send("a", each("OPEN", "CLOSE", "SEARCH -fox"))
    expect send("a", "PAGE 0 10") == Refusal.no_search.reply()
  })
}

// ## Ties

fn fillers(count: Size, body: Str) -> List<Text> { List.filled_by(count, i => put("x{i}", body)) }

const tied_queries: List<Text> = [
  "blue fox snow red",
  "red fox snow blue",
  `"fox snow blue" "red fox snow"`,
]

test "documents that match equally well have the same score, and the earlier comes first" {
  with_server(() => {
    documents = [put("one", "red fox snow"), put("two", "fox snow blue")]
    _ = commit("a", documents + fillers(8, "fox and hen"))
    _ = send("a", "OPEN")
    for query in tied_queries {
      expect search("a", query)[..2] == ["one", "two"]
      hits = page("a", 0, 2).hits
      expect hits[0].score == hits[1].score and hits[0].score.to_fixed(7) == "3.5205547"
    }
  })
}

test "of passages that match equally well, the earlier is shown" {
  with_server(() => {
    one = `PUT one {"title":"red fox snow","body":"fox snow blue"}`
    _ = commit("a", [one, put("two", "snow fox")] + fillers(8, "fox"))
    _ = send("a", "OPEN")
    for query in tied_queries {
      expect search("a", query)[0] == "one"
      expect page("a", 0, 1).hits[0].excerpt?.field == "title"
    }
  })
}

test "documents tie whichever of their terms each amount comes from" {
  with_server(() => {
    bodies = [
      "a b b c c c", "a b b b c c", "a a b c c c", "a a b b b c", "a a a b c c", "a a a b b c",
    ]
    _ = commit("a", List.filled_by(6, i => put("p{i}", bodies[i])) + fillers(1, "z"))
    _ = send("a", "OPEN")
    var scores = List<F64>()
    for query in ["a b c", "a c b", "b a c", "b c a", "c a b", "c b a"] {
      expect search("a", query) == ["p0", "p1", "p2", "p3", "p4", "p5"]
      scores.extend(page("a", 0, 6).hits.map(hit => hit.score))
    }

    expect scores.all(score => score == scores[0]) and scores[0].to_fixed(7) == "0.7889200"
  })
}

// ## Kept views

// Returns each hit's id and score, as in `a 0.4904`.
fn scored(connection: Str, offset: Int = 0, size: Int = 10) -> List<Text> {
  page(connection, offset, size).hits.map(hit => "{hit.id} {hit.score.to_fixed(4)}")
}

fn listing(connection: Str) -> Listing {
  json.decode<Listing>(send(connection, "KEPT").trim_prefix("OK "))
}

const resumed_view = `OK {"version":1,"documents":4}`
const resumed_snow = `OK {"version":1,"documents":4,"total":3}`
const snow_hits: List<Text> = ["a 0.4904", "b 0.3567", "c 0.2961"]

// The scenario gets a token for a view of version 1, and one for a search of it for `snow`. Their
// connection has closed, and version 2 has other hits.
fn with_kept_snow(scenario: fn(Text, Text)) {
  with_server(() => {
    _ = commit("writer", [
      put("a", "snow snow"),
      put("b", "snow fox"),
      put("c", "snow fox den"),
      put("d", "wolf"),
    ])
    _ = send("first", "OPEN")
    view_token = keep("first", 600, version: 1, documents: 4)
    _ = send("first", "SEARCH snow")
    expect scored("first", 0, 1) == ["a 0.4904"]
    snow_token = keep("first", 600, version: 1, documents: 4)
    expect snow_token != view_token and scored("first") == snow_hits
    close("first")

    _ = commit("writer", ["DELETE b", put("e", "snow snow snow"), put("c", "rain")])
    scenario(view_token, snow_token)
  })
}

test "another connection gets the next page of a kept search" {
  with_kept_snow((_, snow) => {
    expect send("a", "RESUME {snow}") == resumed_snow
    expect scored("a", 1, 2) == ["b 0.3567", "c 0.2961"]
    expect send("a", "PAGE 1 2")
      .ends_with(`"text":"snow fox den","highlights":[{"start":0,"end":4}]}}]}`)
    expect send("a", "GET b") == `OK {"body":"snow fox"}`
    expect send("a", "GET e") == Refusal.not_found.reply()

    _ = send("a", "OPEN\nSEARCH snow")
    expect scored("a") == ["e 0.9446", "a 0.9163"]
  })
}

test "a view that was kept with no search is resumed with none" {
  with_kept_snow((view, _) => {
    _ = send("a", "OPEN\nSEARCH snow")
    expect send("a", "RESUME {view}") == resumed_view
    expect send("a", "PAGE 0 10") == Refusal.no_search.reply()
  })
}

test "connections that resume one token don't affect it, or each other" {
  with_kept_snow((_, snow) => {
    for name in ["a", "b"] { expect send(name, "RESUME {snow}") == resumed_snow }
    _ = send("a", "SEARCH fox")
    fox_token = keep("a", 600, version: 1, documents: 4)
    expect send("a", "CLOSE") == "OK"

    expect scored("b") == snow_hits
    expect send("b", "RESUME {snow}") == resumed_snow
    expect scored("b") == snow_hits
    expect send("b", "RESUME {fox_token}") == `OK {"version":1,"documents":4,"total":2}`
    expect scored("b") == ["b 0.6931", "c 0.5754"]
  })
}

test "a refused RESUME leaves no view or search for the requests behind it" {
  with_kept_snow((_, snow) => {
    _ = send("a", "RESUME {snow}")
    released = keep("a", 600, version: 1, documents: 4)
    _ = send("a", "RELEASE {released}")
    token = each(released, "nonsense", "", snow.upper_ascii(), "{snow} {snow}")
    expect send("a", "RESUME {token}\nPAGE 0 10\nGET a\nKEEP 5")
      == [Refusal.gone, :no_search, :no_view, :no_view].map(it => it.reply()).join("\n")
    expect send("a", "KEEP {each("0", "86401", "1.5", "")}") == Refusal.bad_keep.reply()
    expect send("a", "RESUME {snow}") == resumed_snow
  })
}

test "a token lasts from its latest RESUME, whatever the date, and its reader keeps the view" {
  with_kept_snow((_, snow) => {
    _ = send("a", "RESUME {snow}")
    token = keep("a", 3, version: 1, documents: 4)
    move_clock(each(0s, 48h, -48h))
    for _ in 0..2 {
      wait(2s)
      expect send("b", "RESUME {token}") == resumed_snow
    }

    wait(2s)
    expect listing("operator").tokens.any(it => it.token == token and it.seconds_left == 1)
    wait(2s)
    expect not listing("operator").tokens.any(it => it.token == token)
    expect scored("b") == snow_hits
    expect send("b", "RESUME {token}") == Refusal.gone.reply()
  })
}

test "RELEASE ends just its token, and a connection that has the view keeps it" {
  with_kept_snow((_, snow) => {
    _ = send("a", "RESUME {snow}")
    token = keep("a", 600, version: 1, documents: 4)
    _ = send("a", "RESUME {token}")
    for it in [token[..], token[..], "nonsense", ""] { expect send("a", "RELEASE {it}") == "OK" }

    expect scored("a") == snow_hits
    expect send("b", "RESUME {token}") == Refusal.gone.reply()
    expect send("b", "RESUME {snow}") == resumed_snow
  })
}

test "connections that resume, keep and release at once each get the token's search or a refusal" {
  with_kept_snow((_, snow) => {
    _ = send("reader", "RESUME {snow}")
    served = "{resumed_snow}\n{send("reader", "PAGE 0 10")}"
    refused = "{Refusal.gone.reply()}\n{Refusal.no_search.reply()}"
    (replies, kept_again, _, _) = simulate(
      only: [],
      () => tasks.all(
        () => tasks.map_index(2, i => send_all("pool-{i}", ["RESUME {snow}", "PAGE 0 10"])),
        () => keep("reader", 600, version: 1, documents: 4),
        () => send("operator", "RELEASE {snow}"),
        () => commit("writer", ["DELETE a"]),
      ),
    )

    for reply in replies { expect reply == served or reply == refused }
    expect send_all("late", ["RESUME {kept_again}", "PAGE 0 10"]) == served
    expect send_all("late", ["RESUME {snow}", "PAGE 0 10"]) == refused
  })
}

test "KEPT lists the lowest version first, and then the token that was kept earlier" {
  with_kept_snow((view, snow) => {
    _ = send("a", "RESUME {snow}\nSEARCH fox")
    fox_token = keep("a", 600, version: 1, documents: 4)
    _ = send("a", "OPEN")
    newest = keep("a", 600, version: 2, documents: 4)
    _ = send("a", "RESUME {snow}")
    again = keep("a", 600, version: 1, documents: 4)

    Listing { total, tokens } = listing("operator")
    expect total == 5
    expect tokens.map(it => (it.token, it.version))
      == [(view, 1), (snow, 1), (fox_token, 1), (again, 1), (newest, 2)]
    expect tokens.all(it => 590 <= it.seconds_left <= 600)

    _ = send("a", "RELEASE {again}")
    expect listing("operator").total == 4
  })
}

test "requests about tokens leave a transaction alone, unless they're refused" {
  with_kept_snow((view, snow) => {
    expect commit("a", [put("f", "snow"), "RESUME {snow}", "KEPT", "KEEP 5", "RELEASE {view}"])
      == `OK {"version":3,"documents":5}`
    expect send("a", "GET f") == Refusal.not_found.reply()
    expect commit("a", [put("g", "snow"), each("RESUME {view}", "RESUME", "KEEP 0")])
      == Refusal.spoiled.reply()
  })
}

test "a restart ends every token, and none is given again" {
  with_kept_snow((view, snow) => {
    power_loss()
    start([])
    expect send("a", "KEPT") == `OK {"total":0,"tokens":[]}`
    _ = send("a", "OPEN")
    for _ in 0..4 {
      expect not [view, snow].has(keep("a", 600, version: 2, documents: 4))
    }

    expect send("a", "RESUME {snow}") == Refusal.gone.reply()
  })
}

test "a token outlasts a disk that fails" {
  with_kept_snow((_, snow) => {
    set_disk_fault(:error)
    expect commit("writer", ["DELETE a"]) == Refusal.maybe_saved.reply()
    expect send("during", "RESUME {snow}") == resumed_snow and scored("during") == snow_hits

    set_disk_fault(:ok)
    wait(5s)
    expect commit("writer", ["DELETE a"]) == `OK {"version":3,"documents":3}`
    expect send("after", "RESUME {snow}") == resumed_snow and scored("after") == snow_hits
  })
}

// ## Excerpts as HTML

const hare = "\n  Snow hides\r\n\tthe   hare.\n"

const html_documents: List<Text> = [
  put("fox", "The red fox hunts in deep snow."),
  put("hare", hare),
  put("city", "🦊 東京 Straße, 5\u{a0}km"),
  put("long", "first{" one".repeat(60)} wolf{" two".repeat(60)} last."),
]

// Returns each hit's id, excerpt offsets and html, as in `a 0-3 <mark>fox</mark>`. It checks that
// the page is otherwise the same as one that's asked for without html.
fn html_hits(connection: Str, offset: Int = 0, size: Int = 10) -> List<Text> {
  var reply = send(connection, "PAGE {offset} {size} html"), lines = List<Text>()
  for hit in json.decode<Page>(reply.trim_prefix("OK ")).hits {
    excerpt = hit.excerpt else panic("a hit has an excerpt")
    html = excerpt.html else panic("html was asked for")
    lines.push("{hit.id} {excerpt.start}-{excerpt.end} {html}")
    reply = reply.replace_first(`,"html":` + json.quote(html), "")
  }

  expect send(connection, "PAGE {offset} {size}") == reply
  lines
}

fn search_html(connection: Str, query: Str) -> List<Text> {
  start_search(connection, query)
  html_hits(connection)
}

test "each highlight has its own mark" {
  with_view_of(html_documents, () => {
    expect search_html("reader", `hunts "red fox"`)
      == ["fox 0-31 The <mark>red</mark> <mark>fox</mark> <mark>hunts</mark> in deep snow."]
    expect search_html("reader", "東京 STRASSE km")
      == ["city 0-17 🦊 <mark>東</mark><mark>京</mark> <mark>Straße</mark>, 5\u{a0}<mark>km</mark>"]
  })
}

test "whitespace is tidied in html, and left alone in the text and offsets" {
  with_view_of(html_documents, () => {
    expect send("reader", "SEARCH snow hare") == `OK {"total":2}`
    first = send("reader", "PAGE 0 1 html")
    expect first.starts_with(`OK {"total":2,"hits":[{"id":"hare",`)
    expect first.ends_with(
      `"start":0,"end":28,"text":`
        + json.quote(hare)
        + `,"highlights":[{"start":3,"end":7},{"start":22,"end":26}],`
        + `"html":"<mark>Snow</mark> hides the <mark>hare</mark>."}}],"next":1}`
    )

    expect html_hits("reader", 1, 1) == ["fox 0-31 The red fox hunts in deep <mark>snow</mark>."]
    expect send("reader", "PAGE 1 1 html").ends_with(`."}}]}`)
    expect send("reader", "PAGE 2 1 html") == `OK {"total":2,"hits":[]}`
  })
}

test "html has an ellipsis at each end where the excerpt was cut short" {
  with_view_of(html_documents, () => {
    expect search_html("reader", "wolf")
      == ["long 150-346 …{" one".repeat(24)} <mark>wolf</mark>{" two".repeat(24)} …"]
    expect search_html("reader", "first") == ["long 0-197 <mark>first</mark>{" one".repeat(48)} …"]
    expect search_html("reader", "last") == ["long 299-496 …{" two".repeat(48)} <mark>last</mark>."]
  })
}

test "html is of the excerpt's own field, and has none of the document's markup" {
  with_server(() => {
    _ = commit("a", [`PUT a {"title":"A longer title than the body","body":"<b>R&D</b> amp"}`])
    _ = send("a", "OPEN")
    expect search_html("a", "d amp")
      == ["a 0-14 &lt;b&gt;R&amp;<mark>D</mark>&lt;/b&gt; <mark>amp</mark>"]
  })
}

test "anything but html after a page's size is refused, even with no search" {
  with_view_of(html_documents, () => {
    before = search_html("reader", "last")
    for rest in ["0 10 HTML", "0 10 text", "0 10 html html", "0 html", "0 101 html"] {
      expect send("reader", "PAGE {rest}") == Refusal.bad_page.reply()
    }

    expect html_hits("reader") == before
    expect send("new", "PAGE 0 10 html") == Refusal.no_search.reply()
    expect send("new", "PAGE 0 10 text") == Refusal.bad_page.reply()
  })
}

test "a resumed search has the html of its own view" {
  with_view_of(html_documents, () => {
    _ = send("reader", "SEARCH hare")
    token = keep("reader", 600, version: 1, documents: 4)
    _ = commit("other", [put("hare", "A brown hare")])
    _ = send("other", "RESUME {token}")
    expect html_hits("other") == ["hare 0-28 Snow hides the <mark>hare</mark>."]
    expect html_hits("reader") == html_hits("other")

    _ = send("other", "OPEN")
    expect search_html("other", "hare") == ["hare 0-12 A brown <mark>hare</mark>"]
  })
}

test "connections that page one token at once each get the format that they asked for" {
  with_kept_snow((_, snow) => {
    requests = ["PAGE 0 10 html", "PAGE 0 10"]
    expected = requests.map(request => send_all("reader", ["RESUME {snow}", request]))
    (replies, _) = simulate(
      only: [],
      () => tasks.all(
        () => tasks.map_index(2, i => send_all("pool-{i}", ["RESUME {snow}", requests[i]])),
        () => commit("writer", [put("a", "new snow")]),
      ),
    )

    expect replies == expected
    expect replies.map(reply => reply.count(`"html":`)) == [3, 0]
  })
}

// ## Spellings

const odd_spellings: List<Text> = [
  put("a", "A hy\u{ad}phen here"),
  put("g", "CO₂ levels"),
  put("c", "Acme Co"),
  put("k", "\u{2fa6}魚"),
  put("v", "葛\u{e0100}飾"),
  put("t", "İstanbul, Diyarbakır"),
  put("f", "Zeta™ theory¹ holds, ab\u{200c}cd"),
]

test "a soft hyphen or a variation selector doesn't hide its word" {
  with_view_of(odd_spellings, () => {
    expect highlighted("reader", "hyphen") == ["a 2-9"]
    expect highlighted("reader", "hy\u{ad}phen") == ["a 2-9"]
    expect highlighted("reader", `"a hyphen here"`) == ["a 0-1 2-9 10-14"]
    expect search("reader", "phen").is_empty()
    expect send("reader", "GET a") == "OK \{\"body\":\"A hy\u{ad}phen here\"}"
    expect highlighted("reader", "葛飾") == ["v 0-2 2-3"]
  })
}

test "a subscript counts as its digit" {
  with_view_of(odd_spellings, () => {
    expect highlighted("reader", each("CO2", "CO₂")) == ["g 0-3"]
    expect highlighted("reader", "co") == ["c 5-7"]
    expect search("reader", "CO₃").is_empty()
  })
}

test "a Kangxi radical counts as the character that it looks like" {
  with_view_of(odd_spellings, () => {
    expect highlighted("reader", each("金魚", "\u{2fa6}魚")) == ["k 0-1 1-2"]
  })
}

test "Turkish case is ignored" {
  with_view_of(odd_spellings, () => {
    expect highlighted("reader", "istanbul") == ["t 0-8"]
    expect highlighted("reader", "DİYARBAKIR") == ["t 10-20"]
  })
}

test "a superscript, a symbol or a zero-width non-joiner only separates words" {
  with_view_of(odd_spellings, () => {
    expect highlighted("reader", `"zeta theory holds"`) == ["f 0-4 6-12 14-19"]
    expect highlighted("reader", "cd") == ["f 24-26"]
    expect search("reader", "abcd").is_empty()
  })
}

// ## Upgrades

// The folder data has one commit by an old build, and the server hasn't been started.
fn with_old_data(changes: [Change], rules: old_build.Rules, scenario: fn()) {
  scenarios.run(
    () => {
      if Env.get("BUILD") != "old" { return main() }
      old_build.commit(changes, rules) catch e { panic("the old build failed: {e}") }
      0
    },
    autostart: false,
    () => {
      expect run_command("BUILD=old").exit_code == 0
      scenario()
    },
  )
}

fn start_on(folder: Str) { start(["--listen", "127.0.0.1:8090", "--data", folder]) }

fn requests_for(changes: [Change]) -> List<Text> {
  changes.map(it => if it.body is some(body) { put(it.id, body) } else { "DELETE {it.id}" })
}

type Name = a | b | c

table Spelling | text: Str {
  plain        | "hyphen"
  hyphenated   | "hy\u{ad}phen"
  formula      | "CO₂"
  radical      | "\u{2fa6}魚"
  dotted       | "İstanbul"
}

data DrawnChange { name: Name, body: List<Spelling>? }

fn DrawnChange.change(self) -> Change {
  Change { id: @name.name, body: @body.map(body => body.map(it => it.text).join(" ")) }
}

// Returns the replies to OPEN, to a GET of each id, and to some searches and their pages.
fn answers(connection: Str) -> List<Text> {
  queries = ["hyphen co2 金 魚 istanbul", "phen co", `"hyphen co2" "co2 hyphen" 金魚`]
  requests = ["OPEN", "GET a", "GET b", "GET c"]
    + queries.flat_map(query => ["SEARCH {query}", "PAGE 0 2", "PAGE 2 2"])
  requests.map(request => send(connection, request))
}

test "old data answers as if the same commits had been made to this build" (
  earlier: List<DrawnChange>,
  later: List<DrawnChange>,
) {
  changes = earlier.map(it => it.change())
  with_old_data(changes, each(old_build.Rules.all), () => {
    replies = ["data", "new"].map(folder => {
      start_on(folder)
      if folder == "new" { _ = commit(folder, requests_for(changes)) }
      before = answers(folder)
      reply = commit(folder, requests_for(later.map(it => it.change())))
      before + [reply] + answers(folder)
    })

    expect replies[0] == replies[1]
  })
}

// The padding makes the upgrade take three steps.
fn padded_changes() -> List<Change> {
  padding = ".".repeat(64 << 10)
  [
    Change { id: "c", body: "hy\u{ad}phen{padding}" },
    Change { id: "b", body: "hyphen{padding}" },
    Change { id: "a", body: "hy\u{ad}phen" },
  ]
}

fn check_upgraded() {
  expect send("reader", "OPEN") == `OK {"version":1,"documents":3}`
  expect highlighted("reader", "hyphen") == ["c 0-7", "b 0-6", "a 0-7"]
  for change in padded_changes() {
    expect send("reader", "GET {change.id}") == "OK \{\"body\":\"{change.body else ""}\"}"
  }

  since = checkpoint()
  power_loss()
  start_on("data")
  expect not since.was_logged("indexing")
}

test "whatever interrupts an upgrade, it's finished by the next start, and no document changes" {
  with_old_data(padded_changes(), :by_spaces, () => {
    since = checkpoint()
    simulate(() => start_on("data"))

    // A simulation may start the server late, after start has returned.
    expect becomes_true(1m, () => since.output().contains("listening"))
    check_upgraded()
  })
}

test "an upgrade that fills the disk says so and fails, and is finished once there's room" {
  with_old_data(padded_changes(), :by_spaces, () => {
    since = checkpoint()
    set_disk_fault(:slow(1s))
    server = start_command("--listen 127.0.0.1:8090")
    expect becomes_true(1m, () => server.stderr().contains("indexing the documents again"))
    set_disk_fault(:full)
    expect server.wait_for_exit(1m) == 1
    expect server.stdout().is_empty()
    expect server.stderr().contains("can't finish indexing") and server.stderr().contains("full")

    set_disk_fault(:ok)
    start_on("data")
    expect since.was_logged("the index is up to date")
    check_upgraded()
  })
}

// ## Connections

test "a line that isn't a command closes the connection, and the lines after it aren't run" {
  with_server(() => {
    reply = write_bytes("stranger", "HELLO\nBEGIN\n", 1s)
    expect reply.bytes() == "{Refusal.unknown_command.reply()}\n"
    expect reply.is_closed()
  })
}

test "a commit is confirmed once it's saved, however long the next request takes" {
  with_server(() => {
    set_disk_fault(:slow(2s))
    requests = "BEGIN\n{fox}\nCOMMIT\nBEGIN\n{wolf}\nCOMMIT\n"
    replies =
      write_bytes_until("writer", requests, 1m, arrived => { arrived.bytes().contains("version") })

    expect replies.bytes().utf8_lossy().lines()
      == ["OK", "OK", `OK {"version":1,"documents":1}`, "OK", "OK"]
  })
}

test "a session lasts while it's used, and ends after half an hour of silence" {
  with_server(() => {
    _ = send("reader", "OPEN")
    for _ in 0..3 {
      wait(29m, jumps: 3)
      expect send("reader", "SEARCH fox") == `OK {"total":0}`
    }

    wait(31m, jumps: 3)
    expect write_bytes("reader", "", 1s).is_closed()
  })
}
