// A search's pages, scores and excerpts come from its view.
import tasks
import server/scenarios
import ../main { with_server, with_view_of }
import ../refusal { Refusal }
import ./client { commit, fox, page, put, search, send }

with scenarios

test "pages hold still while other clients add, replace and delete" {
  with_server(() => {
    _ = commit("writer", List.filled_by(5, i => put("d{i}", "fox {"den ".repeat(i)}")))
    _ = send("reader", "OPEN")
    expect search("reader", "fox") == ["d0", "d1", "d2", "d3", "d4"]
    before = page("reader", 0, 5).hits

    (during, _, _) = simulate(
      only: [],
      () => tasks.all(
        () => [0, 2, 4].flat_map(offset => page("reader", offset, 2).hits),
        () => commit("one", ["DELETE d0", put("d4", "fox fox fox")]),
        () => commit("two", ["DELETE d3", put("new", "fox fox")]),
      ),
    )
    expect during == before

    _ = search("reader", "fox")
    expect page("reader", 0, 5).hits == before
    _ = send("reader", "OPEN")
    expect search("reader", "fox") == ["d4", "new", "d1", "d2"]
  })
}

test "a word is as rare as it was when the view opened" {
  with_server(() => {
    _ = commit("writer", [put("a", "fox"), put("b", "fox"), put("c", "wolf")])
    _ = send("early", "OPEN")
    _ = commit("writer", [put("d", "wolf"), put("e", "wolf")])
    _ = send("late", "OPEN")
    expect search("early", "fox wolf") == ["c", "a", "b"]
    expect search("late", "fox wolf") == ["a", "b", "c", "d", "e"]
  })
}

test "a hit has its view's excerpt, with offsets in the original characters" {
  with_server(() => {
    _ = commit("writer", [`PUT a {"title":"Red","body":"Fox 🦊, RED fox"}`])
    _ = send("reader", `OPEN`)
    _ = commit("writer", [put("a", "red fox")])
    expect send("reader", `SEARCH "red fox"`) == `OK {"total":1}`

    excerpt = `{"field":"body","start":0,"end":14,"text":"Fox 🦊, RED fox",`
      + `"highlights":[{"start":7,"end":10},{"start":11,"end":14}]}`
    expect send("reader", "PAGE 0 1").ends_with(`"excerpt":` + excerpt + "}]}")
  })
}

test "a page past the end is empty" {
  with_server(() => {
    _ = commit("a", [fox])
    expect send("a", "OPEN\nSEARCH fox").ends_with(`OK {"total":1}`)
    expect send("a", "PAGE {each(1, 1 << 48)} 10") == `OK {"total":1,"hits":[]}`
  })
}

test "a search ends with its view, or when another is refused" {
  with_server(() => {
    _ = send("a", "OPEN\nSEARCH fox")
    _ = send("a", each("OPEN", "CLOSE", "SEARCH -fox"))
    expect send("a", "PAGE 0 10") == Refusal.no_search.reply()
  })
}

test "a hyphen excludes even straight after a closing quote, and an en dash doesn't" {
  documents = [put("party", "A Star Wars-themed party"), put("film", "Star Wars is a film")]
  with_view_of(documents, () => {
    expect search("reader", `"Star Wars"-themed`) == ["film"]
    expect search("reader", "\"Star Wars\" \u{2013}themed") == ["party", "film"]
  })
}
