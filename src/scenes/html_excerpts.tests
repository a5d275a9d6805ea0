// PAGE gives each excerpt as HTML too, if it's asked to.
import json
import server/scenarios
import ../main { with_server, with_view_of }
import ../refusal { Refusal }
import ../view { Page }
import ./client { commit, keep, page, put, send, start_search }

with scenarios

const hare = "\n  Snow hides\r\n\tthe   hare.\n"

const html_documents: List<Text> = [
  put("fox", "The red fox hunts in deep snow."),
  put("hare", hare),
  put("city", "🦊 東京 Straße, 5\u{a0}km"),
  put("long", "first{" one".repeat(60)} wolf{" two".repeat(60)} last."),
]

// Returns each hit's id, excerpt offsets and html, as in `a 0-3 <mark>fox</mark>`. It checks that
// the page is otherwise the same as one that's asked for without html.
fn html_hits(connection: Str, offset: Int = 0, size: Int = 10) -> List<Text> {
  var reply = send(connection, "PAGE {offset} {size} html"), lines = List<Text>()
  for hit in json.decode<Page>(reply.trim_prefix("OK ")).hits {
    excerpt = hit.excerpt else panic("a hit has an excerpt")
    html = excerpt.html else panic("html was asked for")
    lines.push("{hit.id} {excerpt.start}-{excerpt.end} {html}")
    reply = reply.replace_first(`,"html":` + json.quote(html), "")
  }

  expect send(connection, "PAGE {offset} {size}") == reply
  lines
}

fn search_html(connection: Str, query: Str) -> List<Text> {
  start_search(connection, query)
  html_hits(connection)
}

test "each highlight has its own mark" {
  with_view_of(html_documents, () => {
    expect search_html("reader", `hunts "red fox"`)
      == ["fox 0-31 The <mark>red</mark> <mark>fox</mark> <mark>hunts</mark> in deep snow."]
    expect search_html("reader", "東京 STRASSE km")
      == ["city 0-17 🦊 <mark>東</mark><mark>京</mark> <mark>Straße</mark>, 5\u{a0}<mark>km</mark>"]
  })
}

test "whitespace is tidied in html, and left alone in the text and offsets" {
  with_view_of(html_documents, () => {
    expect send("reader", "SEARCH snow hare") == `OK {"total":2}`
    first = send("reader", "PAGE 0 1 html")
    expect first.starts_with(`OK {"total":2,"hits":[{"id":"hare",`)
    expect first.ends_with(
      `"start":0,"end":28,"text":`
        + json.quote(hare)
        + `,"highlights":[{"start":3,"end":7},{"start":22,"end":26}],`
        + `"html":"<mark>Snow</mark> hides the <mark>hare</mark>."}}],"next":1}`
    )

    expect html_hits("reader", 1, 1) == ["fox 0-31 The red fox hunts in deep <mark>snow</mark>."]
    expect send("reader", "PAGE 1 1 html").ends_with(`."}}]}`)
    expect send("reader", "PAGE 2 1 html") == `OK {"total":2,"hits":[]}`
  })
}

test "html has an ellipsis at each end where the excerpt was cut short" {
  with_view_of(html_documents, () => {
    expect search_html("reader", "wolf")
      == ["long 150-346 …{" one".repeat(24)} <mark>wolf</mark>{" two".repeat(24)} …"]
    expect search_html("reader", "first") == ["long 0-197 <mark>first</mark>{" one".repeat(48)} …"]
    expect search_html("reader", "last") == ["long 299-496 …{" two".repeat(48)} <mark>last</mark>."]
  })
}

test "an excerpt may be cut at an apostrophe" {
  ones = " one".repeat(47)
  with_view_of([put("a", "kiwi{ones} you can't take it")], () => {
    expect search_html("reader", "kiwi") == ["a 0-200 <mark>kiwi</mark>{ones} you can …"]
  })
}

test "only html is escaped, and it keeps a character that changes the direction of text" {
  with_view_of(["PUT <b> \{\"<i>\":\"owl \u{202e}<x>\"}"], () => {
    start_search("reader", "owl")
    expect html_hits("reader", 0, 1) == ["<b> 0-8 <mark>owl</mark> \u{202e}&lt;x&gt;"]
    excerpt = page("reader", 0, 1).hits[0].excerpt else panic("a hit has an excerpt")
    expect excerpt.field == "<i>" and excerpt.text == "owl \u{202e}<x>"
  })
}

test "html is of the excerpt's own field, and has none of the document's markup" {
  with_server(() => {
    _ = commit("a", [`PUT a {"title":"A longer title than the body","body":"<b>R&D</b> amp"}`])
    _ = send("a", "OPEN")
    expect search_html("a", "d amp")
      == ["a 0-14 &lt;b&gt;R&amp;<mark>D</mark>&lt;/b&gt; <mark>amp</mark>"]
  })
}

test "anything but html after a page's size is refused, even with no search" {
  with_view_of(html_documents, () => {
    before = search_html("reader", "last")
    for rest in ["0 10 HTML", "0 10 text", "0 10 html html", "0 html", "0 101 html"] {
      expect send("reader", "PAGE {rest}") == Refusal.bad_page.reply()
    }

    expect html_hits("reader") == before
    expect send("new", "PAGE 0 10 html") == Refusal.no_search.reply()
    expect send("new", "PAGE 0 10 text") == Refusal.bad_page.reply()
  })
}

test "a resumed search has the html of its own view" {
  with_view_of(html_documents, () => {
    _ = send("reader", "SEARCH hare")
    token = keep("reader", 600, version: 1, documents: 4)
    _ = commit("other", [put("hare", "A brown hare")])
    _ = send("other", "RESUME {token}")
    expect html_hits("other") == ["hare 0-28 Snow hides the <mark>hare</mark>."]
    expect html_hits("reader") == html_hits("other")

    _ = send("other", "OPEN")
    expect search_html("other", "hare") == ["hare 0-12 A brown <mark>hare</mark>"]
  })
}
