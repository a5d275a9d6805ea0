// Ties go to the earlier document or passage, however the query is typed.
import server/scenarios
import ../main { with_server }
import ./client { commit, page, put, search, send }

with scenarios

fn fillers(count: Size, body: Str) -> List<Text> { List.filled_by(count, i => put("x{i}", body)) }

const tied_queries: List<Text> = [
  "blue fox snow red",
  "red fox snow blue",
  `"fox snow blue" "red fox snow"`,
]

test "documents that match equally well have the same score, and the earlier comes first" {
  with_server(() => {
    documents = [put("one", "red fox snow"), put("two", "fox snow blue")]
    _ = commit("a", documents + fillers(8, "fox and hen"))
    _ = send("a", "OPEN")
    for query in tied_queries {
      expect search("a", query)[..2] == ["one", "two"]
      hits = page("a", 0, 2).hits
      expect hits[0].score == hits[1].score and hits[0].score.to_fixed(7) == "3.5205547"
    }
  })
}

test "of passages that match equally well, the earlier is shown" {
  with_server(() => {
    one = `PUT one {"title":"red fox snow","body":"fox snow blue"}`
    _ = commit("a", [one, put("two", "snow fox")] + fillers(8, "fox"))
    _ = send("a", "OPEN")
    for query in tied_queries {
      expect search("a", query)[0] == "one"
      expect page("a", 0, 1).hits[0].excerpt?.field == "title"
    }
  })
}

test "documents tie whichever of their terms each amount comes from" {
  with_server(() => {
    bodies = [
      "a b b c c c", "a b b b c c", "a a b c c c", "a a b b b c", "a a a b c c", "a a a b b c",
    ]
    _ = commit("a", List.filled_by(6, i => put("p{i}", bodies[i])) + fillers(1, "z"))
    _ = send("a", "OPEN")
    var scores = List<F64>()
    for query in ["a b c", "a c b", "b a c", "b c a", "c a b", "c b a"] {
      expect search("a", query) == ["p0", "p1", "p2", "p3", "p4", "p5"]
      scores.extend(page("a", 0, 6).hits.map(hit => hit.score))
    }

    expect scores.all(score => score == scores[0]) and scores[0].to_fixed(7) == "0.7889200"
  })
}
