import tasks
import ./helpers { index_of, put }

fn ids(index: Index, text: Str) -> Text {
  rank(index, query.parse(text)).hits.map(hit => "{index.document(hit.number).id}").join(" ")
}

fn animals() -> Index {
  index_of([
    put("red", ["red fox"]),
    put("grey", ["grey fox"]),
    put("wolf", ["grey wolf"]),
    put("snow", ["snow fox"]),
  ])
}

test "an optional word is enough by itself, but only adds to the score beside a required one" {
  expect ids(animals(), "red wolf") == "red wolf"
  expect ids(animals(), "+fox grey") == "grey red snow"
  expect ids(animals(), "+fox +grey") == "grey"
  expect ids(animals(), "fox +panda") == ""
}

test "an exclusion removes a document, however well it matches" {
  expect ids(animals(), "+fox grey -grey") == "red snow"
  expect ids(animals(), `grey -"grey fox"`) == "wolf"
  expect ids(animals(), "+fox -fox") == ""
}

test "a rare word counts for more than a common one" {
  expect ids(animals(), "fox wolf") == "wolf red grey snow"
}

test "more occurrences and fewer other words both rank higher" {
  index = index_of([put("long", ["fox a b c"]), put("once", ["fox a"]), put("twice", ["fox fox"])])
  expect ids(index, "fox") == "twice once long"
}

test "ties go to the document that was put first, whatever the query's order" {
  index = index_of([put("c", ["x"]), put("b", ["y"]), put("a", ["z"]), put("c", ["x"])])
  expect ids(index, each("x y z", "z y x")) == "b a c"
}

test "an index with no words has no hits" {
  expect ids(Index(), "fox") == "" and ids(index_of([put("blank", [""])]), "fox") == ""
}

test "following the offsets gives each hit once, with no empty page at the end" {
  ranking = rank(animals(), query.parse("fox wolf"))
  size: PageSize = each(1, 2, 3, 4, 5)
  var seen = List<Hit>(), offset: Size = 0
  loop {
    (hits, next) = ranking.page(offset, size)
    expect 1 <= hits.size <= size
    seen.extend(hits)
    offset = next else break
  }

  expect seen == ranking.hits
}

// One word's places take at most 160 KB here, so there's room for a few such lists, but not for one
// for each word of the query.
test "the memory for ranking doesn't grow with the query" {
  cycle = each("a ", "a b ", "a a b ")
  index = index_of([put("dense", [cycle.repeat(20_000 / cycle.size)]), put("other", ["fox"])])
  phrase = cycle.repeat(2 * each(3, 21, 63) / cycle.size)
  term = "{each("", "+", "-")}\"{phrase}\" "
  text = "{term.repeat(each(1, 126 / phrase.size))}fox"
  found = tasks.isolated(limits: tasks.Limits { memory: 1 << 20 }, () => ids(index, text))
  expect found.contains("dense") == not term.starts_with("-")
}
