import ./helpers { apply, delete, fields_of, index_of, put }
import ./view { View }

test "each word is indexed with its field and position" {
  index = index_of([put("a", ["Red fox", "the fox, the FOX"])])
  posting = index.postings.get(("fox", 0)) else panic("it has the word")
  expect posting.length == 6
  expect posting.places.map(place => (place.field, place.position)) == [(0, 1), (1, 1), (1, 3)]
}

test "a word's frequency counts documents, and not longer words that begin with it" {
  index = index_of([put("a", ["fox fox", "fox"]), put("b", ["fox"]), put("c", ["foxglove"])])
  expect index.frequency("fox") == 2 and index.frequency("fo") == 0
}

// The key of the Arabic ligature has spaces in it.
test "replacing or deleting a document leaves none of its words behind" {
  var index = index_of([put("a", ["red ﷺ fox"]), put("a", ["grey wolf cub"])])
  expect index.postings.all().keys() == [("cub", 1), ("grey", 1), ("wolf", 1)]
  expect index.total_length == 3

  apply(edit index, [delete("a")])
  expect index.postings.size() == 0 and index.total_length == 0 and index.find("a") is none
}

// The proofs don't cover such an index, since its postings don't agree with its text.
test "a document that an older build split differently is found by its old words until it's put" {
  var index = index_of([put("a", ["red fox"])])
  _ = index.entries.update(0, (edit entry) => entry.document.fields = fields_of(["redfox"]))
  hits = View(Frozen.of(copy index)).search(query.parse("fox")).page(0, 10).hits
  expect hits.size == 1 and hits[0].id == "a" and hits[0].excerpt is none

  apply(edit index, [put("a", ["redfox"])])
  expect index.postings.all().keys() == [("redfox", 1)] and index.total_length == 1
}

test "removing a document that has no words leaves the others alone" {
  index = index_of([put("a", ["fox"]), put("blank", ["..."]), delete("blank")])
  expect index.postings.all().keys() == [("fox", 0)] and index.document_count() == 1
}

test "a commit may remove 250,000 words" {
  var index = index_of([put("long", ["a ".repeat(250_000)])])
  apply(edit index, [put("short", ["a"])])
  var draft = copy index
  expect apply(edit draft, [delete("long"), delete("short")]) fails :too_large

  apply(edit index, [delete("long")])
  expect index.document_count() == 1
}

test "a phrase is found where its words follow one another in one field" {
  index = index_of([
    put("twice", ["Red fox, red fox"]),
    put("split", ["red", "fox"]),
    put("reversed", ["fox red"]),
    put("partial", ["red"]),
    put("once", ["wolf", "a red-fox"]),
  ])
  expect index.search(["red", "fox"])
    == [Found { number: 0, length: 4, count: 2 }, Found { number: 4, length: 4, count: 1 }]
  expect index.search(["red", "panda"]).is_empty()
}
