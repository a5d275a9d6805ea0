import ./helpers { apply, batch_of, delete, fields_of, index_of, put }
import ./view { View }

test "each word is indexed with its field and position" {
  index = index_of([put("a", ["Red fox", "the fox, the FOX"])])
  posting = index.postings.get(("fox", 0)) else panic("it has the word")
  expect posting.length == 6
  expect posting.places.map(place => (place.field, place.position)) == [(0, 1), (1, 1), (1, 3)]
}

test "a word's frequency counts documents, and not longer words that begin with it" {
  index = index_of([put("a", ["fox fox", "fox"]), put("b", ["fox"]), put("c", ["foxglove"])])
  expect index.frequency("fox") == 2 and index.frequency("fo") == 0
}

// The key of the Arabic ligature has spaces in it.
test "replacing or deleting a document leaves none of its words behind" {
  var index = index_of([put("a", ["red ﷺ fox"]), put("a", ["grey wolf cub"])])
  expect index.postings.all().keys() == [("cub", 1), ("grey", 1), ("wolf", 1)]
  expect index.total_length == 3

  apply(edit index, [delete("a")])
  expect index.postings.size() == 0 and index.total_length == 0 and index.find("a") is none
}

test "removing a document that has no words leaves the others alone" {
  index = index_of([put("a", ["fox"]), put("blank", ["..."]), delete("blank")])
  expect index.postings.all().keys() == [("fox", 0)] and index.document_count() == 1
}

test "a commit may remove 250,000 words" {
  var index = index_of([put("long", ["a ".repeat(250_000)])])
  apply(edit index, [put("short", ["a"])])
  var draft = copy index
  expect apply(edit draft, [delete("long"), delete("short")]) fails :too_large

  apply(edit index, [delete("long")])
  expect index.document_count() == 1
}

test "a phrase is found where its words follow one another in one field" {
  index = index_of([
    put("twice", ["Red fox, red fox"]),
    put("split", ["red", "fox"]),
    put("reversed", ["fox red"]),
    put("partial", ["red"]),
    put("once", ["wolf", "a red-fox"]),
  ])
  expect index.search(["red", "fox"])
    == [Found { number: 0, length: 4, count: 2 }, Found { number: 4, length: 4, count: 1 }]
  expect index.search(["red", "panda"]).is_empty()
}

// ## Indexing again

// Changes a document's text and leaves its postings, as if other rules had split it.
fn Index.misindex(edit self, number: Number, text: Str) {
  _ = @entries.update(number, (edit entry) => entry.document.fields = fields_of([text]))
}

fn stale_index() -> Index {
  var index =
    index_of([put("a", ["red fox"]), put("gone", []), put("b", ["red fox"]), delete("gone")])
  index.misindex(0, "redfox")
  index.misindex(2, "redfox")
  index
}

test "each step carries on from the last, and a document keeps its number" {
  var index = stale_index()
  index.reindex_some(1)
  expect not index.is_up_to_date()
  expect index.postings.all().keys() == [("fox", 2), ("red", 2), ("redfox", 0)]

  index.reindex_some(1)
  expect index.is_up_to_date()
  expect index.postings.all().keys() == [("redfox", 0), ("redfox", 2)]
  expect index.total_length == 2 and index.version == 1
  hits = View(Frozen.of(index)).search(query.parse("redfox")).page(0, 10, :plain).hits
  expect hits.map(hit => (hit.id, hit.excerpt?.text)) == [("a", "redfox"), ("b", "redfox")]
}

test "what a build with other rules indexed is done again, whether or not it finished" {
  var index = stale_index()
  index.word_rules = "those of another build"
  index.stale_from = each(none, some(1))
  expect not index.is_up_to_date()

  index.reindex_some(1_000)
  expect index.is_up_to_date()
  expect index.postings.all().keys() == [("redfox", 0), ("redfox", 2)]
}

test "a document that has gained more words than a commit may remove can be deleted by itself" {
  var index = index_of([put("long", []), put("short", ["a"])])
  index.misindex(0, "\u{2fa6}".repeat(250_001))
  index.reindex_some(1 << 20)
  expect index.total_length == 250_002

  var draft = copy index
  expect apply(edit draft, [delete("long"), delete("short")]) fails :too_large
  apply(edit index, [each(delete("long"), put("long", []))])
  expect index.total_length == 1
}

// ## What a commit costs

test "a batch copies each page that it changes once, however many of its rows it changes" {
  index = index_of(List.filled_by(320, i => put("d{i.zero_pad(3)}", ["fox"])))
  one = bytes_to_delete(index, ["d000"])
  expect one > 0 and bytes_to_delete(index, []) == 0
  expect bytes_to_delete(index, ["d000", "d001", "d000", "d027"]) == one

  // These pages have the same branches.
  page = bytes_to_delete(index, ["d000", "d100"]) - one
  expect page > 0 and bytes_to_delete(index, ["d000", "d100", "d200"]) == one + 2 * page
}

test "a page is as large as the rows that are on it, and not as the one that changes" {
  stub: Size = each(0, 13, 27)
  index = index_of(List.filled_by(28, i => {
    put("d{i}", [if i == stub { "" } else { ".".repeat(500) }])
  }))

  expect bytes_to_delete(index, ["d{stub}"]) > 27 * 500
}

test "deleting a document with no words counts as copying a page of postings too" {
  index = index_of([put("blank", ["..."]), put("fox", ["fox"])])
  expect bytes_to_delete(index, ["blank"]) == bytes_to_delete(index, ["fox"])
}

test "a batch costs each document that it removes once, and nothing for an id that isn't there" {
  index = index_of([put("a", ["red fox"])])
  once = index.cost_of(batch_of([delete("a")]))
  expect once.removed > 0 and once.added == 0
  expect index.cost_of(batch_of([delete("a"), delete("b"), delete("a")])) == once
}

test "a batch that removes too many words is too large, whatever it would cost" {
  var index = index_of([put("long", ["a ".repeat(250_000)])])
  apply(edit index, [put("short", ["a"])])
  expect index.cost_of(batch_of([delete("long")])).removed > 0
  expect index.cost_of(batch_of([delete("long"), delete("short")])) fails :too_large
}

fn bytes_to_delete(index: Index, ids: [Id]) -> Size {
  index.bytes_to_copy(batch_of(ids.map(id => delete(id))))
}
