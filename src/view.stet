// A reader's view: the index as it stood at one moment. Every read goes through here, and none of
// them may use a port, so they have no way to see a later commit.
import json { Json }
import ./document { Document, Id }
import ./excerpt { Excerpt, Sought }
import ./index { Index, Number }
import ./query { Query }
import ./ranking { Hit, PageSize, Ranking }

pub type View { index: Frozen<Index> }

// A search keeps its view's index, so its hits can't be looked up in any other.
pub type Search { index: Frozen<Index>, sought: List<Sought>, ranking: Ranking }
  // Each hit has something to highlight.
  claim if @index.is_valid() {
    every hit in @ranking.hits {
      any term in @sought { @index.has_phrase(hit.number, term.phrase) }
    }
  }

// Whether a page's excerpts also come as HTML.
pub type Format = plain | html

// `next` is the offset of the following page, unless this is the last.
pub data Page is Json { total: Size, hits: List<ShownHit>, next: Size? }

// Every hit has an excerpt, since the index agrees with the documents' text.
pub data ShownHit is Json { id: Id, score: F64, excerpt: Excerpt? }

pub fn View.new(take index: Frozen<Index>) -> View { View { index } }

pub spec fn Search.is_of(self, view: View) -> Bool { identical(@index, view.index) }

pub fn View.version(self) -> Int { @index.version }

pub fn View.document_count(self) -> Size { @index.document_count() }

pub fn View.get(self, id: Id) -> Document? uses nothing { @index.find(id) }

// The ids of all of a search's hits, best first.
spec fn Search.ids(self) -> [Text] { @ranking.hits.map(hit => id_of(@index, hit.number)) }

spec fn id_of(index: Index, number: Number) -> Text {
  if index.at(number) is some(document) { document.id } else { "" }
}

// **Paging.** The hits are the ids of the matching documents, once each, and what's highlighted is
// what the query seeks.
pub spec fn Search.answers(self, query: Query) -> Bool {
  @sought.size == query.sought.size
    and (every i, term in query.sought { @sought[i].phrase == term.phrase })
    and if @index.is_valid() {
      (every id: Id {
        @ids().has(id) == (@index.named(id) is some(document) and query.matches(document))
      })
        and every j, id in @ids() {
          every i in 0..j { @ids()[i] != id }
        }
    }
}

pub fn View.search(self, query: Query) -> Search uses nothing {
  claim result.is_of(self) and result.answers(query)

  sought = query.sought.map(term => {
    Sought { phrase: term.phrase, weight: ranking.weight(@index, term.phrase) }
  })

  Search { index: @index, sought, ranking: ranking.rank(@index, query) }
}

pub fn Search.total(self) -> Size { @ranking.hits.size }

pub fn Search.page(self, offset: Size, size: PageSize, format: Format) -> Page uses nothing {
  // **Paging.** A page has the next `size` of the search's ids, or all that are left, and says
  // where the rest begin.
  claim result.total == @ids().size
  claim result.hits.map(hit => hit.id)
    == @ids()[min(offset, result.total)..min(offset + size, result.total)]
  claim match result.next {
    some(next) => next == offset + size and next < result.total
    none => offset + size >= result.total
  }

  // Each hit shows the score that it was ranked by.
  claim every i, hit in result.hits { identical(hit.score, @ranking.hits[offset + i].score) }

  // **Highlights.** Each hit has an excerpt, from the document that has its id.
  claim if @index.is_valid() {
    every hit in result.hits { @is_excerpt_right(hit) }
  }

  // **HTML.** Each excerpt has html just if that was asked for, and nothing else depends on it.
  claim every i, hit in result.hits {
    hit.is_in(format)
      and hit.plain_excerpt()
        == excerpt.best(@index.document(@ranking.hits[offset + i].number).fields, @sought)
  }

  (hits, next) = @ranking.page(offset, size)
  Page { total: @total(), hits: hits.map(hit => @show(hit, format)), next }
}

spec fn Search.is_excerpt_right(self, hit: ShownHit) -> Bool {
  @index.named(hit.id) is some(document)
    and hit.excerpt is some(shown)
    and any field in document.fields { excerpt.is_faithful(shown, field, @sought) }
}

spec fn ShownHit.is_in(self, format: Format) -> Bool {
  if @excerpt is some(shown) {
    match format {
      :plain => shown.html is none
      :html => shown.has_safe_html()
    }
  }
}

spec fn ShownHit.plain_excerpt(self) -> Excerpt? {
  @excerpt.map(it => Excerpt { ..it, html: none })
}

fn Search.show(self, hit: Hit, format: Format) -> ShownHit {
  claim result.id == id_of(@index, hit.number) and identical(result.score, hit.score)
  claim if @index.is_valid() and @ranking.has(hit.number) { @is_excerpt_right(result) }
  claim result.is_in(format)
  claim result.plain_excerpt() == excerpt.best(@index.document(hit.number).fields, @sought)

  Document { id, fields } = @index.document(hit.number)
  var best = excerpt.best(fields, @sought)
  if format is :html and edit best is some(shown) { shown.add_html(fields) }
  ShownHit { id, score: hit.score, excerpt: best }
}
