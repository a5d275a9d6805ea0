// A reader's view: the index as it stood at one moment. Every read goes through here, and none of
// them may use a port, so they have no way to see a later commit.
import json { Json }
import ./document { Document, Id }
import ./excerpt { Excerpt, Sought }
import ./index { Index }
import ./query { Query }
import ./ranking { Hit, PageSize, Ranking }

pub type View { index: Frozen<Index> }

// A search keeps its view's index, so its hits can't be looked up in any other.
pub type Search { index: Frozen<Index>, sought: List<Sought>, ranking: Ranking }

// `next` is the offset of the following page, unless this is the last.
pub data Page is Json { total: Size, hits: List<ShownHit>, next: Size? }

// A hit only lacks an excerpt if it was indexed by a build that split its words differently.
pub data ShownHit is Json { id: Text, score: F64, excerpt: Excerpt? }

pub fn View.new(take index: Frozen<Index>) -> View { View { index } }

pub fn View.get(self, id: Id) -> Document? uses nothing { @index.find(id) }

pub fn View.search(self, query: Query) -> Search uses nothing {
  sought = query.sought.map(term => {
    Sought { phrase: term.phrase, weight: ranking.weight(@index, term.phrase) }
  })

  Search { index: @index, sought, ranking: ranking.rank(@index, query) }
}

pub fn Search.total(self) -> Size { @ranking.hits.size }

pub fn Search.page(self, offset: Size, size: PageSize) -> Page uses nothing {
  (hits, next) = @ranking.page(offset, size)
  Page { total: @total(), hits: hits.map(hit => @show(hit)), next }
}

fn Search.show(self, hit: Hit) -> ShownHit {
  Document { id, fields } = @index.document(hit.number)
  ShownHit { id, score: hit.score, excerpt: excerpt.best(fields, @sought) }
}
