// Decides which documents match a query, puts them in order, and cuts them into pages.
import ./index { Index, Number }
import ./query { Phrase, Query }
import ./scoring

pub data Hit { number: Number, score: F64 }

// The matching documents, best first.
pub type Ranking { pub readonly hits: List<Hit> }
  // No document is in it twice.
  claim every i in 0..@hits.size {
    every j in i + 1..@hits.size { @hits[i].number != @hits[j].number }
  }

pub type PageSize = Int where 1 <= it <= 100

// Returns the hits that come after the first `offset`, and the next page's offset if any are left.
pub fn Ranking.page(self, offset: Size, size: PageSize) -> ([Hit], Size?) {
  // **Paging.** Each page carries on from the one before, and only the last has no next offset.
  claim if offset <= @hits.size {
    identical(@hits[..offset] + result.0, @hits[..result.1 else @hits.size])
  }

  // So that paging ends, every page before the last is full.
  claim if result.1 is some(next) { next == offset + size and next < @hits.size }
  claim result.0.size <= size

  start = min(offset, @hits.size)
  end = min(start + size, @hits.size)
  (@hits[start..end], if end < @hits.size { end } else { none })
}

// A document's score so far, and how many of the required terms it has.
data Tally { score: F64 = 0.0, required: Size = 0 }

// A document matches if it has some term that's sought, every required one and no excluded one.
pub fn rank(index: Index, query: Query) -> Ranking {
  var tallies = tally_sought(index, query)
  for phrase in query.excluded {
    for found in index.search(phrase) { tallies.swap_remove(found.number) }
  }

  required = query.sought.count(term => term.role is :required)
  tallies.retain((_, tally) => tally.required == required)
  in_order(tallies)
}

// A phrase weighs as much as its words do together.
pub fn weight(index: Index, phrase: Phrase) -> F64 {
  var total = 0.0
  for key in phrase {
    total += scoring.rarity(index.frequency(key), index.document_count())
  }

  total
}

fn tally_sought(index: Index, query: Query) -> Map<Number, Tally> {
  // This is only used if a word is found, so neither number is 0.
  average_length = F64(index.total_length) / F64(index.document_count())
  var tallies = Map<Number, Tally>()
  for term in query.sought {
    term_weight = weight(index, term.phrase)
    for found in index.search(term.phrase) {
      edit tally = tallies.get_or_insert(found.number, Tally {})
      tally.score += term_weight * scoring.strength(found.count, found.length, average_length)
      if term.role is :required { tally.required += 1 }
    }
  }

  tallies
}

// Of two documents with the same score, the one that was put earlier comes first.
fn in_order(tallies: Map<Number, Tally>) -> Ranking {
  // Sorting neither loses a document nor adds one.
  claim every number, _ in tallies {
    any hit in result.hits { hit.number == number }
  }

  claim every hit in result.hits { tallies.has(hit.number) }

  var hits = tallies.map((number, tally) => Hit { number, score: tally.score })
  hits.sort_by(hit => (-hit.score, hit.number))
  Ranking { hits }
}
