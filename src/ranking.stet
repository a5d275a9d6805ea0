// Decides which documents match a query, puts them in order, and cuts them into pages.
import ./index { Index, Number }
import ./query { Phrase, Query, Term }
import ./scoring { Points }

pub data Hit { number: Number, score: F64 }

// The matching documents, best first.
pub type Ranking { pub readonly hits: List<Hit> }
  // No document is in it twice.
  claim every i in 0..@hits.size {
    every j in i + 1..@hits.size { @hits[i].number != @hits[j].number }
  }
  // No hit comes before one with a higher score, or before an earlier document with the same score.
  claim every i in 0..@hits.size {
    every j in i + 1..@hits.size {
      not (@hits[i].score < @hits[j].score)
        and if @hits[i].score == @hits[j].score { @hits[i].number < @hits[j].number }
    }
  }

pub type PageSize = Int where 1 <= it <= 100

// Returns the hits that come after the first `offset`, and the next page's offset if any are left.
pub fn Ranking.page(self, offset: Size, size: PageSize) -> ([Hit], Size?) {
  // **Paging.** Each page carries on from the one before, and only the last has no next offset.
  claim if offset <= @hits.size {
    identical(@hits[..offset] + result.0, @hits[..result.1 else @hits.size])
  }

  // So that paging ends, every page before the last is full.
  claim if result.1 is some(next) { next == offset + size and next < @hits.size }
  claim result.0.size <= size

  start = min(offset, @hits.size)
  end = min(start + size, @hits.size)
  (@hits[start..end], if end < @hits.size { end } else { none })
}

// A document's score so far, and how many of the required terms it has.
data Tally { points: Points = 0, required: Size = 0 }

pub spec fn Ranking.has(self, number: Number) -> Bool {
  any hit in @hits { hit.number == number }
}

// Whether a document has any of some terms, and how many of the required ones it has.
spec fn has_any(index: Index, number: Number, terms: [Term]) -> Bool {
  any term in terms { index.has_phrase(number, term.phrase) }
}

spec fn required_in(index: Index, number: Number, terms: [Term]) -> Int {
  terms.count(term => term.role is :required and index.has_phrase(number, term.phrase))
}

// Whether there's a right tally for each document that has any of some terms, and for no other.
spec fn are_tallied(tallies: Map<Number, Tally>, index: Index, terms: [Term]) -> Bool {
  every number: Number {
    tallies.has(number) == has_any(index, number, terms)
      and (tallies.get(number)?.required else 0) == required_in(index, number, terms)
  }
}

pub fn rank(index: Index, query: Query) -> Ranking {
  // It has every document that matches, and nothing else.
  claim if index.is_valid() {
    every number: Number {
      result.has(number) == (index.at(number) is some(document) and query.matches(document))
    }
  }

  var tallies = tally_sought(index, query)
  spec sought = tallies
  for done, phrase in query.excluded {
    invariant every number, tally in tallies { sought.get(number)?.required == tally.required }
    invariant if index.is_valid() {
      every number: Number {
        tallies.has(number)
          == (sought.has(number)
            and every other in query.excluded[..done] { not index.has_phrase(number, other) })
      }
    }

    spec earlier = tallies
    excluded = index.search(phrase)
    for at, found in excluded {
      invariant every number, tally in tallies { sought.get(number)?.required == tally.required }
      invariant every number: Number {
        tallies.has(number)
          == (earlier.has(number) and not excluded[..at].any(it => it.number == number))
      }

      tallies.swap_remove(found.number)
    }
  }

  required = query.sought.count(term => term.role is :required)
  prove every number: Number {
    if index.at(number) is some(document) and query.matches(document) {
      has_any(index, number, query.sought) and required_in(index, number, query.sought) == required
    }
  }

  tallies.retain((_, tally) => tally.required == required)
  in_order(tallies)
}

// A phrase weighs as much as its words do together.
pub fn weight(index: Index, phrase: Phrase) -> Points {
  rarities_of(index, phrase).sum(rarity => scoring.to_points(rarity))
}

fn rarities_of(index: Index, phrase: Phrase) -> List<F64> {
  phrase.map(key => scoring.rarity(index.frequency(key), index.document_count()))
}

fn tally_sought(index: Index, query: Query) -> Map<Number, Tally> {
  claim if index.is_valid() { are_tallied(result, index, query.sought) }

  documents = index.document_count()
  var tallies = Map<Number, Tally>()
  for done, term in query.sought {
    invariant if index.is_valid() { are_tallied(tallies, index, query.sought[..done]) }

    rarities = rarities_of(index, term.phrase)
    spec earlier = tallies
    holders = index.search(term.phrase)
    for at, found in holders {
      invariant every number: Number {
        is_counted = holders[..at].any(it => it.number == number)
        tallies.has(number) == (earlier.has(number) or is_counted)
          and (tallies.get(number)?.required else 0)
            == (earlier.get(number)?.required else 0)
              + if is_counted and term.role is :required { 1 } else { 0 }
      }

      // Each word is rounded by itself, so it adds the same in a phrase as it does alone.
      strength = scoring.strength(found.count, found.length, index.total_length, documents)
      edit tally = tallies.get_or_insert(found.number, Tally {})
      tally.points += rarities.sum(rarity => scoring.to_points(rarity * strength))
      if term.role is :required { tally.required += 1 }
    }
  }

  tallies
}

// Of two documents with the same score, the one that was put earlier comes first.
fn in_order(tallies: Map<Number, Tally>) -> Ranking {
  // Sorting neither loses a document nor adds one.
  claim every number, _ in tallies {
    any hit in result.hits { hit.number == number }
  }

  claim every hit in result.hits { tallies.has(hit.number) }

  var hits = tallies.map((number, tally) => Hit { number, score: scoring.to_score(tally.points) })
  hits.sort_by(hit => (-hit.score, hit.number))
  Ranking { hits }
}
