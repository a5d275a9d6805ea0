import ./helpers
import ./view { View }

// A view of an index that has had this many commits.
fn kept_at(version: Int) -> Reading {
  var index = helpers.index_of([])
  for _ in 1..version { helpers.apply(edit index, []) }
  Reading(View(Frozen.of(index)))
}

fn token(number: Int) -> Token { number.zero_pad(32) }

test "a token works until the very moment that its seconds have passed" {
  var tokens = TokenTable()
  start = Clock.monotonic()
  tokens.keep(token(0), kept_at(1), 3, start)
  expect tokens.resume(token(0), start + 3s - 1us) is not none
  expect tokens.resume(token(0), start + 6s - 1us) is none
}

test "a token that's drawn twice keeps its first view" {
  var tokens = TokenTable()
  now = Clock.monotonic()
  tokens.keep(token(0), kept_at(1), 3, now)
  expect tokens.keep(token(0), kept_at(2), 3, now) fails :interrupted
  expect tokens.resume(token(0), now)?.view.version() == 1
}

test "only live tokens count toward the limit" {
  var tokens = TokenTable()
  start = Clock.monotonic()
  kept = kept_at(1)
  for i in 0..10_000 {
    tokens.keep(token(i), kept, if i == 7 { 1 } else { 60 }, start)
  }

  expect tokens.keep(token(10_000), kept, 60, start + 1s - 1us) fails :full
  tokens.keep(token(10_000), kept, 60, start + 1s)
  expect tokens.keep(token(10_001), kept, 60, start + 1s) fails :full
  for i in 0..=10_000 {
    expect (tokens.resume(token(i), start + 1s) is none) == (i == 7)
  }
}

test "KEPT has the first 100 tokens, whatever order their versions were kept in" {
  var tokens = TokenTable()
  now = Clock.monotonic()
  for i in 0..210 { tokens.keep(token(i), kept_at(3 - i % 3), 60, now) }
  tokens.release(token(2))

  listing = tokens.list(now)
  expected = List.filled_by(69, i => 3 * i + 5) + List.filled_by(31, i => 3 * i + 1)
  expect listing.total == 209
  expect listing.tokens.map(it => it.token) == expected.map(token)
}

// ## A plain model

type Small = Int where 1 <= it <= 3

// Picks one of the tokens that have been given, counting back from the latest.
type Age = Int where 0 <= it <= 3

type Step =
  | keep(version: Small, seconds: Small)
  | resume(Age)
  | release(Age)
  | pass(half_seconds: Small)
  | drop_ended

data Promise { token: Token, version: Int, seconds: Int, ms_left: Int }

test "the table agrees with a plain list of promises" (steps: List<Step>) {
  var tokens = TokenTable(), model = List<Promise>(), now = Clock.monotonic(), given = 0
  for step in steps {
    match step {
      :keep(version, seconds) => {
        given += 1
        tokens.keep(token(given), kept_at(version), seconds, now)
        model.push(Promise { token: token(given), version, seconds, ms_left: 1_000 * seconds })
      }
      :resume(back) => {
        asked = token(given - back)
        expect tokens.resume(asked, now)?.view.version()
          == model.first_where(it => it.token == asked)?.version
        for edit it in model {
          if it.token == asked { it.ms_left = 1_000 * it.seconds }
        }
      }
      :release(back) => {
        tokens.release(token(given - back))
        model.retain(it => it.token != token(given - back))
      }
      :pass(half_seconds) => {
        now += 500ms * half_seconds
        for edit it in model { it.ms_left -= 500 * half_seconds }
        model.retain(it => it.ms_left > 0)
      }
      :drop_ended => {
        tokens.drop_ended(now)
        expect tokens.entries.size == model.size
      }
    }

    listed = model.sorted_by(it => it.version).first_items(100).map(it => {
      Listed { token: it.token, version: it.version, seconds_left: it.ms_left.ceil_div(1_000) }
    })

    expect tokens.list(now) == Listing { total: model.size, tokens: listed }
  }
}
