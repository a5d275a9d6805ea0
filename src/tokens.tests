import ./helpers

// A view of an index that has had this many commits.
fn kept_at(version: Int) -> Kept {
  var index = helpers.index_of([])
  for _ in 1..version { helpers.apply(edit index, []) }
  Kept(View(Frozen.of(index)), none)
}

fn token(number: Int) -> Token { number.zero_pad(32) }

test "a token works until the very moment that its seconds have passed" {
  var tokens = TokenTable()
  start = Clock.monotonic()
  tokens.keep(token(0), kept_at(1), 3, start)
  expect tokens.resume(token(0), start + 3s - 1us) is not none
  expect tokens.resume(token(0), start + 6s - 1us) is none
}

test "a token that's drawn twice keeps its first view" {
  var tokens = TokenTable()
  now = Clock.monotonic()
  tokens.keep(token(0), kept_at(1), 3, now)
  expect tokens.keep(token(0), kept_at(2), 3, now) fails :interrupted
  expect tokens.resume(token(0), now)?.view.version() == 1
}

test "only live tokens count toward the limit" {
  var tokens = TokenTable()
  start = Clock.monotonic()
  kept = kept_at(1)
  for i in 0..10_000 {
    tokens.keep(token(i), kept, if i == 7 { 1 } else { 60 }, start)
  }

  expect tokens.keep(token(10_000), kept, 60, start + 1s - 1us) fails :full
  tokens.keep(token(10_000), kept, 60, start + 1s)
  expect tokens.keep(token(10_001), kept, 60, start + 1s) fails :full
  for i in 0..=10_000 {
    expect (tokens.resume(token(i), start + 1s) is none) == (i == 7)
  }
}
