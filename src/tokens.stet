// The views and searches that are kept for any connection to resume, each under a token.
//
// Every connection shares the table, so a panic while it's being edited would end the server.
must only panic explicitly

import codec
import json { Json }
import tasks
import ./reading { Reading }
import ./refusal { Refusal }

const max_tokens = 10_000
const max_listed = 100
const sweep_interval = 1s

pub type Token = Text where it.size == 32
pub type Seconds = Int where 1 <= it <= 86_400

// Entries are numbered in the order that they're kept.
data Entry { kept: Reading, number: Int, lifetime: Duration, ends: MonotonicTime }

fn Entry.is_live(self, now: MonotonicTime) -> Bool { now < @ends }

pub type TokenTable { entries: Map<Token, Entry> = Map(), next_number: Int = 0 }
  claim @entries.size <= 10_000

  // **Tokens.** Whatever is done to the table, a token that stays in it holds what it held.
  claim every method except [keep] {
    every token, entry in @entries {
      (old @entries).get(token) is some(was)
        and identical(entry.kept, was.kept)
        and entry.lifetime == was.lifetime
    }
  }

// Whether a token that's live in `earlier` is just as it was.
spec fn TokenTable.preserves(self, earlier: TokenTable, token: Token, now: MonotonicTime) -> Bool {
  if earlier.entries.get(token) is some(was) and now < was.ends {
    identical(@entries.get(token), was)
  }
}

pub shared port Tokens = TokenTable { has_view_before, keep, resume, release, list, drop_ended }

pub fn TokenTable.new() -> TokenTable { TokenTable {} }

fn TokenTable.has_view_before(self, version: Int) -> Bool {
  @entries.any((_, entry) => entry.kept.view.version() < version)
}

// With 128 random bits, a token can't be guessed, and nothing has to be saved to avoid a repeat.
pub fn draw() -> Token {
  Token.of(codec.hex(Random.bytes(16))) else panic("a byte is two digits")
}

fn TokenTable.keep(
  edit self,
  token: Token,
  take kept: Reading,
  seconds: Seconds,
  now: MonotonicTime,
) fails Refusal {
  // **Tokens.** It holds what it was given, for as long as was asked.
  claim if succeeds {
    @entries.get(token) is some(entry)
      and identical(entry.kept, old kept)
      and entry.lifetime == Duration.from_seconds(seconds)
      and entry.ends == now + entry.lifetime
  }

  // No token is ended or changed to make room, and no other is added or brought back.
  claim every other: Token { @preserves(old self, other, now) }
  claim every other, entry in @entries {
    (succeeds and other == token) or identical((old @entries).get(other), entry)
  }

  if @entries.size >= max_tokens { @drop_ended(now) }
  if @entries.size >= max_tokens { fail Refusal.full }

  // Even if the same token were drawn twice, it mustn't come to mean another view.
  if @entries.has(token) { fail Refusal.interrupted }

  lifetime = Duration.from_seconds(seconds)
  @entries[token] = Entry { kept, number: @next_number, lifetime, ends: now + lifetime }
  @next_number += 1
}

fn TokenTable.resume(edit self, token: Token, now: MonotonicTime) -> Reading? {
  // **Tokens.** A live token gives what it holds, and starts its time again. Any other gives
  // nothing, and stays ended.
  claim if (old @entries).get(token) is some(was) and now < was.ends {
    identical(result, was.kept) and @entries.get(token)?.ends == now + was.lifetime
  } else {
    result is none and identical(@entries, old @entries)
  }

  claim every other: Token {
    other == token or identical(@entries.get(other), (old @entries).get(other))
  }

  edit entry = @entries.get(token) else return none
  if not entry.is_live(now) { return none }
  entry.ends = now + entry.lifetime
  entry.kept
}

fn TokenTable.release(edit self, token: Token) {
  claim not @entries.has(token)
  claim every other: Token {
    other == token or identical(@entries.get(other), (old @entries).get(other))
  }

  @entries.swap_remove(token)
}

fn TokenTable.drop_ended(edit self, now: MonotonicTime) {
  // **Tokens.** It drops every token that has ended, and no other.
  claim every _, entry in @entries { now < entry.ends }
  claim every token: Token { @preserves(old self, token, now) }

  @entries.retain((_, entry) => entry.is_live(now))
  @entries.shrink_to_fit()
}

// Frees what ended tokens held, even if no request comes. It runs until it's canceled.
pub fn sweep() {
  while tasks.sleep(sweep_interval) is :woke { Tokens.drop_ended(Clock.monotonic()) }
}

// ## Listing

pub data Listing is Json { total: Size, tokens: List<Listed> }
pub data Listed is Json { token: Token, version: Int, seconds_left: Int }

// This has to work when memory is short, so it holds only the first tokens, and doesn't sort all.
fn TokenTable.list(self, now: MonotonicTime) -> Listing {
  var first = List<((Int, Int), Listed)>()
  for token, entry in @entries {
    rank = (entry.kept.view.version(), entry.number)
    at = first.partition_point(((other, _)) => other < rank)
    if at < max_listed and entry.is_live(now) {
      seconds_left = (entry.ends - now).round_up(1s).seconds()
      first.insert(at, (rank, Listed { token, version: rank.0, seconds_left }))
      first.truncate(max_listed)
    }
  }

  total = @entries.count((_, entry) => entry.is_live(now))
  Listing { total, tokens: first.map(((_, listed)) => listed) }
}
