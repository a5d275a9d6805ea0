// Decides whether there's memory for a commit, or for a PUT.
//
// A commit copies each page of the index that it changes, even to delete from it, and can't be
// stopped partway. The old pages are freed unless a view has them, but the holes that they leave
// still count as memory in use.
import runtime
import serving
import tasks
import server/config
import server/slots
import ./batch { Batch }
import ./index { database }
import ./open_views { OpenViews }
import ./pages { Cost }
import ./refusal { Refusal }
import ./tokens { Tokens }

// These are percentages of the memory limit. Deleting stops short of where PUTs do.
const full_at = 70  // as in config.has_memory_for_growth
const max_after_removing = 73
const max_after_adding = 75  // The store adds nothing beyond this.

// With no old view, a commit fills the holes that the last one left, so memory doesn't creep up.
// A modest one may then go further, which is how a full server is emptied.
const modest_size = 11
const max_during_modest = 86

// With what requests have while they run. The runtime stops the larger ones at about this point.
const max_with_requests = 90

// What the commits that are being saved together may need between them.
const shared_size = 4

// When memory is short, a task that holds much of it is stopped, and a session that's stopped loses
// its view. So whatever may be large is made in a task of its own, and then kept in a Frozen, which
// counts as the server's memory and not the session's.
pub fn within_memory<T: Copy + Owned>(work: concurrent fn() -> T fails Refusal) -> T fails Refusal {
  tasks.isolated(work) catch tasks.StopReport(report) {
    match report.reason {
      :memory => fail Refusal.full
      :cpu | :canceled | :shutdown => fail Refusal.interrupted
      :panic => panic("a request panicked")
    }
  }
}

// In bytes. `lasting` leaves out what requests have while they run, and `all` doesn't.
data Memory { limit: Size, lasting: Size, all: Size }

// A test has no limit, and doesn't count what's in use.
fn Memory.now() -> Memory {
  Memory {
    limit: runtime.read(:memory_limit) else Size.largest(),
    lasting: runtime.read(:memory_long_lived) else 0,
    all: runtime.read(:memory) else 0,
  }
}

fn Memory.percent(self, percent: Int) -> Size { @limit * percent / 100 }

fn Memory.fits(self, bytes: Size, max_lasting: Int) -> Bool {
  @lasting + bytes <= @percent(max_lasting) and @all + bytes <= @percent(max_with_requests)
}

// ## Commits

// Calls `save` if there's memory for the batch. Small commits are saved together while there's
// plenty. Any other waits until it's alone, so that it's judged by what the earlier ones left.
pub fn take_turn<T: Copy + Owned>(batch: Batch, save: fn() -> T fails Refusal) -> T fails Refusal {
  memory = Memory.now()
  whole = memory.percent(shared_size)
  var share = memory.share_for(cost_of(batch))
  loop {
    saved = slots.run_when_free_by_size("commits", share, whole, forever, () => {
      save_within(share, batch, save)
    }) else fail Refusal.not_saved

    if saved is some(result) { return result }
    share = whole
  }
}

fn cost_of(batch: Batch) -> Cost { within_memory(() => database.state().cost_of(batch)) }

// There has to be room for the whole twice, since a commit may remove what an unfinished one adds.
fn Memory.share_for(self, cost: Cost) -> Size {
  whole = @percent(shared_size)
  if @fits(2 * whole, max_after_removing) { min(cost.at_most(@lasting), whole) } else { whole }
}

// Returns none if the commits that went first have left this one needing a larger share.
fn save_within<T: Copy + Owned>(share: Size, batch: Batch, save: fn() -> T fails Refusal) -> T?
    fails Refusal {
  cost = cost_of(batch)
  memory = Memory.now()
  if memory.share_for(cost) > share { return none }
  if not within_memory(() => memory.has_room_for(batch, cost)) { fail Refusal.full }

  result = save()
  Owed.record(memory, cost)
  some(result)
}

fn Memory.has_room_for(self, batch: Batch, cost: Cost) -> Bool {
  max_after = if cost.removed > 0 { max_after_removing } else { max_after_adding }
  if @fits(cost.at_most(@lasting), max_after) { return true }

  // This is closer, but takes longer to work out.
  index = database.state()
  bytes = cost.working + index.bytes_to_copy(batch)
  if @fits(bytes, max_after) { return true }

  if OpenViews.has_one_before(index.version) or Tokens.has_view_before(index.version) {
    return false
  }

  is_modest = bytes <= @percent(modest_size) or index.deletes_one_ordinary_document(batch)
  is_modest and @fits(bytes, max_during_modest)
}

// ## PUTs

// The bytes that writers would have room for, if removing documents had left no holes.
pub type Ledger { owed: Size = 0 }

pub shared port Owed = Ledger { is_any, record }

pub fn Ledger.new() -> Ledger { Ledger {} }

fn Ledger.is_any(self) -> Bool { @owed > 0 }

fn Ledger.record(edit self, before: Memory, cost: Cost) {
  if cost.removed > 0 { @owed = max(@owed, before.percent(full_at) - before.lasting) }
  @owed = max(@owed + cost.removed - cost.added, 0)
}

// In pages of 4 KB. It's so that a small PUT that's accepted can also be committed.
const margin = 64

pub fn is_enough_for_put() -> Bool {
  config.has_memory_for_growth()
    or (Owed.is_any() and not serving.lasts_past(max_after_adding, margin))
}
