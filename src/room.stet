// Decides whether there's memory for a PUT, a DELETE, a KEEP or a commit.
//
// A commit copies each page of the index that it changes, even to delete from it, and can't be
// stopped partway. The old pages are freed unless a view has them, but the holes that they leave
// still count as memory in use.
import runtime
import serving
import tasks
import server/config
import server/slots
import ./batch { Batch }
import ./index { Cost, database, Index }
import ./open_views { OpenViews }
import ./refusal { Refusal }
import ./tokens { Tokens }

// ## Thresholds
//
// Each percentage is of the memory limit. README.md gives operators the same figures.

// PUT and KEEP are refused from here on, unless writers have credit. It's the library's figure, in
// config.has_memory_for_growth, so changing it here would only change how much credit they get.
const full_percent = 70

// A commit that removes or replaces a document may take memory this far. That's short of the next
// figure, so that a PUT on credit still fits, however many holes the commit leaves.
const max_percent_after_removing = 73

// Any other commit may take it this far, and so may PUT and KEEP while writers have credit. The
// store adds nothing beyond this.
const max_percent_after_adding = 75

// PUT and KEEP on credit stop this much sooner, so that a small PUT can also be committed.
const commit_reserve_bytes = 256 << 10

// A transaction holds its DELETEs until its COMMIT. From here on, it may have only a few edits. It
// can always have those, since deleting is how room is made.
const max_percent_for_large_transactions = 75
const small_transaction_edits = 100

// With no old view, a commit fills the holes that the last one left, so memory doesn't creep up.
// One that needs only a modest amount may then go further, which is how a full server is emptied.
const modest_commit_percent = 11
const max_percent_during_modest_commit = 86

// So may one DELETE of a document that has at most this many times the average number of postings.
// There's always such a document, and the index couldn't be emptied by much smaller commits.
const ordinary_document_ratio = 2

// No commit may go past this, counting what requests have while they run. The runtime stops the
// larger ones at about this point.
const max_percent_with_requests = 90

// Commits are saved together only if they need at most this between them, since each is judged
// without knowing what the others will leave.
const concurrent_commits_percent = 4

// ## Memory

// When memory is short, a task that holds much of it is stopped, and a session that's stopped loses
// its view. So whatever may be large is made in a task of its own, and then kept in a Frozen, which
// counts as the server's memory and not the session's.
pub fn within_memory<T: Copy + Owned>(work: concurrent fn() -> T fails Refusal) -> T fails Refusal {
  tasks.isolated(work) catch tasks.StopReport(report) {
    match report.reason {
      :memory => fail Refusal.full
      :cpu | :canceled | :shutdown => fail Refusal.interrupted
      :panic => panic("a request panicked")
    }
  }
}

// In bytes. `lasting` leaves out what requests have while they run, and `all` doesn't.
data Memory { limit: Size, lasting: Size, all: Size }

// A test has no limit, and doesn't count what's in use.
fn Memory.now() -> Memory {
  Memory {
    limit: runtime.read(:memory_limit) else Size.largest(),
    lasting: runtime.read(:memory_long_lived) else 0,
    all: runtime.read(:memory) else 0,
  }
}

fn Memory.percent(self, percent: Int) -> Size { @limit * percent / 100 }

fn Memory.fits(self, bytes: Size, max_lasting_percent: Int) -> Bool {
  @lasting + bytes <= @percent(max_lasting_percent)
    and @all + bytes <= @percent(max_percent_with_requests)
}

// ## PUT, KEEP and DELETE

// Whether the server may take on more to hold, be it a document or a token.
pub fn can_grow() -> Bool {
  reserve_pages = commit_reserve_bytes / 4_096  // as lasts_past counts them
  config.has_memory_for_growth()
    or (WriterCredit.has_any_left()
      and not serving.lasts_past(max_percent_after_adding, reserve_pages))
}

// Whether a DELETE may join a transaction's batch. Its COMMIT is judged later.
pub fn can_add_delete_to(batch: Batch) -> Bool {
  batch.edits.size < small_transaction_edits
    or not serving.lasts_past(max_percent_for_large_transactions, 0)
}

// ## Commits

// Calls `save` if there's memory for the batch. Small commits are saved together while there's
// plenty. Any other waits until it's alone, so that it's judged by what the earlier ones left.
pub fn take_turn<T: Copy + Owned>(batch: Batch, save: fn() -> T fails Refusal) -> T fails Refusal {
  memory = Memory.now()
  whole = memory.percent(concurrent_commits_percent)
  var share = memory.share_for(cost_of(batch))
  loop {
    saved = slots.run_when_free_by_size("commits", share, whole, forever, () => {
      save_within(share, batch, save)
    }) else fail Refusal.not_saved

    if saved is some(result) { return result }
    share = whole
  }
}

fn cost_of(batch: Batch) -> Cost { within_memory(() => database.state().cost_of(batch)) }

// There has to be room for the whole twice, since a commit may remove what an unfinished one adds.
fn Memory.share_for(self, cost: Cost) -> Size {
  whole = @percent(concurrent_commits_percent)
  if @fits(2 * whole, max_percent_after_removing) {
    min(cost.at_most(@lasting), whole)
  } else {
    whole
  }
}

// Returns none if the commits that went first have left this one needing a larger share.
fn save_within<T: Copy + Owned>(share: Size, batch: Batch, save: fn() -> T fails Refusal) -> T?
    fails Refusal {
  cost = cost_of(batch)
  memory = Memory.now()
  if memory.share_for(cost) > share { return none }
  if not within_memory(() => memory.has_room_for(batch, cost)) { fail Refusal.full }

  result = save()
  WriterCredit.record(memory, cost)
  some(result)
}

fn Memory.has_room_for(self, batch: Batch, cost: Cost) -> Bool {
  max_percent = if cost.removed > 0 { max_percent_after_removing } else { max_percent_after_adding }
  if @fits(cost.at_most(@lasting), max_percent) { return true }

  // This is closer, but takes longer to work out.
  index = database.state()
  bytes = cost.working + index.bytes_to_copy(batch)
  if @fits(bytes, max_percent) { return true }

  if OpenViews.has_one_before(index.version) or Tokens.has_view_before(index.version) {
    return false
  }

  is_modest =
    bytes <= @percent(modest_commit_percent) or deletes_one_ordinary_document(index, batch)
  is_modest and @fits(bytes, max_percent_during_modest_commit)
}

fn deletes_one_ordinary_document(index: Index, batch: Batch) -> Bool {
  [:delete(id)] = batch.edits else return false
  count = index.posting_count_of(id) else return false
  count <= ordinary_document_ratio * index.posting_count() / index.document_count()
}

// ## Writers' credit

// The bytes that writers would still have room for, if removing documents had left no holes. It's
// the room that there was before, and as much as was removed, less what has been added since.
pub type Credit { bytes: Size = 0 }

pub shared port WriterCredit = Credit { has_any_left, record }

pub fn Credit.new() -> Credit { Credit {} }

fn Credit.has_any_left(self) -> Bool { @bytes > 0 }

// Allows for a commit that has been saved.
fn Credit.record(edit self, before: Memory, cost: Cost) {
  if cost.removed > 0 {
    @bytes = max(@bytes, before.percent(full_percent) - before.lasting)
  }

  @bytes = max(@bytes + cost.removed - cost.added, 0)
}
