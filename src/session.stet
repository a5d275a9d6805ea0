// What one connection has open, and the commands that use it.
import cores
import error
import json { Json }
import tasks
import server/rules
import server/saved_state
import ./batch { Batch, Edit }
import ./document { Document, Id }
import ./index { database, Index }
import ./open_views { Hold }
import ./protocol { Request }
import ./query
import ./ranking { PageSize }
import ./reading { Reading }
import ./refusal { Refusal }
import ./room { within_memory }
import ./tokens { Seconds, Token, Tokens }
import ./view { Format, Search, View }

const max_work_time = 30s

// A transaction is spoiled once a request has been refused during it. A client may send a whole
// transaction without reading the replies, and its COMMIT mustn't save just the part that was good.
type Transaction = not_begun | open(Batch) | spoiled

pub unique type Session {
  transaction: Transaction = :not_begun,
  reading: Reading? = none,
  hold: Hold? = none,
}
  // Whatever view is open is counted, so that commits can allow for it.
  claim @hold?.version == @view().map(view => view.version())

spec fn Session.view(self) -> View? { @reading?.view }

spec fn Session.search(self) -> Frozen<Search>? { @reading?.search }

pub fn Session.new() -> Session { Session {} }

// This is the only way that the view changes.
fn Session.switch_to(edit self, take next: Reading?) {
  version = next.map(it => it.view.version())
  @reading = next
  if @hold?.version != version { @hold = version.map(it => Hold(it)) }
}

// Carries out one line, and returns the reply.
pub fn Session.respond(edit self, line: [u8]) -> Text fails Refusal {
  // **Transactions.** After any refusal, there's no transaction left that could be committed.
  claim if fails { @transaction is not :open(_) }

  // **Stability.** A request that's refused leaves the view as it was, unless it's a RESUME.
  claim if fails and not protocol.is_resume(line) { identical(@view(), (old self).view()) }

  // **Tokens.** Whatever a RESUME is refused for, the requests behind it see nothing.
  claim if fails and protocol.is_resume(line) { @reading is none }

  @run(within_memory(() => Frozen.of(protocol.parse(line)))) catch refusal {
    if @transaction is :open(_) { @transaction = :spoiled }
    if protocol.is_resume(line) { @switch_to(none) }
    fail refusal
  }
}

// The edit that was added to an open transaction, if that's all that happened to it.
spec fn staged(before: Transaction, after: Transaction) -> Edit? {
  :open(was) = before else return none
  :open(now) = after else return none
  last = now.edits.last() else return none
  if identical(now.edits, was.edits + [last]) { last } else { none }
}

fn Session.run(edit self, request: Request) -> Text fails Refusal {
  // **Stability.** Only OPEN, RESUME and CLOSE change the view, and only they and SEARCH change the
  // search.
  claim if fails or request is not (:open | :resume(_) | :close) {
    identical(@view(), (old self).view())
  }

  claim if request is not (:open | :resume(_) | :close | :search(_)) {
    identical(@search(), (old self).search())
  }

  // **Transactions.** An edit that's accepted joins the transaction, and a read leaves that alone.
  claim if succeeds {
    match request {
      :put(document) =>
        staged(old @transaction, @transaction) is some(:put(it)) and it.document == document
      :delete(id) => staged(old @transaction, @transaction) is some(:delete(it)) and it == id
      :begin => @transaction is :open(batch) and batch.edits.is_empty()
      :commit | :abort => @transaction is :not_begun
      :open
        | :search(_)
        | :page(_, _, _)
        | :get(_)
        | :close
        | :keep(_)
        | :resume(_)
        | :release(_)
        | :kept => identical(@transaction, old @transaction)
    }
  }

  // Only COMMIT saves, and it saves the batch of a transaction that's still open.
  claim before save(batch) {
    request is :commit and old @transaction is :open(pending) and identical(batch, pending)
  }

  claim if succeeds and request is :commit { save returned _ }
  claim never uses saved_state.Store except [save, Session.open]

  // **Tokens.** A token is only released by a RELEASE that names it.
  claim before Tokens.release(token) { request is :release(some(named)) and named == token }

  match request {
    :begin => @begin()
    :put(document) => @put(document)
    :delete(id) => @delete(id)
    :commit => @commit()
    :abort => @abort()
    :open => @open()
    :search(text) => @start_search(text)
    :page(offset, size, format) => @page(offset, size, format)
    :get(id) => @get(id)
    :close => @close()
    :keep(seconds) => @keep(seconds)
    :resume(token) => @resume(token)
    :release(token) => release(token)
    :kept => list_kept()
  }
}

data Summary is Json { version: Int, documents: Size }

fn summary_of(index: Index) -> Summary {
  Summary { version: index.version, documents: index.document_count() }
}

fn ok<T: Json>(body: T) -> Text { "OK {json.encode(body)}" }

// Runs work that may be long or large, while other clients are served.
fn compute<T: Copy + Owned>(work: pure fn() -> T uses nothing) -> Frozen<T> fails Refusal {
  within_memory(() => {
    tasks.limit_waits(max_work_time, () => cores.compute(() => Frozen.of(work())))
      else fail Refusal.interrupted
  })
}

// ## Writing

fn Session.begin(edit self) -> Text {
  if @transaction is not :not_begun { fail Refusal.in_transaction }
  @transaction = :open(Batch())
  "OK"
}

// Splitting a document into words happens here, to keep the commit short.
fn Session.put(edit self, document: Document) -> Text {
  if not room.can_grow() { fail Refusal.full }
  @stage(:put(compute(() => document.analyze())))
}

fn Session.delete(edit self, id: Id) -> Text {
  if @transaction is :open(batch) and not room.can_add_delete_to(batch) { fail Refusal.full }
  @stage(:delete(Frozen.of(id)))
}

fn Session.stage(edit self, take next: Edit) -> Text {
  match edit @transaction {
    :not_begun => fail Refusal.no_transaction
    :spoiled => fail Refusal.spoiled
    :open(batch) => batch.add(next)
  }

  "OK"
}

// This ends the transaction, whether or not it's saved.
fn Session.commit(edit self) -> Text {
  match replace(edit @transaction, :not_begun) {
    :not_begun => fail Refusal.no_transaction
    :spoiled => fail Refusal.spoiled
    :open(batch) => ok(save(batch))
  }
}

fn Session.abort(edit self) -> Text {
  if @transaction is :not_begun { fail Refusal.no_transaction }
  @transaction = :not_begun
  "OK"
}

// Returns once the whole batch is on disk.
fn save(batch: Batch) -> Summary fails Refusal {
  claim if succeeds {
    any Index.apply(_, applied) returned _ { identical(applied, batch) }
  }

  room.take_turn(batch, () => write(batch))
}

fn write(batch: Batch) -> Summary fails Refusal {
  tasks.isolated(() => {
    database.change(rules.no_caller(), (index, _) => {
      index.apply(batch)
      summary_of(index)
    }) catch error.Error(failure) {
      Log.line("can't save a commit: {failure}")
      fail refusal_for(failure)
    }
  }) catch tasks.StopReport(report) {
    if report.had_side_effect { fail Refusal.maybe_saved }
    fail if report.reason is :memory { Refusal.full } else { Refusal.not_saved }
  }
}

fn refusal_for(failure: error.Error) -> Refusal {
  if not failure.had_no_effect() { return :maybe_saved }
  match failure.status {
    413 => :too_large
    507 => :full
    else => :not_saved
  }
}

// ## Reading

data Searched is Json { total: Size }

// Replaces any view that's already open. The store's snapshots share whatever hasn't changed, so
// this takes the same time however large the index is.
fn Session.open(edit self) -> Text {
  snapshot = database.state()
  @switch_to(Reading(View(snapshot)))
  ok(summary_of(snapshot))
}

fn Session.start_search(edit self, text: Str) -> Text {
  claim if succeeds {
    @search() is some(search)
      and any query.parse(asked) returned parsed { asked == text and search.answers(parsed) }
  }

  claim if fails { @search() is none }

  edit current = @reading else fail Refusal.no_view

  // If this is refused, a PAGE that was sent right behind it mustn't show the last search's hits.
  current.set_search(none)

  view = current.view
  parsed = query.parse(text)
  search = compute(() => view.search(parsed))
  total = search.total()
  current.set_search(search)
  ok(Searched { total })
}

fn Session.page(self, offset: Size, size: PageSize, format: Format) -> Text {
  claim if succeeds {
    @search() is some(search) and result == ok(search.page(offset, size, format))
  }

  search = @reading?.search else fail Refusal.no_search
  compute(() => ok(search.page(offset, size, format))).value
}

fn Session.get(self, id: Id) -> Text {
  view = @reading?.view else fail Refusal.no_view
  within_memory(() => {
    document = view.get(id) else fail Refusal.not_found
    ok(Map.of(document.fields, field => (field.name, field.text)))
  })
}

fn Session.close(edit self) -> Text {
  if @reading is none { fail Refusal.no_view }
  @switch_to(none)
  "OK"
}

// ## Keeping

data Issued is Json { token: Token, version: Int, documents: Size }
data Resumed is Json { version: Int, documents: Size, total: Size? }

fn Session.keep(self, seconds: Seconds) -> Text {
  // **Tokens.** What's kept is this connection's view and search, for as long as it asked.
  claim if succeeds { Tokens.keep returned _ }
  claim before Tokens.keep(_, kept, lifetime, _) {
    identical(@reading, kept) and lifetime == seconds
  }

  kept = @reading else fail Refusal.no_view
  if not room.can_grow() { fail Refusal.full }

  token = tokens.draw()
  Tokens.keep(token, kept, seconds, Clock.monotonic())
  ok(Issued { token, version: kept.view.version(), documents: kept.view.document_count() })
}

fn Session.resume(edit self, token: Token) -> Text {
  // **Tokens.** The connection gets the view and the search that this token holds.
  claim if succeeds {
    any Tokens.resume(asked, _) returned found {
      asked == token and found is some(kept) and identical(@reading, kept)
    }
  }

  kept = Tokens.resume(token, Clock.monotonic()) else fail Refusal.gone
  @switch_to(kept)
  total = kept.search.map(search => search.total())
  ok(Resumed { version: kept.view.version(), documents: kept.view.document_count(), total })
}

fn release(token: Token?) -> Text {
  if token is some(it) { Tokens.release(it) }
  "OK"
}

fn list_kept() -> Text { within_memory(() => ok(Tokens.list(Clock.monotonic()))) }
