// Shares out memory, so that holds, sweeps and logins go on in a full archive.
//
// From 75% of the memory limit the store refuses all but the smallest changes, whoever makes them.
// So officers are stopped well before that.
import bytes
import error
import runtime
import system
import server/http { Request, Response }
import server/saved_state { Edit }
import server/store
import ./access { Officer }
import ./state { State, database }

// The archive is full at this percentage of the memory limit.
const full_at = 64

// About the most that the store keeps for an idempotency key, once memory is half full.
const key_bytes = 3_000

// What a measurement of memory doesn't show.
pub type Ledger {
  // It has one row, which mustn't be saved, or it would tell how long a text was before it faded.
  added: store.Table<Int, Int, store.Unsaved> = store.Table(),
}

pub Ledger is store.Tables { may edit }

pub fn Ledger.new() -> Ledger { Ledger {} }

// About how much requests have added since the server started. It never goes down.
fn Ledger.bytes_added(self) -> Int { @added.get(0) else 0 }

fn Ledger.count_added(edit self, size: Int) { @added.put(0, @bytes_added() + size) }

// A change can't measure memory, so that's done just before it. `in_use` leaves out most of what
// requests are using, and `added` is what `Ledger.bytes_added` was at the time.
data Memory { limit: Int, in_use: Int, added: Int }

fn measure() -> Memory {
  added = database.state().ledger.bytes_added()
  limit = runtime.read(:memory_limit) else system.no_limit
  Memory { limit, in_use: runtime.read(:memory_long_lived) else 0, added }
}

fn Memory.share(self, percent: Int) -> Int { @limit / 100 * percent }

// It counts the changes since it was measured, as hundreds may have been waiting their turn.
fn Memory.is_past(self, percent: Int, ledger: Ledger) -> Bool {
  @in_use + ledger.bytes_added() - @added > @share(percent)
}

fn size_of<T: Owned>(row: T) -> Int { bytes.memory_size(row) else panic("a row is plain data") }

fn bytes_for_key(request: Request) -> Int {
  if request.header("idempotency-key") is none { 0 } else { key_bytes }
}

// It's the same as the store's own refusal.
fn no_room() -> error.Error { error.new(507, "the archive is full", code: "memory") }

// Like `database.write`, but fails with 507 if the change adds anything to a full archive.
pub inline fn write(request: Request, officer: Officer, change: Edit<State, Response>) -> Response {
  (memory, for_key) = (measure(), bytes_for_key(request))
  database.write(request, officer.caller, (state, tx) => {
    before = copy state
    response = change(edit state, edit tx)
    if not tx.saves_nothing() { admit(before, edit state, memory, for_key) }
    response
  })
}

fn admit(before: State, edit state: State, memory: Memory, for_key: Int) {
  rows = state.forms.total_change(before.forms, form => size_of(form))
    + state.cases.total_change(before.cases, case => size_of(case))
    + state.versions_change(before, version => size_of(version))
  added = Int(rows) + for_key
  if added <= 0 { return }

  state.ledger.count_added(added)
  if memory.is_past(full_at, state.ledger) { fail no_room() }
}
