// How much memory may be in use before each kind of work gives way, so that holds, sweeps and
// logins go on in a full archive.
//
// From 75% of the memory limit the store refuses all but the smallest changes, whoever makes them.
// So officers are stopped well before that, and what their records may need as they fade counts as
// in use already.
import error
import runtime
import system
import /src/state { database }
import ./ledger { Ledger }

// The ways to count the memory that's in use.
pub type Usage =
  | lasting        // The data and whatever else outlasts a request, as it was measured.
  | promised       // That, with the changes since it was measured, and what's kept for fading.
  | with_requests  // All that was in use, even by requests. It leaves out what's kept for fading.

// A level is passed once the memory that it counts is over this percentage of the limit.
pub table Level       | percent: Int | counts: Usage {
  // Officers can add nothing more, and holds begin to use their own room.
  archive_full        | 65           | :promised
  // A logout or a new password can't leave an idempotency key.
  keys_refused        | 68           | :promised
  // A release or a request for a sweep is carried out without its key.
  keys_ignored        | 70           | :promised
  // A sweep lets the scans that are running end, before it replaces more rows.
  sweeps_wait         | 70           | :lasting
  // Researchers' large requests share half of what's left under this.
  nothing_spare       | 70           | :lasting
  // Only data that was accepted with more room gets this far.
  holds_refused       | 76           | :lasting
  // Their requests get 503.
  researchers_refused | 80           | :with_requests
}

// A change can't measure memory, so that's done just before it. `added` is what
// `Ledger.bytes_added` was at the time, as hundreds of other changes may take their turn first.
pub data Memory { limit: Int, lasting: Int, with_requests: Int, added: Int }

pub fn measure() -> Memory {
  added = database.state().ledger.bytes_added()
  Memory {
    limit: runtime.read(:memory_limit) else system.no_limit,
    lasting: runtime.read(:memory_long_lived) else 0,
    with_requests: runtime.read(:memory) else 0,
    added,
  }
}

pub fn Memory.share(self, percent: Int) -> Int { @limit / 100 * percent }

fn Memory.left_under(self, level: Level, ledger: Ledger) -> Int {
  @share(level.percent) - match level.counts {
    :lasting => @lasting
    :promised => @lasting + ledger.bytes_added() - @added + (ledger.to_fade else 0)
    :with_requests => @with_requests
  }
}

// Use this in a change, with that change's own ledger.
pub fn Memory.is_past(self, level: Level, ledger: Ledger) -> Bool { @left_under(level, ledger) < 0 }

// How many more bytes may be used before a level is passed. It's negative after that.
pub fn left_under(level: Level) -> Int { measure().left_under(level, database.state().ledger) }

pub fn is_past(level: Level) -> Bool { measure().is_past(level, database.state().ledger) }

// It's the same as the store's own refusal.
pub fn no_room() -> error.Error { error.new(507, "the archive is full", code: "memory") }
