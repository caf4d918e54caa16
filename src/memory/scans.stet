// The reads that may go through every record. Each keeps the rows as they were when it began, so a
// sweep that ran far ahead of one would have the archive in memory twice.
//
// This doesn't use server/slots, since a request that holds one is stopped after 10 s of CPU time.
import error
import tasks
import server/http { Request }
import /src/state { State, database }

// Scans are numbered in the order that they begin.
pub locked type Running { begun: Int = 0, numbers: Set<Int> = Set() }

pub fn Running.new() -> Running { Running {} }

fn Running.begin(edit self) -> Int {
  @begun += 1
  @numbers.add(@begun)
  @begun
}

fn Running.end(edit self, number: Int) { _ = @numbers.swap_remove(number) }

fn Running.latest(self) -> Int { @begun }

fn Running.has_any_through(self, last: Int) -> Bool { @numbers.any(number => number <= last) }

pub locked port Scans = Running { begin, end, latest, has_any_through }

// Its cleanup runs even if the request is stopped.
unique type Scan { number: Int } cleanup Scans.end(number)

// Like `database.read`.
pub inline fn read<T: Copy + Owned>(
  request: Request,
  scan: pure fn(State) -> T fails error.Error,
) -> T {
  _running = Scan { number: Scans.begin() }
  database.read(request, scan)
}

// It doesn't wait for those that begin meanwhile.
pub fn wait_for_running() {
  last = Scans.latest()
  while Scans.has_any_through(last) {
    if tasks.sleep(2ms) is not :woke { return }
  }
}
