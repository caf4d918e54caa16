// Shares out memory, so that holds, sweeps and logins go on in a full archive.
import error
import server/http { Request, Response, SignedIn }
import server/rules
import server/saved_state { Edit }
import server/slots
import /src/access { Legal, Officer, Role }
import /src/hold { Reason }
import /src/state { State, database }
import ./footprint { unpacked_bytes }
import ./ledger { Ledger, account_for }
import ./levels { Memory, measure }

// The room for holds in a full archive, as a percentage of the memory limit.
const holds_percent = 5

// About the most that the store keeps for an idempotency key, once memory is half full.
const key_bytes = 3_000

fn bytes_for_key(request: Request) -> Int {
  key = request.header("idempotency-key") catch _ { none }  // The store refuses a malformed one.
  if key is none { 0 } else { key_bytes }
}

// It's the same as the store's own refusal.
fn no_room() -> error.Error { error.new(507, "the archive is full", code: "memory") }

// Like `database.write`, but fails with 507 if the change adds anything to a full archive.
pub inline fn write(request: Request, officer: Officer, change: Edit<State, Response>) -> Response {
  (memory, for_key) = (measure(), bytes_for_key(request))
  database.write(request, officer.caller, (state, tx) => {
    before = copy state
    response = change(edit state, edit tx)
    if not tx.saves_nothing() { admit(before, edit state, memory, for_key) }
    response
  })
}

fn admit(before: State, edit state: State, memory: Memory, for_key: Int) {
  rows = state.forms.total_change(before.forms, form => unpacked_bytes(form))
    + state.cases.total_change(before.cases, case => unpacked_bytes(case))
    + state.versions_change(before, version => unpacked_bytes(version))
  added = Int(rows) + for_key
  if added > 0 { state.ledger.count_added(added) }

  account_for(before, edit state)
  needs_more = added > 0 or (state.ledger.to_fade else 0) > (before.ledger.to_fade else 0)
  if not needs_more { return }
  if memory.is_past(:archive_full, state.ledger) { fail no_room() }
  state.ledger.renew_room_for_holds()
}

// Like `database.write`, for a change that places a hold. It fails with 507 if the room has run
// out.
pub inline fn write_hold(
  request: Request,
  legal: Legal,
  reason: Reason,
  place: Edit<State, Response>,
) -> Response {
  memory = measure()
  database.write(request, legal.caller, (state, tx) => {
    tx.allow_when_full()  // Sweeps go on when the store is full, so holds have to as well.
    response = place(edit state, edit tx)
    admit_hold(edit state.ledger, memory, reason)
    response
  }) catch refusal {
    if refusal.status != 507 { fail refusal }
    fail error.with_client_message(
      refusal,
      "there's no room, so the hold wasn't placed, and fading goes on",
    )
  }
}

// While any of the room is left, a hold gets in however long its reason is.
fn admit_hold(edit ledger: Ledger, memory: Memory, reason: Reason) {
  // The store may keep the reason a second time, in the reply to an idempotency key.
  size = 2 * reason.size + 1_000
  if memory.is_past(:archive_full, ledger) {
    if ledger.for_holds >= memory.share(holds_percent) or memory.is_past(:holds_refused, ledger) {
      fail no_room()
    }

    ledger.use_room_for_holds(size)
  } else {
    ledger.renew_room_for_holds()
  }

  ledger.count_added(size)
}

// The caller of a write that must never be refused, and does no harm if it's made twice.
pub fn without_key_if_tight(caller: SignedIn<Text>) -> rules.Actor<Text> {
  actor = rules.caller(caller)
  if levels.is_past(:keys_ignored) { actor.ignore_idempotency_key() } else { actor }
}

// Call this before a write that anyone may repeat without end, each time with a new key.
pub fn refuse_key_if_overfull(request: Request) {
  if bytes_for_key(request) > 0 and levels.is_past(:keys_refused) { fail no_room() }
}

fn too_busy() -> error.Error {
  error.with_retry_after(error.unavailable("memory is short"), 1s)
}

// An order for `http.serve`. Unlike a handler, it can refuse a request before its body is read.
pub data ResearchersGiveWay {}

pub ResearchersGiveWay is http.Order<Text> {
  fn answer(self, edit arrived: http.Arrived<Text>, steps: http.OrderSteps<Text>) -> Response {
    body = body_bytes(arrived.request())
    is_crowded = levels.is_past(:researchers_refused)
    gives_way = (is_crowded or small_body_bytes < body <= largest_body_bytes)
      and arrived.caller() is some(id)
      and database.members().get(id)?.role == Role.researcher.code
    if gives_way {
      if is_crowded { fail too_busy() }
      arrived.require_path()
      _ = arrived.require_route()

      // Many large bodies could be let in before any of them showed in a measurement.
      spare = Size(max(levels.left_under(:nothing_spare), 0))
      read = slots.run_when_free_by_size("bodies", body, spare / 2, 0s, () => {
        arrived.read_body(steps, largest_body_bytes)
      })

      if read is none { fail too_busy() }
    }

    http.UsualOrder {}.answer(edit arrived, steps)
  }
}

// A body of this size is small beside what its connection takes.
const small_body_bytes = 4_096

// No route takes more.
const largest_body_bytes = 2 << 20

// One that's sent in chunks doesn't give its size, so it counts as the largest.
fn body_bytes(request: Request) -> Size {
  if request.header("transfer-encoding") is not none { return largest_body_bytes }
  length = request.header("content-length") else return 0
  Size.of(length.to_int() else return 0) else 0
}
