// Admits officers' writes and legal staff's holds, for as long as each has room.
import error
import server/http { Request, Response }
import server/saved_state { Edit }
import /src/access { Legal, Officer }
import /src/hold { HoldReason }
import /src/state { State, database }
import ./footprint { unpacked_bytes }
import ./idempotency { bytes_for_key }
import ./ledger { Ledger, account_for }
import ./levels { Memory, measure, no_room }

// The room for holds in a full archive, as a percentage of the memory limit.
const holds_percent = 5

// Like `database.write`, but fails with 507 if the change adds anything to a full archive.
pub inline fn write(request: Request, officer: Officer, change: Edit<State, Response>) -> Response {
  (memory, for_key) = (measure(), bytes_for_key(request))
  database.write(request, officer.caller, (state, tx) => {
    before = copy state
    response = change(edit state, edit tx)
    if not tx.saves_nothing() { admit(before, edit state, memory, for_key) }
    response
  })
}

fn admit(before: State, edit state: State, memory: Memory, for_key: Int) {
  rows = state.forms.total_change(before.forms, form => unpacked_bytes(form))
    + state.cases.total_change(before.cases, case => unpacked_bytes(case))
    + state.versions_change(before, version => unpacked_bytes(version))
  added = Int(rows) + for_key
  if added > 0 { state.ledger.count_added(added) }

  account_for(before, edit state)
  needs_more = added > 0 or (state.ledger.to_fade else 0) > (before.ledger.to_fade else 0)
  if not needs_more { return }
  if memory.is_past(:archive_full, state.ledger) { fail no_room() }
  state.ledger.renew_room_for_holds()
}

// Like `database.write`, for a change that places a hold. It fails with 507 if the room has run
// out.
pub inline fn write_hold(
  request: Request,
  legal: Legal,
  reason: HoldReason,
  place: Edit<State, Response>,
) -> Response {
  memory = measure()
  database.write(request, legal.caller, (state, tx) => {
    tx.allow_when_full()  // Sweeps go on when the store is full, so holds have to as well.
    response = place(edit state, edit tx)
    admit_hold(edit state.ledger, memory, reason)
    response
  }) catch refusal {
    if refusal.status != 507 { fail refusal }
    fail error.with_client_message(
      refusal,
      "there's no room, so the hold wasn't placed, and fading goes on",
    )
  }
}

// While any of the room is left, a hold gets in however long its reason is.
fn admit_hold(edit ledger: Ledger, memory: Memory, reason: HoldReason) {
  // The store may keep the reason a second time, in the reply to an idempotency key.
  size = 2 * reason.size + 1_000
  if memory.is_past(:archive_full, ledger) {
    if ledger.for_holds >= memory.share(holds_percent) or memory.is_past(:holds_refused, ledger) {
      fail no_room()
    }

    ledger.use_room_for_holds(size)
  } else {
    ledger.renew_room_for_holds()
  }

  ledger.count_added(size)
}
