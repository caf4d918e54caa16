// Applying the steps that are due.
import error
import json { Json }
import server/http { Request, Response }
import server/verbs { Verbs }
import /src/access { Custodian, Officer }
import /src/daily
import /src/memory/idempotency
import /src/state { Sweep, database }
import /src/sweep
import /src/wire { Paging }

pub fn add_routes(edit router: http.Router<Text>) {
  router.write("POST /sweeps", begin)
  router.read("GET /sweeps/:id", show)
  router.read("GET /sweeps", list)
  router.background(() => sweep.run_queue())
  router.background(() => daily.run())
}

// Removed detail is gone from the files once `finished_at` is there.
data SweepReply is Json {
  id: Text,
  by: Text?,
  started_at: Moment,
  finished_at: Moment?,
  records_faded: Int,
  records_held: Int,
}

fn reply_for(id: Str, row: Sweep) -> SweepReply {
  SweepReply {
    id,
    by: row.by,
    started_at: row.started_at,
    finished_at: if row.stage is :finished(at) { at } else { none },
    records_faded: row.records_faded,
    records_held: row.records_held,
  }
}

fn begin(officer: Officer, request: Request) -> Response {
  database.write(request, idempotency.without_key_if_no_room(officer.caller), (state, tx) => {
    id = sweep.begin(edit state, edit tx, by: copy tx.user_id)
    http.json_of(202, reply_for(id, state.sweep(id)))
  })
}

fn show(_: Custodian, id: Str) -> SweepReply {
  reply_for(id, error.found(database.state().sweeps.get(id)))
}

data SweepsPage is Json { sweeps: List<SweepReply>, next: Text? }

// The latest is first.
fn list(_: Custodian, request: Request, paging: Paging) -> SweepsPage {
  database.read(request, state => {
    page = state.sweeps.all()
      .reversed()
      .page(paging.after, paging.limit, (id, row) => reply_for(id, row))
    SweepsPage { sweeps: page.items, next: page.next }
  })
}
