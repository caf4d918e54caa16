// Placing and releasing legal holds.
import error
import json { Json }
import server/http { Request, Response }
import server/verbs { Verbs }
import /src/access { Custodian, Legal }
import /src/form { invalid }
import /src/hold { Hold, HoldReason, Scope, Signature }
import /src/memory/idempotency
import /src/memory/room
import /src/state { State, database }
import /src/wire { Paging }

pub fn add_routes(edit router: http.Router<Text>) {
  router.write("POST /holds", place)
  router.write("POST /holds/:id/release", release)
  router.read("GET /holds/:id", show)
  router.read("GET /holds", list)
}

// `records` is how many records are in its scope now, so a mistyped case shows as 0.
data HoldReply is Json {
  id: Text,
  scope: Scope,
  reason: Text,
  placed: Signature,
  released: Signature?,
  records: Int,
}

fn reply_for(state: State, id: Str, hold: Hold) -> HoldReply {
  records = match hold.scope {
    :record(_) => 1
    :case(name) => state.records.count_by(it => it.case, name)
    :subject(name) => state.records.count_by(it => it.subject, name)
  }

  HoldReply {
    id,
    scope: hold.scope,
    reason: hold.reason,
    placed: hold.placed,
    released: hold.released,
    records,
  }
}

data NewHold is Json { scope: Scope, reason: HoldReason }

fn place(legal: Legal, request: Request, new: NewHold) -> Response {
  room.write_hold(request, legal, new.reason, (state, tx) => {
    if new.scope is :record(id) and not state.records.has(id) {
      fail invalid("scope.record", "isn't a record")
    }

    id = tx.new_id()
    hold = Hold {
      scope: new.scope,
      reason: new.reason,
      placed: Signature { by: tx.user_id, at: tx.now },
    }

    state.holds.insert(id, hold)
    http.json_of(201, reply_for(state, id, hold))
  })
}

fn release(legal: Legal, request: Request, id: Str) -> Response {
  database.write(request, idempotency.without_key_if_no_room(legal.caller), (state, tx) => {
    var hold = error.found(state.holds.get(id))
    if hold.released is not none {
      fail error.conflict("it's already released", code: "released")
    }

    hold.released = Signature { by: tx.user_id, at: tx.now }
    state.holds.put(id, hold)
    http.json_of(200, reply_for(state, id, hold))
  })
}

fn show(_: Custodian, request: Request, id: Str) -> HoldReply {
  database.read(request, state => reply_for(state, id, error.found(state.holds.get(id))))
}

data HoldsPage is Json { holds: List<HoldReply>, next: Text? }

fn list(_: Custodian, request: Request, paging: Paging) -> HoldsPage {
  database.read(request, state => {
    page =
      state.holds.all().page(paging.after, paging.limit, (id, hold) => reply_for(state, id, hold))
    HoldsPage { holds: page.items, next: page.next }
  })
}
