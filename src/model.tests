// Runs generated histories on the server and on a plain model, which keeps every original and
// sweeps on every day. It's written from the spec, and calls none of the server's code.
import json
import time { Date }
import server/scenarios { TestClient, day, kill, move_clock, start, wait }
import ./scene {
  close_case, file_return, hire, place_hold, release_hold, remains, sweep_now, with_server,
}

const form = """
  \{"fields": [\{"name": "income", "kind": "number", "steps": [
    \{"event": "closed", "days": 1, "keep": \{"band": 10}},
    \{"event": "closed", "days": 2, "keep": \{"band": 100}},
    \{"event": "filed", "days": 6, "keep": "nothing"}]}]}
  """

type Party = a | b
type Income = Int where 0 <= it < 300
type DaysAgo = Int where -1 <= it <= 2

type Action =
  | file(case: Party, subject: Party, income: Income)
  | close(Party, DaysAgo)
  | reopen(Party)
  | hold_case(Party)
  | hold_subject(Party)
  | hold_latest_record
  | release_oldest
  | sweep
  | next_day
  | two_day_outage

// Even if each is an outage, the sessions last.
type Actions = List<Action> where it.size <= 14

// `steps_done` is how far down the form's three steps it has gone.
data ModelRecord {
  id: Text,
  case: Party,
  subject: Party,
  income: Int,
  filed: Int,
  steps_done: Int = 0,
}

data ModelHold { id: Text, scope: Text, name: Text }

// Days are counted from the start of the scene.
data Model {
  today: Int = 0,
  records: List<ModelRecord> = [],
  closed: Map<Party, Int> = Map(),
  holds: List<ModelHold> = [],
}

fn Model.sweep(edit self) {
  for edit record in @records {
    is_held = @holds.any(hold => {
      hold.scope == "record" and hold.name == record.id
        or hold.scope == "case" and hold.name == record.case.name
        or hold.scope == "subject" and hold.name == record.subject.name
    })

    if is_held { continue }
    if @closed.get(record.case) is some(closed) {
      if record.steps_done == 0 and @today >= closed + 1 { record.steps_done = 1 }
      if record.steps_done == 1 and @today >= closed + 2 { record.steps_done = 2 }
    }

    if @today >= record.filed + 6 { record.steps_done = 3 }
  }
}

fn Model.pass_day(edit self) {
  @today += 1
  @sweep()
}

fn Model.hold(edit self, legal: TestClient, scope: Str, name: Str) {
  @holds.push(ModelHold { id: place_hold(legal, scope, name), scope, name })
}

fn act(edit model: Model, action: Action, officer: TestClient, legal: TestClient) {
  match action {
    :file(case, subject, income) => {
      id = file_return(
        officer,
        case.name,
        json.object().put("income", income).finish(),
        subject.name,
      )
      model.records.push(ModelRecord { id, case, subject, income, filed: model.today })
    }
    :close(case, days_ago) => {
      model.closed[case] = model.today - days_ago
      on = Date { year: 2027, month: 3, day: 1 }.plus_days(model.today - days_ago)
        else panic("it's near")
      close_case(officer, case.name, "{on}")
    }
    :reopen(case) => {
      expected = if model.closed.swap_remove(case) is none { 404 } else { 204 }
      expect officer.delete("/cases/{case.name}/events/closed").status() == expected
    }
    :hold_case(case) => model.hold(legal, "case", case.name)
    :hold_subject(subject) => model.hold(legal, "subject", subject.name)
    :hold_latest_record => if model.records.last() is some(record) {
      model.hold(legal, "record", record.id)
    }
    :release_oldest => if not model.holds.is_empty() {
      release_hold(legal, model.holds.remove(0).id)
    }
    :sweep => {
      _ = sweep_now(officer)
      model.sweep()
    }
    :next_day => {
      move_clock(day)
      wait(5s)
      model.pass_day()
    }
    :two_day_outage => {
      kill()
      move_clock(day * 2)
      start([])
      for _ in 0..2 { model.pass_day() }
    }
  }
}

// The least and the most that its income may have been, unless it's erased.
fn ModelRecord.range(self) -> (Int, Int)? {
  width = try [1, 10, 100].get(@steps_done)
  low = @income - @income % width
  (low, low + width - 1)
}

fn compare(model: Model, officer: TestClient) {
  found = officer.post("/forms/tax/search", `{"where":{"income":{"from":5,"to":149}}}`)
  for record in model.records {
    expected = match record.range() {
      none => json.object().put("state", "erased").finish()
      some((low, high)) if low == high =>
        json.object().put("state", "exact").put("value", low).finish()
      some((low, high)) =>
        json.object().put("state", "range").put("from", low).put("to", high).finish()
    }

    expect remains(officer, record.id, "income") == expected

    (low, high) = record.range() else (-1_000, 1_000)
    matching = List.filled_by(high - low + 1, i => 5 <= low + i <= 149)
    expect found.json_at("definite").contains(record.id) == not matching.has(false)
    expect found.json_at("possible").contains(record.id)
      == (matching.has(false) and matching.has(true))
  }
}

test "the server agrees with a model that sweeps every day" (actions: Actions) with scenarios {
  set_time_limit(5m)
  with_server(() => {
    (officer, legal) = (hire(:officer), hire(:legal))
    expect officer.put("/forms/tax", form).status() == 201

    // So that even a short history has something to lose.
    opening: List<Action> = [:file(:a, :b, 147), :file(:b, :b, 3), :close(:a, 0)]
    var model = Model {}
    for action in opening + actions {
      act(edit model, action, officer, legal)
      compare(model, officer)
    }
  })
}
