import time
import server/saved_state { Tx }
import /src/batch { next_batch }
import /src/form { Field, Form, Name, Step }
import /src/record { Record }
import /src/sweep
import /src/value { Detail, exact }

type Action =
  | file(Bool, i16)
  | correct_first
  | add_step(Bool)
  | begin_sweep
  | run_batch
  | upgrade(Bool)

const keeps: List<Detail> = [:band(100), :band(100_000), :band(10_000_000_000), :nothing]

fn form_name(is_first: Bool) -> Name {
  if is_first { "f" } else { "g" }
}

fn form_with(steps: Size) -> Form {
  field = Field {
    name: "a",
    kind: :number,
    steps: keeps.first_items(steps).map(keep => Step { event: "filed", keep }),
  }

  Form { fields: [field] }
}

fn act(edit state: State, edit tx: Tx, action: Action) {
  before = copy state
  match action {
    :file(is_first, amount) => state.records.insert(tx.new_id(), Record {
      form: form_name(is_first),
      case: "c",
      subject: none,
      filed_on: time.date(tx.now),
      values: [exact(:number(amount))],
    })
    :correct_first => for (id, record) in state.records.all().limit(1).to_list() {
      state.history.add(id, record)
      state.records.put(id, Record { ..record, version: record.version + 1 })
    }
    :add_step(is_first) => {
      _ = state.forms.update(form_name(is_first), form => {
        form = form_with(form.fields[0].steps.size + 1)
      })
    }
    :begin_sweep => { _ = sweep.begin(edit state, edit tx, by: none) }
    :run_batch => {
      for id in state.sweeps.all().reversed().limit(1).keys() {
        _ = next_batch(edit state, edit tx, id)
      }

      return
    }
    :upgrade(is_counted_at_start) => {
      state.ledger = Ledger()  // It's like this in data from before there was one.
      if is_counted_at_start { return recount(edit state) }
      return act(edit state, edit tx, :correct_first)
    }
  }

  account_for(before, edit state)
}

// So it also keeps no trace of what has faded.
test "the memory that's kept for fading is always what the stored versions need" (
  actions: List<Action>,
) {
  var state = State {}, tx = saved_state.fake_tx("someone", Moment.epoch())
  for is_first in [true, false] { state.forms.put(form_name(is_first), form_with(1)) }
  opening: List<Action> = [:file(true, 0), :correct_first, :file(false, -1), :begin_sweep]
  for action in opening + actions {
    act(edit state, edit tx, action)
    needed =
      state.versions_change(State {}, version => footprint.to_fade(version, state.form_of(version)))
    expect state.ledger.to_fade == Int(needed)
  }
}
