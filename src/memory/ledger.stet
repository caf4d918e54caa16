// Counts what a measurement of memory doesn't show.
import server/rules
import server/store
import /src/state { State, database }
import ./footprint

pub type Ledger {
  // The total of `footprint.to_fade` over the stored versions, or none if they've yet to be
  // counted. If that function changes, give this a new name, so that they're counted again.
  pub readonly to_fade: Int? = none,
  // How much of their room holds have used since the archive became full. It's counted and not
  // measured, so that other requests' memory can't make it run out.
  pub readonly for_holds: Int = 0,
  // It has one row, which mustn't be saved, or it would tell how long a text was before it faded.
  added: store.Table<Int, Int, store.Unsaved> = store.Table(),
}

pub Ledger is store.Tables { may edit }

pub fn Ledger.new() -> Ledger { Ledger {} }

// About how much requests have added since the server started. It never goes down.
pub fn Ledger.bytes_added(self) -> Int { @added.get(0) else 0 }

pub fn Ledger.count_added(edit self, size: Int) { @added.put(0, @bytes_added() + size) }

pub fn Ledger.use_room_for_holds(edit self, size: Int) { @for_holds += size }

pub fn Ledger.renew_room_for_holds(edit self) { @for_holds = 0 }

// Brings `Ledger.to_fade` up to date with a change.
pub fn account_for(before: State, edit state: State) {
  claim identical(state, State { ..old state, ledger: state.ledger })

  // It's only none if `count_older_data` failed, as on a full disk.
  counted = before.ledger.to_fade else return recount(edit state)
  state.ledger.to_fade = counted + for_new_steps(before, state) + for_new_values(before, state)
}

// How much more the versions that were already stored need, now that their forms have new steps.
fn for_new_steps(before: State, after: State) -> Int {
  after.forms_with_new_steps(before).sum(name => {
    before.read_form(name, current => after.read_form(name, revised => {
      before.versions_total(name, version => {
        footprint.to_fade(version, revised) - footprint.to_fade(version, current)
      })
    }))
  })
}

// How much more is needed for the versions that were added or have faded. It may be negative.
fn for_new_values(before: State, after: State) -> Int {
  Int(after.versions_change(before, version => {
    after.read_form(version.form, form => footprint.to_fade(version, form))
  }))
}

// Works out `Ledger.to_fade` afresh, by reading every stored version.
pub fn recount(edit state: State) {
  state.ledger.to_fade = state.forms.all()
    .map(row => {
      form = row.value()
      state.versions_total(row.key(), version => footprint.to_fade(version, form))
    })
    .sum()
}

// Call this at the start, so that no request has to wait while data from before there was a ledger
// is counted.
pub fn count_older_data() {
  if database.state().ledger.to_fade is not none { return }
  database.change(rules.no_caller(), (state, tx) => {
    tx.allow_when_full()
    recount(edit state)
  })
}
