// The stored data, and the rules that it follows. Rows are kept in memory, and each change is
// synced to a log on disk before its response is sent.
import server/saved_state { Tx }
import server/store
import ./access { Role }
import ./form { Form }

pub type State { pub forms: store.Table<Text, Form> = store.Table() }
pub State is store.Tables

pub const database = saved_state.Database<State>.new()

pub State is saved_state.Stored {
  keeps_members = true

  // This runs after every change, whichever route or job made it. If a rule is broken, nothing is
  // saved.
  fn rules(before: State, after: State, edit tx: Tx) {
    // A new table won't compile until it's listed here.
    State { forms } = after

    forms_stay = forms.all_changes(before.forms, (_, _, form) => form is not none)
    tx.guard_rule("a form is never removed", forms_stay)

    is_officer = tx.role == Role.officer.code
    forms_by_officer = forms.all_changes(before.forms, (_, _, _) => is_officer)
    tx.guard_rule("only an officer defines a form", forms_by_officer)
  }
}
