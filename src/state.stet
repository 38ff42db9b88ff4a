// The stored data, and the rules that every change to it has to pass.
import server/saved_state { Tx }
import server/store
import ./access { Role }
import ./line { Line }

pub type State { pub line: Line? = none }
pub State is store.Tables

pub const database = saved_state.Database<State>.new()

pub State is saved_state.Stored {
  keeps_members = true

  fn rules(before: State, after: State, edit tx: Tx) {
    State { line } = after  // A new table won't compile until it's listed here.
    tx.guard_rule(
      "only an admin changes the line",
      line == before.line or tx.role == Role.admin.number,
    )
  }
}
