// The stored data, and the rules that every change to it follows.
import server/saved_state { Tx }
import server/store
import ./access { Role }
import ./pages { Page }

pub type State { pub pages: store.Table<Text, Page> = store.Table() }
pub State is store.Tables

pub const database = saved_state.Database<State>.new()

pub State is saved_state.Stored {
  keeps_members = true

  // This runs after every change, whichever route made it. If a rule is broken, nothing is saved.
  fn rules(before: State, after: State, edit tx: Tx) {
    // A new table won't compile until it's listed here.
    State { pages } = after

    is_writer = tx.role >= Role.writer.rank
    only_writers = is_writer or pages.all_changes(before.pages, (_, _, _) => false)
    tx.guard_rule("only a writer changes a page", only_writers)
  }
}
