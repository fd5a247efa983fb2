// Who may do what. Anyone who has signed up is a volunteer, and a higher role includes the lower.
import error
import server/http
import server/saved_state { Tx }
import server/verbs
import ./machines { Machine }
import ./state { State }

pub table Role | rank: Int {
  volunteer    | 0
  writer       | 1
  admin        | 2
}

pub type Writer = verbs.HasRole<Text, 1>

// A writer's change begins with this. It tests the role that the change is made with, which is the
// one that the rules and their proofs see.
pub fn confirm_writer(tx: Tx) {
  if tx.role < Role.writer.rank { fail error.forbidden() }
}

// main.stet makes admins the staff.
pub type Admin = http.Staff<Text>

pub fn confirm_admin(tx: Tx) {
  if tx.role < Role.admin.rank { fail error.forbidden() }
}

// Someone else's machine gets 404, as if it didn't exist.
pub fn own_machine(state: State, member: Str, id: Str) -> Machine {
  claim fails == (state.machines.row((member, id)) is none)
  claim if succeeds { identical(state.machines.row((member, id)), some(result)) }

  // The stored rules find it this way.
  claim if succeeds {
    state.machines.all().under(member).values().any(it => identical(it, result))
  }

  error.found(state.machines.get((member, id)))
}

pub fn own_machines(state: State, member: Str) -> List<(Text, Machine)> {
  claim every item in result {
    identical(state.machines.row((member, item.0)), some(item.1))
  }

  state.machines.all().under(member).to_list().map((((_, id), machine)) => (id, machine))
}
