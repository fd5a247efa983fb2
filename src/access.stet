// Who may do what. Anyone who has signed up is a volunteer, and a higher role includes the lower.
import error
import server/http
import server/verbs
import ./machines { Machine }
import ./state { State }

pub table Role | rank: Int {
  volunteer    | 0
  writer       | 1
  admin        | 2
}

pub type Writer = verbs.HasRole<Text, 1>

// main.stet makes admins the staff.
pub type Admin = http.Staff<Text>

// Someone else's machine gets 404, as if it didn't exist.
pub fn own_machine(state: State, member: Str, id: Str) -> Machine {
  error.found(state.machines.get((member, id)))
}

pub fn own_machines(state: State, member: Str) -> List<(Text, Machine)> {
  state.machines.all().under(member).to_list().map((((_, id), machine)) => (id, machine))
}
