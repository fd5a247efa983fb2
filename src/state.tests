// These tests break each rule in `State.rules` on purpose. The routes never do, so nothing else
// would notice if a rule were weakened or removed.
import ./facts { Effects }

const now = Moment.epoch()

// Returns whether the rules let Ann, who has this role, make the edit.
fn is_allowed(role: Role, make_edit: fn(edit State)) -> Bool {
  before = State {}
  var after = copy before, tx = saved_state.fake_tx("ann", now, role: role.rank)
  make_edit(edit after)
  saved_state.run_rules(before, after, edit tx)
  tx.broken_rule is none
}

test "only a writer changes a page" {
  role = each(Role.all)
  page = Page(1, "Install", Effects {}, now)
  expect is_allowed(role, state => state.pages.put("install", page)) == (role is not :volunteer)
}
