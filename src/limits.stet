// The limits on what's stored. They're checked on every write, along with the rules in rules.stet.
// An honest request can go over one, so it gets 409 with a message.
part of state

const max_daily_results_each = 2_000
const max_machines_each = 50
const max_pages = 5_000
pub const max_platforms = 8

fn check_limits(before: State, after: State, edit tx: Tx) {
  tx.guard_rule(
    "a member sends at most 2,000 results a day",
    daily_results_fit(before, after, tx.now),
    message: "You have sent too many results today.",
  )

  tx.guard_rule(
    "a member has at most 50 machines",
    machines_fit(after, tx.user_id),
    message: "You have too many machines.",
  )

  tx.guard_rule(
    "there are at most 5,000 pages",
    pages_fit(after),
    message: "There are too many pages.",
  )

  tx.guard_rule(
    "pages list at most 8 platforms between them",
    platforms_fit(before, after),
    message: "There are too many platforms.",
  )
}

fn daily_results_fit(before: State, after: State, now: Moment) -> Bool {
  after.results.all_new_values(
    before.results,
    found => found.tester,
    tester => {
      recent = after.results.all_by(it => it.tester).under(tester).after((tester, now - 24h))
      recent.count() <= max_daily_results_each
    },
  )
}

fn machines_fit(state: State, owner: Str) -> Bool {
  state.machines.count_under(owner) <= max_machines_each
}

fn pages_fit(state: State) -> Bool { state.pages.size() <= max_pages }

// They're only counted if a page has gained one.
fn platforms_fit(before: State, after: State) -> Bool {
  after.pages.all_changes(before.pages, (_, was, now) => {
    page = now else return true
    page.platforms.all((name, _) => was?.platforms.has(name) == true)
      or after.platforms().size <= max_platforms
  })
}
