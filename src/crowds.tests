// Manuals with a crowd of pages that could use up a search's effort. These call the State, since a
// scene's CPU limit is less than a real request's.
import server/saved_state
import ./machines { Correction, Machine }
import ./planner { sweep_effort }
import ./reachability
import ./reports { BlockedLine, report_on }
import ./samples { add_page, add_parts, facts_of, manual_of, mark, now, set_views }
import ./scenes { server_manual }
import ./state { State }

// The server's manual with 13 plugins. Everything but `audit` has passed.
fn with_audit_untested() -> State {
  var state = State {}
  for (slug, needs, creates, destroys) in server_manual {
    add_page(edit state, slug, needs, creates, destroys)
  }

  for n in 1..=13 { add_page(edit state, "plugin-{n}", "running", "plugin-{n}") }
  for slug in state.pages.all().keys() {
    if slug != "audit" { mark(edit state, slug, :passed) }
  }

  state
}

// A page with these needs takes 25 pages.
fn guide_needs() -> Text {
  "running sso tls ftp search data {List.filled_by(13, i => "plugin-{i + 1}").join(" ")}"
}

// Asks until the search for work ends, and returns the chain's pages.
fn State.keep_asking(self, edit machine: Machine, max_effort: Int = sweep_effort) -> List<Text> {
  for _ in 0..20 {
    @find_work(edit machine, now, max_effort)
    if not machine.sweep.is_unfinished { return machine.chain.map(step => step.page) }
  }

  panic("the search never ended")
}

test "popular guides that are out of reach don't hide the page behind them" {
  var state = with_audit_untested(), machine = Machine("laptop", ["fresh"], now)
  for n in 0..each(30, 100, 1_000) {
    add_page(edit state, "guide-{n}", guide_needs(), views: 1_000)
  }

  chain = state.keep_asking(edit machine)
  expect chain.size == 12 and chain.last() == "audit"
}

test "guides that are out of reach don't hide a page by creating a fact that it needs" {
  var state = with_audit_untested(), machine = Machine("laptop", ["fresh"], now)
  fact = each("running", "stopped", "data", "backup")
  for n in 0..4_000 {
    add_page(edit state, "guide-{n}", guide_needs(), "{fact} own-{n}", views: 1_000)
  }

  chain = state.keep_asking(edit machine)
  expect chain.size == 12 and chain.last() == "audit"
}

// The machine has `off`, and no run of pages gives it both `on` and `off`. So it can't get to the
// three dead ends, but it takes a search to tell. Their views are 10, 20 and 30.
fn with_dead_ends() -> State {
  var state = State {}
  add_page(edit state, "switch-on", "off", "on a b c", "off")
  mark(edit state, "switch-on", :passed)
  for at, part in ["a", "b", "c"] {
    add_page(edit state, "end-{part}", "on off {part}", views: 30 - at * 10)
  }

  state
}

// With so little effort, a request looks at one page that's out of reach.
fn State.ask_briefly(self, edit machine: Machine) { @find_work(edit machine, now, max_effort: 1) }

test "a search goes on for just as long as there are pages left to look at" {
  var state = with_dead_ends(), machine = Machine("laptop", ["off"], now)
  add_page(edit state, "mac-only", "mac")
  for is_unfinished in [true, true, false, false] {
    state.ask_briefly(edit machine)
    expect machine.sweep.is_unfinished == is_unfinished
  }

  // What was ruled out for one description isn't for the next.
  machine.describe("laptop", ["on", "off", "a"], now)
  expect state.keep_asking(edit machine).first() == "end-a"
}

test "a page that jumps the queue partway through a search is still found" {
  var state = with_dead_ends(), machine = Machine("laptop", ["off"], now)
  add_page(edit state, "use", "on")
  state.ask_briefly(edit machine)
  expect machine.sweep.is_unfinished
  set_views(edit state, "use", 9_000)
  expect state.keep_asking(edit machine, 1) == ["switch-on", "use"]
}

test "a page that was passed over is found once there's a way to it, during a search or after" {
  var state = with_dead_ends(), machine = Machine("laptop", ["off"], now)
  add_page(edit state, "spare", "", "on a")
  mark(edit state, "spare", :passed)
  mark(edit state, "spare", :failed)
  for _ in 0..each(1..=3) { state.ask_briefly(edit machine) }

  if each(false, true) {
    _ = state.pages.update("spare", page => page.dismiss_failure())
    expect state.keep_asking(edit machine, 1) == ["spare", "end-a"]
  } else {
    add_page(edit state, "end-a", "on a")
    expect state.keep_asking(edit machine, 1) == ["switch-on", "end-a"]
  }
}

test "a writer who edits between every two requests can't hold a search back" {
  var state = with_dead_ends(), machine = Machine("laptop", ["off"], now)
  add_page(edit state, "use", "on")
  for n in 0..4 {
    add_page(edit state, "end-a", "on off a", creates: "thing-{n}", views: 30)
    state.ask_briefly(edit machine)
  }

  expect machine.chain.map(step => step.page) == ["switch-on", "use"]
}

test "a page that was passed over is found once a correction gives the machine its needs" {
  var state = with_dead_ends(), machine = Machine("laptop", ["off"], now)
  for _ in 0..each(1..=3) { state.ask_briefly(edit machine) }

  // This doesn't change which pages the machine could set up with.
  state.take_correction("ann", edit machine, Correction { add: ["on", "a"] }, now)
  expect state.keep_asking(edit machine, 1).first() == "end-a"
}

test "a correction that changes no fact doesn't set a search back" {
  var state = with_dead_ends(), machine = Machine("laptop", ["off"], now)
  add_page(edit state, "use", "on")
  correction = Correction { name: "desk", add: ["off"], remove: ["on"] }
  for _ in 0..4 {
    state.take_correction("ann", edit machine, correction, now)
    state.ask_briefly(edit machine)
  }

  expect machine.chain.map(step => step.page) == ["switch-on", "use"]
}

fn with_basics() -> State {
  var state = State {}
  add_page(edit state, "install", "linux", "app stopped", "running")
  add_page(edit state, "start", "stopped", "running", "stopped")
  add_page(edit state, "stop", "running", "stopped", "running")
  state
}

// `guide` takes seven pages. It needs none of the plugins, which each start or stop the server.
fn with_plugins(count: Int) -> State {
  var state = with_basics()
  add_page(edit state, "tls", "stopped", "tls")
  add_page(edit state, "ldap", "running", "ldap")
  add_page(edit state, "get-sso", "linux", "sso.zip")
  add_page(edit state, "sso", "running ldap sso.zip", "sso")
  add_page(edit state, "guide", "running tls sso", views: 1_000_000)
  for n in 0..count {
    add_page(edit state, "download{n}", "linux", "zip{n}")
    if n % 2 == 0 {
      add_page(edit state, "plugin{n}", "app zip{n}", "plugin{n} running", "stopped")
    } else {
      add_page(edit state, "plugin{n}", "running zip{n}", "plugin{n} stopped", "running")
    }
  }

  state
}

// Asks for work on the owner's machine, which has `linux` if it's new, and returns its pages.
fn State.ask(edit self, owner: Str) -> List<Text> {
  var machine = @machines.get((owner, "1")) else Machine("laptop", ["linux"], now)
  @find_work(edit machine, now)
  @machines.put((owner, "1"), machine)
  machine.chain.map(step => step.page)
}

// Asks for work, fails the first step, and returns the detour's pages.
fn State.fail_first_step(edit self, owner: Str) -> List<Text> {
  _ = @ask(owner)
  var machine = @machines.get((owner, "1")) else panic("asking saved it")
  var tx = saved_state.fake_tx(owner, now)
  _ = @take_outcome(edit tx, edit machine, 1, :failed, "")
  @machines.put((owner, "1"), machine)
  machine.chain.map(step => step.page)
}

test "a guide is handed out and waiting, however many plugins there are" {
  count = each(400, 2_490)
  var state = with_plugins(count)
  chain = state.ask("ann")
  expect chain.size == 7 and chain.last() == "guide"
  expect report_on(state, :overall, now).waiting.size == 8 + 2 * count
}

test "a detour keeps a guide, however many plugins there are" {
  var state = with_plugins(each(400, 2_490))
  add_page(edit state, "quick", "linux", "running tls sso")
  chain = state.ask("ann")
  expect chain == ["quick", "guide", "download0", "download1", "download10"]
  detour = state.fail_first_step("ann")
  expect detour.size == 10 and detour[6..] == chain[1..]
}

test "a guide among many plugins is blocked if one of its own pages has failed" {
  var state = with_plugins(each(400, 2_490))
  set_views(edit state, "get-sso", 100_000_000)
  _ = state.fail_first_step("ann")
  report = report_on(state, :overall, now)
  expect report.blocked[0] == BlockedLine { page: "guide", status: :untested, behind: ["get-sso"] }
  expect report.failed.map(line => (line.page, line.blocks)) == [("get-sso", ["guide", "sso"])]
}

test "a guide that needs six of the plugins isn't lost among the others" {
  count = each(60, 2_490)
  var state = with_basics()
  for n in 0..count {
    own = if n % 2 == 1 { "zip{n} plugin{n - 1}" } else { "zip{n}" }
    add_page(edit state, "download{n}", "linux", "zip{n}")
    match n % 3 {
      0 => add_page(edit state, "plugin{n}", "{own} stopped", "plugin{n}")
      1 => add_page(edit state, "plugin{n}", "{own} app", "plugin{n} running", "stopped")
      else => add_page(edit state, "plugin{n}", "{own} running", "plugin{n} stopped", "running")
    }
  }

  add_page(edit state, "guide", "running plugin5 plugin23 plugin47", views: 1_000_000)
  chain = state.ask("ann")
  expect chain.size == 15 and chain.last() == "guide"
  expect report_on(state, :overall, now).waiting.size == 4 + 2 * count
}

// Ann has failed `win-install`. Each other machine has `linux` and its own pair of tools, and can
// get to none of the guides, though it takes a search to tell.
fn with_hard_guides(guides: Int, machines: Int) -> State {
  var state = State {}
  add_page(edit state, "install", "linux", "app", views: 99)
  add_page(edit state, "win-install", "windows", "win-app", views: 99)
  add_page(edit state, "win-hello", "windows")
  add_page(edit state, "win-backup", "win-app")
  parts = add_parts(edit state, 25, needs: "app")
  for n in 0..guides { add_page(edit state, "guide{n}", parts.join(" ")) }
  for n in 0..50 { add_page(edit state, "tool{n}", "tool{n}") }

  state.machines.put(("ann", "1"), Machine("laptop", ["windows"], now))
  _ = state.fail_first_step("ann")
  for n in 0..machines {
    tools = "tool{n % 50} tool{(n + 1 + n / 50) % 50}"
    state.machines.put(("bo{n}", "1"), Machine("laptop", facts_of("linux {tools}"), now))
  }

  state
}

test "hard guides on many machines don't cost easy pages their place in the report" {
  set_time_limit(5m)
  var state = with_hard_guides(guides: 30, machines: 900)
  _ = state.fail_first_step("bo0")
  report = report_on(state, :overall, now)
  expect report.waiting.any(line => line.page == "win-hello")
  expect report.blocked.any(line => line.page == "win-backup" and line.behind == ["win-install"])
  expect report.failed.any(line => line.page == "win-install" and line.blocks == ["win-backup"])
}

// The guides use up whatever effort there is, so these have less than a report.
test "easy pages keep their prospects beside few or many hard guides, on few or many machines" {
  (guides, machines) = each((10, 100), (30, 30), (1, 900), (30, 900))
  var state = with_hard_guides(guides, machines)
  if each(false, true) { _ = state.fail_first_step("bo0") }

  manual = manual_of(state)
  starts = state.starting_points(:overall, manual.graph, now)
  prospects = reachability.survey(manual, starts, max_effort: 4_000_000)
  expect manual
      .positions(entry => entry.slug.starts_with("win-"))
      .filter_map(at => prospects.get(at))
    == [:blocked(["win-install"]), :reachable]
}
