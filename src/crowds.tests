// Manuals with a crowd of pages that could use up a search's effort. These call the State, since a
// scene's CPU limit is less than a real request's.
import server/saved_state
import ./facts { Effects, Fact, tidy }
import ./machines { Correction, Machine }
import ./pages { Revision }
import ./planner { sweep_effort }
import ./reachability
import ./reports { BlockedLine, report_on }
import ./scenes { server_manual }
import ./state { State }

const now = Moment.epoch()

fn facts_of(words: Str) -> List<Fact> { tidy(words.words().map(word => Fact(word))) }

fn State.add(
  edit self,
  slug: Str,
  needs: Str,
  creates: Str = "",
  destroys: Str = "",
  views: Int = 0,
) {
  effects = Effects {
    needs: facts_of(needs),
    creates: facts_of(creates),
    destroys: facts_of(destroys),
  }

  @publish(slug, Revision { title: "Title", text: "Text", effects }, now)
  _ = @pages.update(slug, page => page.views = views)
}

fn State.mark_passed(edit self, slug: Str) {
  _ = @pages.update(slug, page => page.record(page.revision, :passed))
}

// The server's manual with 13 plugins. Everything but `audit` has passed.
fn with_audit_untested() -> State {
  var state = State {}
  for (slug, needs, creates, destroys) in server_manual {
    state.add(slug, needs, creates, destroys)
  }

  for n in 1..=13 { state.add("plugin-{n}", "running", "plugin-{n}") }
  for slug in state.pages.all().keys() {
    if slug != "audit" { state.mark_passed(slug) }
  }

  state
}

// A page with these needs takes 25 pages.
fn guide_needs() -> Text {
  "running sso tls ftp search data {List.filled_by(13, i => "plugin-{i + 1}").join(" ")}"
}

// Asks until the search for work ends, and returns the chain's pages.
fn State.keep_asking(self, edit machine: Machine, max_effort: Int = sweep_effort) -> List<Text> {
  for _ in 0..20 {
    @find_work(edit machine, now, max_effort)
    if not machine.sweep.is_unfinished { return machine.chain.map(step => step.page) }
  }

  panic("the search never ended")
}

test "popular guides that are out of reach don't hide the page behind them" {
  var state = with_audit_untested(), machine = Machine("laptop", ["fresh"], now)
  for n in 0..each(30, 100, 1_000) { state.add("guide-{n}", guide_needs(), views: 1_000) }
  chain = state.keep_asking(edit machine)
  expect chain.size == 12 and chain.last() == "audit"
}

test "guides that are out of reach don't hide a page by creating a fact that it needs" {
  var state = with_audit_untested(), machine = Machine("laptop", ["fresh"], now)
  fact = each("running", "stopped", "data", "backup")
  for n in 0..4_000 {
    state.add("guide-{n}", guide_needs(), "{fact} own-{n}", views: 1_000)
  }

  chain = state.keep_asking(edit machine)
  expect chain.size == 12 and chain.last() == "audit"
}

// The machine has `off`, and no run of pages gives it both `on` and `off`. So it can't get to the
// three dead ends, but it takes a search to tell. Their views are 10, 20 and 30.
fn with_dead_ends() -> State {
  var state = State {}
  state.add("switch-on", "off", "on a b c", "off")
  state.mark_passed("switch-on")
  for at, part in ["a", "b", "c"] {
    state.add("end-{part}", "on off {part}", views: 30 - at * 10)
  }

  state
}

// With so little effort, a request looks at one page that's out of reach.
fn State.ask_briefly(self, edit machine: Machine) { @find_work(edit machine, now, max_effort: 1) }

test "a search goes on for just as long as there are pages left to look at" {
  var state = with_dead_ends(), machine = Machine("laptop", ["off"], now)
  state.add("mac-only", "mac")
  for is_unfinished in [true, true, false, false] {
    state.ask_briefly(edit machine)
    expect machine.sweep.is_unfinished == is_unfinished
  }

  // What was ruled out for one description isn't for the next.
  machine.describe("laptop", ["on", "off", "a"], now)
  expect state.keep_asking(edit machine).first() == "end-a"
}

test "a page that jumps the queue partway through a search is still found" {
  var state = with_dead_ends(), machine = Machine("laptop", ["off"], now)
  state.add("use", "on")
  state.ask_briefly(edit machine)
  expect machine.sweep.is_unfinished
  _ = state.pages.update("use", page => page.views = 9_000)
  expect state.keep_asking(edit machine, 1) == ["switch-on", "use"]
}

test "a page that was passed over is found once there's a way to it, during a search or after" {
  var state = with_dead_ends(), machine = Machine("laptop", ["off"], now)
  state.add("spare", "", "on a")
  state.mark_passed("spare")
  _ = state.pages.update("spare", page => page.record(1, :failed))
  for _ in 0..each(1..=3) { state.ask_briefly(edit machine) }

  if each(false, true) {
    _ = state.pages.update("spare", page => page.dismiss_failure())
    expect state.keep_asking(edit machine, 1) == ["spare", "end-a"]
  } else {
    state.add("end-a", "on a")
    expect state.keep_asking(edit machine, 1) == ["switch-on", "end-a"]
  }
}

test "a writer who edits between every two requests can't hold a search back" {
  var state = with_dead_ends(), machine = Machine("laptop", ["off"], now)
  state.add("use", "on")
  for n in 0..4 {
    state.add("end-a", "on off a", creates: "thing-{n}", views: 30)
    state.ask_briefly(edit machine)
  }

  expect machine.chain.map(step => step.page) == ["switch-on", "use"]
}

test "a page that was passed over is found once a correction gives the machine its needs" {
  var state = with_dead_ends(), machine = Machine("laptop", ["off"], now)
  for _ in 0..each(1..=3) { state.ask_briefly(edit machine) }

  // This doesn't change which pages the machine could set up with.
  state.take_correction("ann", edit machine, Correction { add: ["on", "a"] }, now)
  expect state.keep_asking(edit machine, 1).first() == "end-a"
}

test "a correction that changes no fact doesn't set a search back" {
  var state = with_dead_ends(), machine = Machine("laptop", ["off"], now)
  state.add("use", "on")
  correction = Correction { name: "desk", add: ["off"], remove: ["on"] }
  for _ in 0..4 {
    state.take_correction("ann", edit machine, correction, now)
    state.ask_briefly(edit machine)
  }

  expect machine.chain.map(step => step.page) == ["switch-on", "use"]
}

fn with_basics() -> State {
  var state = State {}
  state.add("install", "linux", "app stopped", "running")
  state.add("start", "stopped", "running", "stopped")
  state.add("stop", "running", "stopped", "running")
  state
}

// `guide` takes seven pages. It needs none of the plugins, which each start or stop the server.
fn with_plugins(count: Int) -> State {
  var state = with_basics()
  state.add("tls", "stopped", "tls")
  state.add("ldap", "running", "ldap")
  state.add("get-sso", "linux", "sso.zip")
  state.add("sso", "running ldap sso.zip", "sso")
  state.add("guide", "running tls sso", views: 1_000_000)
  for n in 0..count {
    state.add("download{n}", "linux", "zip{n}")
    if n % 2 == 0 {
      state.add("plugin{n}", "app zip{n}", "plugin{n} running", "stopped")
    } else {
      state.add("plugin{n}", "running zip{n}", "plugin{n} stopped", "running")
    }
  }

  state
}

// Asks for work on the owner's machine, which has `linux` if it's new, and returns its pages.
fn State.ask(edit self, owner: Str) -> List<Text> {
  var machine = @machines.get((owner, "1")) else Machine("laptop", ["linux"], now)
  @find_work(edit machine, now)
  @machines.put((owner, "1"), machine)
  machine.chain.map(step => step.page)
}

// Asks for work, fails the first step, and returns the detour's pages.
fn State.fail_first_step(edit self, owner: Str) -> List<Text> {
  _ = @ask(owner)
  var machine = @machines.get((owner, "1")) else panic("asking saved it")
  var tx = saved_state.fake_tx(owner, now)
  _ = @take_outcome(edit tx, edit machine, 1, :failed, "")
  @machines.put((owner, "1"), machine)
  machine.chain.map(step => step.page)
}

test "a guide is handed out and waiting, however many plugins there are" {
  count = each(400, 2_490)
  var state = with_plugins(count)
  chain = state.ask("ann")
  expect chain.size == 7 and chain.last() == "guide"
  expect report_on(state, :overall, now).waiting.size == 8 + 2 * count
}

test "a detour keeps a guide, however many plugins there are" {
  var state = with_plugins(each(400, 2_490))
  state.add("quick", "linux", "running tls sso")
  chain = state.ask("ann")
  expect chain == ["quick", "guide", "download0", "download1", "download10"]
  detour = state.fail_first_step("ann")
  expect detour.size == 10 and detour[6..] == chain[1..]
}

test "a guide among many plugins is blocked if one of its own pages has failed" {
  var state = with_plugins(each(400, 2_490))
  _ = state.pages.update("get-sso", page => page.views = 100_000_000)
  _ = state.fail_first_step("ann")
  report = report_on(state, :overall, now)
  expect report.blocked[0] == BlockedLine { page: "guide", status: :untested, behind: ["get-sso"] }
  expect report.failed.map(line => (line.page, line.blocks)) == [("get-sso", ["guide", "sso"])]
}

test "a guide that needs six of the plugins isn't lost among the others" {
  count = each(60, 2_490)
  var state = with_basics()
  for n in 0..count {
    own = if n % 2 == 1 { "zip{n} plugin{n - 1}" } else { "zip{n}" }
    state.add("download{n}", "linux", "zip{n}")
    match n % 3 {
      0 => state.add("plugin{n}", "{own} stopped", "plugin{n}")
      1 => state.add("plugin{n}", "{own} app", "plugin{n} running", "stopped")
      else => state.add("plugin{n}", "{own} running", "plugin{n} stopped", "running")
    }
  }

  state.add("guide", "running plugin5 plugin23 plugin47", views: 1_000_000)
  chain = state.ask("ann")
  expect chain.size == 15 and chain.last() == "guide"
  expect report_on(state, :overall, now).waiting.size == 4 + 2 * count
}

// Ann has failed `win-install`. Each other machine has `linux` and its own pair of tools, and can
// get to none of the guides, though it takes a search to tell.
fn with_hard_guides(guides: Int, machines: Int) -> State {
  var state = State {}
  state.add("install", "linux", "app", views: 99)
  state.add("win-install", "windows", "win-app", views: 99)
  state.add("win-hello", "windows")
  state.add("win-backup", "win-app")
  parts = List.filled_by(25, n => "part{n}")
  for part in parts { state.add(part, "app", part) }
  for n in 0..guides { state.add("guide{n}", parts.join(" ")) }
  for n in 0..50 { state.add("tool{n}", "tool{n}") }

  state.machines.put(("ann", "1"), Machine("laptop", ["windows"], now))
  _ = state.fail_first_step("ann")
  for n in 0..machines {
    tools = "tool{n % 50} tool{(n + 1 + n / 50) % 50}"
    state.machines.put(("bo{n}", "1"), Machine("laptop", facts_of("linux {tools}"), now))
  }

  state
}

test "hard guides on many machines don't cost easy pages their place in the report" {
  set_time_limit(5m)
  var state = with_hard_guides(guides: 30, machines: 900)
  _ = state.fail_first_step("bo0")
  report = report_on(state, :overall, now)
  expect report.waiting.any(line => line.page == "win-hello")
  expect report.blocked.any(line => line.page == "win-backup" and line.behind == ["win-install"])
  expect report.failed.any(line => line.page == "win-install" and line.blocks == ["win-backup"])
}

// The guides use up whatever effort there is, so these have less than a report.
test "easy pages keep their prospects beside few or many hard guides, on few or many machines" {
  (guides, machines) = each((10, 100), (30, 30), (1, 900), (30, 900))
  var state = with_hard_guides(guides, machines)
  if each(false, true) { _ = state.fail_first_step("bo0") }

  manual = state.manual(:overall, now)
  starts = state.starting_points(:overall, manual.graph, now)
  prospects = reachability.survey(manual, starts, max_effort: 4_000_000)
  expect manual
      .positions(entry => entry.slug.starts_with("win-"))
      .filter_map(at => prospects.get(at))
    == [:blocked(["win-install"]), :reachable]
}
