// Plays random edits, requests and results against both the State and a plain model of the rules in
// NOTES.md.
import random
import server/saved_state
import ./machines { Machine, Outcome }
import ./pages { Revision, Status }
import ./planner { sweep_effort }
import ./reports { report_on }
import ./state { State }
import ./worlds { ModelPage, World, facts_in }

const now = Moment.epoch()

data Attempt { sender: Text, page: Int, revision: Int, outcome: Outcome, was_blamed: Bool }

// `attempts` goes back to when the machine was last described.
data Tester {
  name: Text,
  machine: Machine,
  described: Int,
  held: Int,
  attempts: List<Attempt> = [],
}

data Game {
  state: State = State {},
  world: World,  // Each page's latest revision.
  revisions: List<List<ModelPage>>,
  deleted: Set<Int> = Set(),
  attempts: List<Attempt> = [],  // Those that still count for a page's status.
  sent: List<Text> = [],         // The sender of each result that hasn't been withdrawn.
}

fn Game.edit_page(edit self, page: Int, content: ModelPage) {
  if @deleted.has(page) { @attempts.retain(attempt => attempt.page != page) }
  @deleted.swap_remove(page)
  @world.pages[page] = content
  @revisions[page].push(content)
  text = "edit {@revisions[page].size}"
  @state.publish("{page}", Revision { title: "Title", text, effects: content.effects() }, now)
}

fn Game.delete_page(edit self, page: Int) {
  @deleted.add(page)
  @state.pages.remove("{page}")
}

fn Game.dismiss_failure(edit self, page: Int) {
  @attempts.retain(attempt => attempt.page != page or not attempt.was_blamed)
  _ = @state.pages.update("{page}", it => it.dismiss_failure())
}

fn Game.withdraw(edit self, sender: Str) {
  expect @state.withdraw(sender) == @sent.count(name => name == sender)
  @sent.retain(name => name != sender)
  @attempts.retain(attempt => attempt.sender != sender)
}

fn Game.is_current(self, attempt: Attempt, page: Int) -> Bool {
  attempt.page == page and attempt.revision == @revisions[page].size
}

fn Game.status(self, page: Int) -> Status? {
  if @deleted.has(page) { return none }
  current = @attempts.filter(attempt => @is_current(attempt, page))
  if current.any(attempt => attempt.was_blamed) { return :failed }
  if current.any(attempt => attempt.outcome is :passed) { return :passed }
  if current.any(attempt => attempt.outcome is :failed) { return :inconclusive }
  has_passed = @attempts.any(attempt => attempt.page == page and attempt.outcome is :passed)
  if has_passed { :outdated } else { :untested }
}

fn Game.is_working(self, page: Int) -> Bool { @status(page) is not none | some(:failed) }
fn Game.awaits_test(self, page: Int) -> Bool { @is_working(page) and @status(page) != :passed }

fn Game.is_usable(self, tester: Tester, page: Int) -> Bool {
  @is_working(page)
    and not tester.attempts.any(tried => @is_current(tried, page) and tried.outcome is not :passed)
}

fn Game.can_reach(self, held: Int, goal: Int, room: Int, may_use: fn(Int) -> Bool) -> Bool {
  is_usable = List.filled_by(@revisions.size, page => may_use(page))
  @world.shortest(held, goal, is_usable) is some(size) and size <= room
}

fn Game.is_worth_giving(self, tester: Tester, page: Int) -> Bool {
  @awaits_test(page) and @can_reach(tester.held, page, 24, other => @is_usable(tester, other))
}

fn number(slug: Str) -> Int { slug.to_int() else panic("a slug here is a number") }

fn Game.check_chain(self, tester: Tester) {
  var held = tester.held
  expect tester.machine.facts.keys().sorted() == facts_in(held) and tester.machine.chain.size <= 24
  for step in tester.machine.chain {
    page = number(step.page)
    expect step.revision == @revisions[page].size and @is_usable(tester, page)
    held = @world.pages[page].run(held) else panic("a need isn't met")
  }
}

// No goal of the chain could be got to sooner, from where the one before it leaves the machine.
fn Game.check_no_needless_steps(self, tester: Tester) {
  var held = tester.held, start = tester.held, set_up = 0
  for step in tester.machine.chain {
    page = number(step.page)
    held = @world.pages[page].run(held) else panic("a need isn't met")
    if not step.is_goal {
      set_up += 1
      continue
    }

    expect not @can_reach(start, page, set_up, other => @is_usable(tester, other))
    start = held
    set_up = 0
  }
}

// With little effort, a search may take several turns, and the manual may change between them.
fn Game.ask(self, edit tester: Tester, has_little_effort: Bool) {
  @state.find_work(edit tester.machine, now, if has_little_effort { 1 } else { sweep_effort })
  @check_chain(tester)
  if tester.machine.sweep.is_unfinished {
    expect has_little_effort and tester.machine.chain.is_empty()
    return
  }

  has_work = @revisions.size.any_below(page => @is_worth_giving(tester, page))
  expect tester.machine.chain.any(step => step.is_goal) == has_work
  @check_no_needless_steps(tester)
}

// The setup of a page that's tried after these attempts.
fn Game.setup(self, earlier: [Attempt], content: ModelPage) -> List<Attempt> {
  var setup = List<Attempt>()
  for need in facts_in(content.needs) {
    at = earlier.find_last_where(tried => {
      tried.outcome is :passed and facts_in(@content(tried).creates).has(need)
    }) else continue

    for step in [earlier[at]] + @setup(earlier[..at], @content(earlier[at])) {
      setup.push_unique(step)
    }
  }

  setup
}

fn Game.content(self, attempt: Attempt) -> ModelPage {
  @revisions[attempt.page][attempt.revision - 1]
}

fn Game.report(edit self, edit tester: Tester, outcome: Outcome) {
  chain = copy tester.machine.chain
  (page, revision) = (number(chain[0].page), chain[0].revision)
  followed = @revisions[page][revision - 1]
  setup = if outcome is :failed { @setup(tester.attempts, followed) } else { [] }
  stale = setup.filter(step => not @is_working(step.page) or not @is_current(step, step.page))
  was_blamed = outcome is :failed
    and stale.is_empty()
    and tester.attempts.all(tried => tried.outcome is not :failed)

  step = tester.machine.next_step

  // A fake's ids go by its time.
  var tx = saved_state.fake_tx(tester.name, now + 1s * @state.results.size())
  judgment = @state.take_outcome(edit tx, edit tester.machine, step, outcome, "")
  expect (judgment.verdict == :failed) == was_blamed
  expect judgment.doubted_setup == Set.of(stale.map(it => "{it.page}")).keys().sorted()

  if outcome is not :skipped { @sent.push(tester.name) }
  attempt = Attempt { sender: tester.name, page, revision, outcome, was_blamed }
  tester.attempts.push(attempt)
  @attempts.push(attempt)
  match outcome {
    :passed => tester.held = followed.run(tester.held) else panic("a need wasn't met")
    :failed => tester.held &= ~(followed.creates | followed.destroys)
    :skipped => {}
  }

  @check_chain(tester)
  goals = chain[1..].filter(later => later.is_goal).map(later => later.page)
  is_on_course = outcome is :passed and chain[1..].all(later => {
    @is_working(number(later.page)) and later.revision == @revisions[number(later.page)].size
  })

  if is_on_course {
    expect tester.machine.chain == chain[1..]
  } else {
    @check_detour(tester, goals)
  }
}

fn Game.check_detour(self, tester: Tester, goals: [Text]) {
  chain = tester.machine.chain
  @world.check_detour(
    tester.held,
    goals.map(goal => number(goal)).filter(goal => @awaits_test(goal)),
    chain.map(step => number(step.page)),
    List.filled_by(@revisions.size, page => @is_usable(tester, page)),
  )

  expect chain.all(step => not step.is_goal or goals.has(step.page))

  // A goal that now sets up for another is still a goal, or the next detour could drop it.
  for goal in goals.filter(slug => @awaits_test(number(slug))) {
    expect chain.count(step => step.page == goal and step.is_goal)
      == min(chain.count(step => step.page == goal), 1)
  }
}

// Each page is in the one list that the model says, and a blocked page's failures explain it.
fn Game.check_report(self, testers: [Tester]) {
  report = report_on(@state, :overall, now)
  var starts: List<Int> = [0]
  for tester in testers { starts.extend([tester.described, tester.held]) }

  for page in 0..@revisions.size {
    slug = "{page}"
    is_reached = starts.any(held => @can_reach(held, page, 24, other => @is_working(other)))
    could_be = starts.any(held => @can_reach(held, page, 24, other => not @deleted.has(other)))
    counts = [
      (report.failed.count(line => line.page == slug), @status(page) == :failed),
      (report.passed.count(passed => passed == slug), @status(page) == :passed),
      (report.waiting.count(line => line.page == slug), @awaits_test(page) and is_reached),
      (
        report.blocked.count(line => line.page == slug),
        @awaits_test(page) and not is_reached and could_be,
      ),
      (report.unreachable.count(line => line.page == slug), @awaits_test(page) and not could_be),
    ]

    for (count, belongs) in counts {
      expect count == if belongs { 1 } else { 0 }
    }
  }

  expect report.undecided.is_empty()
  for line in report.blocked {
    expect starts.any(held => {
      @can_reach(
        held,
        number(line.page),
        24,
        page => @is_working(page) or line.behind.has("{page}"),
      )
    })
  }

  for line in report.failed {
    stuck = report.blocked.filter(blocked => blocked.behind.has(line.page))
    expect line.blocks == stuck.map(blocked => blocked.page)
  }
}

test "the queue agrees with a plain model" (seed: u32) {
  var rng = random.new(seed)
  world = World(edit rng)
  var game = Game { world, revisions: world.pages.map(_ => List<ModelPage>()) }

  for page, content in world.pages { game.edit_page(page, content) }
  var testers = List.filled_by(3, at => Tester {
    name: "member {at}",
    machine: Machine("laptop", facts_in(world.start), now),
    described: world.start,
    held: world.start,
  })

  for at, tester in testers { game.state.machines.put((tester.name, "1"), tester.machine) }

  for turn in 1..=110 {
    at = rng.below(3)
    edit tester = testers[at]
    match rng.below(15) {
      0 | 1 => {
        page = rng.below(world.pages.size)
        game.edit_page(page, World(edit rng).pages[0])
      }
      2 => {
        tester.described = World(edit rng).start
        tester.held = tester.described
        tester.machine.describe("laptop", facts_in(tester.held), now)
        tester.attempts.clear()
      }
      12 => if rng.below(2) == 0 { game.delete_page(rng.below(world.pages.size)) }
      13 => game.dismiss_failure(rng.below(world.pages.size))
      14 => game.withdraw(tester.name)
      _ if tester.machine.chain.is_empty() => game.ask(edit tester, has_little_effort: at == 0)
      3 | 4 => game.report(edit tester, :failed)
      5 => game.report(edit tester, :skipped)
      else => game.report(edit tester, :passed)
    }

    game.state.machines.put((tester.name, "1"), tester.machine)
    for page in 0..world.pages.size {
      expect game.state.pages.get("{page}")?.status() == game.status(page)
    }

    if turn % 10 == 0 { game.check_report(testers) }
  }
}
