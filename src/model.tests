// Plays random edits, requests, corrections and results against both the State and a plain model of
// the rules in NOTES.md.
import random
import server/saved_state
import ./facts { Platform }
import ./machines { Correction, Machine, Outcome }
import ./pages { Revision, Status }
import ./planner { sweep_effort }
import ./reports { report_on }
import ./state { State }
import ./worlds { ModelPage, World, facts_in, position_of }

const now = Moment.epoch()

data Attempt {
  sender: Text,
  platform: Platform?,
  page: Int,
  revision: Int,
  outcome: Outcome,
  was_blamed: Bool,
}

// `attempts` goes back to when the machine was last described.
data Tester {
  name: Text,
  machine: Machine,
  platform: Platform? = none,
  described: Int,
  held: Int,
  attempts: List<Attempt> = [],
  last_number: Int = 0,  // The highest that any of its steps has had.
}

data Game {
  state: State = State {},
  world: World,  // Each page's latest revision.
  revisions: List<List<ModelPage>>,
  lists: List<List<Platform>>,  // Each page's platforms, sorted.
  deleted: Set<Int> = Set(),
  attempts: List<Attempt> = [],  // Those that still count for a page's status.
  sent: List<Text> = [],         // The sender of each result that hasn't been withdrawn.
}

fn Game.edit_page(edit self, page: Int, content: ModelPage) {
  if @deleted.has(page) { @attempts.retain(attempt => attempt.page != page) }
  @deleted.swap_remove(page)
  @world.pages[page] = content
  @revisions[page].push(content)
  text = "edit {@revisions[page].size}"
  @state.publish("{page}", Revision { title: "Title", text, effects: content.effects() }, now)
}

fn Game.delete_page(edit self, page: Int) {
  @deleted.add(page)
  @lists[page].clear()
  @state.pages.remove("{page}")
}

fn Game.set_platforms(edit self, page: Int, names: [Platform]) {
  if @deleted.has(page) { return }
  @lists[page] = names.sorted()
  @state.set_platforms("{page}", names)
}

fn Game.dismiss_failure(edit self, page: Int, only_from: Platform?) {
  @attempts.retain(attempt => {
    attempt.page != page
      or not attempt.was_blamed
      or (only_from is not none and attempt.platform != only_from)
  })

  _ = @state.pages.update("{page}", it => it.dismiss_failure(only_from))
}

fn Game.withdraw(edit self, sender: Str) {
  expect @state.withdraw(sender) == @sent.count(name => name == sender)
  @sent.retain(name => name != sender)
  @attempts.retain(attempt => attempt.sender != sender)
}

fn Game.is_current(self, attempt: Attempt, page: Int) -> Bool {
  attempt.page == page and attempt.revision == @revisions[page].size
}

fn Game.status_on(self, page: Int, platform: Platform?) -> Status? {
  if @deleted.has(page) { return none }
  var counted = @attempts.filter(attempt => attempt.page == page)
  if not @lists[page].is_empty() {
    if not @lists[page].has(try platform) { return none }
    counted.retain(it => it.platform == platform or (it.platform is none and it.was_blamed))
  }

  current = counted.filter(attempt => @is_current(attempt, page))
  if current.any(attempt => attempt.was_blamed) { return :failed }
  if current.any(attempt => attempt.outcome is :passed) { return :passed }
  if current.any(attempt => attempt.outcome is :failed) { return :inconclusive }
  if counted.any(attempt => attempt.outcome is :passed) { :outdated } else { :untested }
}

fn Game.status(self, page: Int) -> Status? {
  if @lists[page].is_empty() { return @status_on(page, none) }
  statuses = @lists[page].filter_map(name => @status_on(page, name))
  if statuses.all(status => status is :passed) { return :passed }
  [Status.failed, :inconclusive, :outdated, :untested].first_where(status => statuses.has(status))
}

fn Game.is_working(self, page: Int, platform: Platform?) -> Bool {
  @status_on(page, platform) is not none | some(:failed)
}

fn Game.awaits_test(self, page: Int, platform: Platform?) -> Bool {
  @is_working(page, platform) and @status_on(page, platform) != :passed
}

fn Game.is_usable(self, tester: Tester, page: Int) -> Bool {
  @is_working(page, tester.platform)
    and not tester.attempts.any(tried => @is_current(tried, page) and tried.outcome is not :passed)
}

fn Game.is_held_back(self, tester: Tester, page: Int) -> Bool {
  @state.machines.all().values().any(other => {
    (@lists[page].is_empty() or other.platform == tester.platform)
      and other.chain.any(
        step => position_of(step.page) == page and step.revision == @revisions[page].size
      )
  })
}

fn Game.can_reach(self, held: Int, goal: Int, room: Int, may_use: fn(Int) -> Bool) -> Bool {
  is_usable = List.filled_by(@revisions.size, page => may_use(page))
  @world.shortest(held, goal, is_usable) is some(size) and size <= room
}

fn Game.is_worth_giving(self, tester: Tester, page: Int) -> Bool {
  @awaits_test(page, tester.platform)
    and @can_reach(tester.held, page, 24, other => @is_usable(tester, other))
}

// Only the steps that a correction `kept` may be stale.
fn Game.check_chain(self, tester: Tester, kept: Int = 0) {
  var held = tester.held
  expect tester.machine.facts.keys().sorted() == facts_in(held) and tester.machine.chain.size <= 24
  for at, step in tester.machine.chain {
    page = position_of(step.page)
    expect at < kept or (step.revision == @revisions[page].size and @is_usable(tester, page))
    held = @revisions[page][step.revision - 1].run(held) else panic("a need isn't met")
  }
}

// No goal of the chain could be got to sooner, from where the one before it leaves the machine.
fn Game.check_no_needless_steps(self, tester: Tester) {
  var held = tester.held, start = tester.held, set_up = 0
  for step in tester.machine.chain {
    page = position_of(step.page)
    held = @world.pages[page].run(held) else panic("a need isn't met")
    if not step.is_goal {
      set_up += 1
      continue
    }

    expect not @can_reach(start, page, set_up, other => @is_usable(tester, other))
    start = held
    set_up = 0
  }
}

// With little effort, a search may take several turns, and the manual may change between them.
fn Game.ask(self, edit tester: Tester, has_little_effort: Bool) {
  @state.find_work(edit tester.machine, now, if has_little_effort { 1 } else { sweep_effort })
  @check_chain(tester)
  if tester.machine.sweep.is_unfinished {
    expect has_little_effort and tester.machine.chain.is_empty()
    return
  }

  has_work = @revisions.size.any_below(page => @is_worth_giving(tester, page))
  expect tester.machine.chain.any(step => step.is_goal) == has_work
  @check_no_needless_steps(tester)

  // A search that took several turns may have passed over a page that has since come within reach.
  has_free_work = not has_little_effort and @revisions.size.any_below(page => {
    @is_worth_giving(tester, page) and not @is_held_back(tester, page)
  })

  for step in tester.machine.chain.filter(it => it.is_goal) {
    expect @awaits_test(position_of(step.page), tester.platform)
    if has_free_work { expect not @is_held_back(tester, position_of(step.page)) }
  }
}

// The setup of a page that's tried after these attempts.
fn Game.setup(self, earlier: [Attempt], content: ModelPage) -> List<Attempt> {
  var setup = List<Attempt>()
  for need in facts_in(content.needs) {
    at = earlier.find_last_where(tried => {
      tried.outcome is :passed and facts_in(@content(tried).creates).has(need)
    }) else continue

    for step in [earlier[at]] + @setup(earlier[..at], @content(earlier[at])) {
      setup.push_unique(step)
    }
  }

  setup
}

// Those of these attempts that are now known to have left one of the page's needs destroyed.
fn Game.destroyers(self, earlier: [Attempt], content: ModelPage) -> List<Attempt> {
  var found = List<Attempt>()
  passes = earlier.filter(tried => tried.outcome is :passed)
  for at, pass in passes {
    latest = @world.pages[pass.page]
    var lost = content.needs & latest.destroys & ~latest.creates
    for later in passes[at + 1..] { lost &= ~@content(later).creates }
    if lost != 0 and not @is_current(pass, pass.page) { found.push(pass) }
  }

  found
}

fn Game.content(self, attempt: Attempt) -> ModelPage {
  @revisions[attempt.page][attempt.revision - 1]
}

fn Game.report(edit self, edit tester: Tester, outcome: Outcome) {
  chain = copy tester.machine.chain
  (page, revision) = (position_of(chain[0].page), chain[0].revision)
  followed = @revisions[page][revision - 1]
  stale = @setup(tester.attempts, followed)
    .filter(step => not @is_working(step.page, tester.platform) or not @is_current(step, step.page))
  doubted = if outcome is :failed { stale + @destroyers(tester.attempts, followed) } else { [] }
  was_blamed = outcome is :failed
    and doubted.is_empty()
    and tester.attempts.all(tried => tried.outcome is not :failed)

  step = tester.machine.next_step()

  // A fake's ids go by its time.
  var tx = saved_state.fake_tx(tester.name, now + 1s * @state.results.size())
  judgment = @state.take_outcome(edit tx, edit tester.machine, step, outcome, "")
  expect (judgment.verdict == :failed) == was_blamed
  expect judgment.doubted_setup == Set.of(doubted.map(it => "{it.page}")).keys().sorted()

  if outcome is not :skipped { @sent.push(tester.name) }
  attempt = Attempt {
    sender: tester.name,
    platform: tester.platform,
    page,
    revision,
    outcome,
    was_blamed,
  }

  tester.attempts.push(attempt)
  @attempts.push(attempt)
  match outcome {
    :passed => tester.held = followed.run(tester.held) else panic("a need wasn't met")
    :failed => tester.held &= ~(followed.creates | followed.destroys)
    :skipped => {}
  }

  @check_chain(tester)
  goals = chain[1..].filter(later => later.is_goal).map(later => later.page)
  is_on_course = outcome is :passed and chain[1..].all(later => {
    @is_working(position_of(later.page), tester.platform)
      and later.revision == @revisions[position_of(later.page)].size
  })

  if is_on_course {
    expect tester.machine.chain == chain[1..]
  } else {
    @check_detour(tester, goals, tester.held)
  }
}

fn Game.correct(self, edit tester: Tester, added: Int, removed: Int) {
  before = copy tester.machine
  correction = Correction { add: facts_in(added), remove: facts_in(removed) }
  @state.take_correction(tester.name, edit tester.machine, correction, now)
  tester.described = (tester.described | added) & ~removed
  tester.held = (tester.held | added) & ~removed
  expect tester.machine.described == facts_in(tester.described)
  expect tester.machine.facts.keys().sorted() == facts_in(tester.held)

  // The steps that it's still ready for go by the revisions that were handed out, even if stale.
  var held = tester.held, kept = 0
  for step in before.chain {
    held = @revisions[position_of(step.page)][step.revision - 1].run(held) else break
    kept += 1
  }

  expect tester.machine.chain.first_items(kept) == before.chain[..kept]
  expect tester.machine.chain[kept..].all(step => step.number > tester.last_number)
  @check_chain(tester, kept)
  goals = before.chain[kept..].filter(step => step.is_goal).map(step => step.page)
  @check_detour(tester, goals, held, kept)
}

// The detour follows the steps that were `kept`, which leave the machine with `held`.
fn Game.check_detour(self, tester: Tester, goals: [Text], held: Int, kept: Int = 0) {
  chain = tester.machine.chain[kept..]
  @world.check_detour(
    held,
    goals.map(goal => position_of(goal)).filter(goal => @awaits_test(goal, tester.platform)),
    chain.map(step => position_of(step.page)),
    List.filled_by(@revisions.size, page => @is_usable(tester, page)),
    room: 24 - kept,
  )

  expect chain.all(step => not step.is_goal or goals.has(step.page))

  // A goal that now sets up for another is still a goal, or the next detour could drop it.
  for goal in goals.filter(slug => @awaits_test(position_of(slug), tester.platform)) {
    expect chain.count(step => step.page == goal and step.is_goal)
      == min(chain.count(step => step.page == goal), 1)
  }
}

fn Game.listed(self) -> List<Platform> { Set.of(@lists.flat_map(names => names)).keys().sorted() }

// Whether one of the machines, each a platform and its facts, could get to the page for a test that
// it awaits, if some failed pages were mended.
fn Game.could_test(
  self,
  starts: [(Platform?, Int)],
  page: Int,
  is_mended: fn(Int) -> Bool,
) -> Bool {
  starts.any(((platform, held)) => {
    @awaits_test(page, platform) and @can_reach(held, page, 24, other => {
      @is_working(other, platform) or (@status_on(other, platform) == :failed and is_mended(other))
    })
  })
}

// Each page is in the one list that the model says, and a blocked page's failures explain it. If no
// platform is `wanted`, this is about the plain report.
fn Game.check_report(self, testers: [Tester], wanted: Platform?) {
  report = report_on(@state, if wanted is none { :overall } else { :on(wanted) }, now)
  var starts: List<(Platform?, Int)> = [(none, 0)]
  for name in @listed() { starts.push((name, 0)) }
  for it in testers {
    starts.extend([(it.platform, it.described), (it.platform, it.held)])
  }

  starts.retain(((platform, _)) => wanted is none or platform == wanted)

  for page in 0..@revisions.size {
    slug = "{page}"
    status = if wanted is none { @status(page) } else { @status_on(page, wanted) }
    awaits_test = status is some(:untested | :outdated | :inconclusive)
    is_reached = @could_test(starts, page, _ => false)
    could_be = @could_test(starts, page, _ => true)
    counts = [
      (report.failed.count(line => line.page == slug), status == :failed),
      (report.passed.count(passed => passed == slug), status == :passed),
      (report.waiting.count(line => line.page == slug), awaits_test and is_reached),
      (
        report.blocked.count(line => line.page == slug),
        awaits_test and not is_reached and could_be,
      ),
      (report.unreachable.count(line => line.page == slug), awaits_test and not could_be),
    ]

    for (count, belongs) in counts {
      expect count == if belongs { 1 } else { 0 }
    }
  }

  expect report.undecided.is_empty()
  for line in report.blocked {
    expect @could_test(starts, position_of(line.page), page => line.behind.has("{page}"))
  }

  for line in report.failed {
    stuck = report.blocked.filter(blocked => blocked.behind.has(line.page))
    expect line.blocks == stuck.map(blocked => blocked.page)
    page = position_of(line.page)
    expect line.platforms == @lists[page].filter(name => @status_on(page, name) == :failed)
  }
}

// Each of these platforms is as likely as none.
fn draw(edit rng: random.Rng, platforms: [Platform]) -> Platform? {
  platforms.get(rng.below(platforms.size + 1))
}

fn play(seed: u32, platforms: [Platform]) {
  var rng = random.new(seed)
  world = World(edit rng)
  var game = Game {
    world,
    revisions: world.pages.map(_ => List<ModelPage>()),
    lists: world.pages.map(_ => List<Platform>()),
  }

  for page, content in world.pages { game.edit_page(page, content) }
  var testers = List.filled_by(3, at => Tester {
    name: "member {at}",
    machine: Machine("laptop", facts_in(world.start), now, platforms.get(at)),
    platform: platforms.get(at),
    described: world.start,
    held: world.start,
  })

  for at, tester in testers { game.state.machines.put((tester.name, "1"), tester.machine) }

  for turn in 1..=125 {
    if rng.below(3) == 0 {
      game.set_platforms(rng.below(world.pages.size), platforms.filter(_ => rng.below(3) > 0))
    }

    at = rng.below(3)
    edit tester = testers[at]
    match rng.below(17) {
      0 | 1 => {
        page = rng.below(world.pages.size)
        game.edit_page(page, World(edit rng).pages[0])
      }
      2 => {
        tester.described = World(edit rng).start
        tester.held = tester.described
        tester.platform = draw(edit rng, platforms)
        tester.machine.describe("laptop", facts_in(tester.held), now, tester.platform)
        tester.attempts.clear()
      }
      12 => if rng.below(2) == 0 { game.delete_page(rng.below(world.pages.size)) }
      13 => game.dismiss_failure(rng.below(world.pages.size), draw(edit rng, platforms))
      14 => game.withdraw(tester.name)
      15 | 16 => {
        (added, removed) = (World(edit rng).start, World(edit rng).start)
        game.correct(edit tester, added & ~removed, removed)
      }
      _ if tester.machine.chain.is_empty() => game.ask(edit tester, has_little_effort: at == 0)
      3 | 4 => game.report(edit tester, :failed)
      5 => game.report(edit tester, :skipped)
      else => game.report(edit tester, :passed)
    }

    for step in tester.machine.chain { tester.last_number = max(tester.last_number, step.number) }
    game.state.machines.put((tester.name, "1"), tester.machine)
    expect game.state.platforms() == game.listed()
    for page in 0..world.pages.size {
      saved = game.state.pages.get("{page}")
      expect saved?.status() == game.status(page)
      for name in platforms { expect saved?.status_on(name) == game.status_on(page, name) }
    }

    if turn % 10 == 0 {
      game.check_report(testers, none)
      for name in game.listed() { game.check_report(testers, name) }
    }
  }
}

test "the queue agrees with a plain model" (seed: u32) { play(seed, []) }

test "the queue agrees with a plain model when there are platforms" (seed: u32) {
  play(seed, ["mac", "linux"])
}
