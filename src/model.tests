// Plays random edits, requests and results against both the State and a plain model of the rules in
// NOTES.md.
import random
import server/saved_state
import ./machines { Machine, Outcome }
import ./pages { Revision, Status }
import ./state { State }
import ./worlds { ModelPage, World, facts_in }

const now = Moment.epoch()

data Attempt { page: Int, revision: Int, outcome: Outcome, was_first_failure: Bool }

// `attempts` goes back to when the machine was last described.
data Tester { machine: Machine, held: Int, attempts: List<Attempt> = [] }

data Game {
  state: State = State {},
  tx: saved_state.Tx,  // One serves the whole game, since each fake gives the same ids.
  world: World,        // Each page's latest revision.
  revisions: List<List<ModelPage>>,
  attempts: List<Attempt> = [],
}

fn Game.edit_page(edit self, page: Int, content: ModelPage) {
  @world.pages[page] = content
  @revisions[page].push(content)
  text = "edit {@revisions[page].size}"
  @state.publish("{page}", Revision { title: "Title", text, effects: content.effects() }, now)
}

fn Game.is_current(self, attempt: Attempt, page: Int) -> Bool {
  attempt.page == page and attempt.revision == @revisions[page].size
}

fn Game.status(self, page: Int) -> Status {
  current = @attempts.filter(attempt => @is_current(attempt, page))
  if current.any(attempt => attempt.was_first_failure) { return :failed }
  if current.any(attempt => attempt.outcome is :passed) { return :passed }
  if current.any(attempt => attempt.outcome is :failed) { return :inconclusive }
  has_passed = @attempts.any(attempt => attempt.page == page and attempt.outcome is :passed)
  if has_passed { :outdated } else { :untested }
}

fn Game.is_usable(self, tester: Tester, page: Int) -> Bool {
  @status(page) is not :failed
    and not tester.attempts.any(tried => @is_current(tried, page) and tried.outcome is not :passed)
}

fn Game.is_worth_giving(self, tester: Tester, page: Int) -> Bool {
  is_usable = List.filled_by(@revisions.size, other => @is_usable(tester, other))
  @status(page) is not :passed
    and @world.shortest(tester.held, page, is_usable) is some(size)
    and size <= 12
}

fn number(slug: Str) -> Int { slug.to_int() else panic("a slug here is a number") }

fn Game.check_chain(self, tester: Tester) {
  var held = tester.held
  expect tester.machine.facts.keys().sorted() == facts_in(held) and tester.machine.chain.size <= 12
  for step in tester.machine.chain {
    page = number(step.page)
    expect step.revision == @revisions[page].size and @is_usable(tester, page)
    held = @world.pages[page].run(held) else panic("a need isn't met")
  }
}

fn Game.ask(self, edit tester: Tester) {
  @state.find_work(edit tester.machine, now)
  @check_chain(tester)
  has_work = @revisions.size.any_below(page => @is_worth_giving(tester, page))
  expect tester.machine.chain.any(step => step.is_goal) == has_work
}

fn Game.report(edit self, edit tester: Tester, outcome: Outcome) {
  chain = copy tester.machine.chain
  (page, revision) = (number(chain[0].page), chain[0].revision)
  step = tester.machine.next_step
  _ = @state.take_outcome(edit @tx, edit tester.machine, step, outcome, "")

  was_first_failure =
    outcome is :failed and tester.attempts.all(tried => tried.outcome is not :failed)
  attempt = Attempt { page, revision, outcome, was_first_failure }
  tester.attempts.push(attempt)
  @attempts.push(attempt)
  followed = @revisions[page][revision - 1]
  match outcome {
    :passed => tester.held = followed.run(tester.held) else panic("a need wasn't met")
    :failed => tester.held &= ~(followed.creates | followed.destroys)
    :skipped => {}
  }

  // The first goal that can still be reached is never given up.
  @check_chain(tester)
  goals = chain[1..].filter(later => later.is_goal).map(later => later.page)
  if goals.first_where(goal => @is_worth_giving(tester, number(goal))) is some(goal) {
    expect tester.machine.chain.any(later => later.page == goal)
  }
}

test "the queue agrees with a plain model" (seed: u32) {
  var rng = random.new(seed)
  world = World(edit rng)
  var game = Game {
    tx: saved_state.fake_tx("ann", now),
    world,
    revisions: world.pages.map(_ => List<ModelPage>()),
  }

  for page, content in world.pages { game.edit_page(page, content) }
  var testers = List.filled(3, Tester {
    machine: Machine("laptop", facts_in(world.start), now),
    held: world.start,
  })

  for _ in 0..80 {
    at = rng.below(3)
    edit tester = testers[at]
    match rng.below(12) {
      0 | 1 => {
        page = rng.below(world.pages.size)
        game.edit_page(page, World(edit rng).pages[0])
      }
      2 => {
        tester.held = World(edit rng).start
        tester.machine.describe("laptop", facts_in(tester.held), now)
        tester.attempts.clear()
      }
      _ if tester.machine.chain.is_empty() => game.ask(edit tester)
      3 | 4 => game.report(edit tester, :failed)
      5 => game.report(edit tester, :skipped)
      else => game.report(edit tester, :passed)
    }

    game.state.machines.put(("ann", "{at}"), tester.machine)
    for page in 0..world.pages.size {
      expect game.state.pages.get("{page}")?.status() == game.status(page)
    }
  }
}
