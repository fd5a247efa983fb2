// Strings routes together into a chain for one machine. A chain from here is only a proposal, which
// `Machine.extend` checks. The manual is the one for that machine's platform.
import ./budgets { Budget }
import ./chains { Step }
import ./facts { Fact }
import ./machines { Machine }
import ./manuals { Entry, Manual, max_chain }
import ./search { Reach }
import ./sweeps { Sweep, digest_of, digest_of_ways }

// A chain is only longer than this if its first goal takes more setting up.
const usual_chain = 5

// Other writes wait for a plan, so its searches share a fixed effort.
const plan_effort = 20_000_000

// The part of it that may go on pages which turn out to be out of reach. What's left is enough for
// any one page's search to have its full share, so the pages ahead make no difference to that.
pub const sweep_effort = plan_effort / 2

// Whether the step is a true copy of a page that hasn't failed, and that this machine hasn't set
// aside.
pub spec fn is_fit(manual: Manual, machine: Machine, step: Step) -> Bool {
  any entry in manual.entries {
    (entry.slug, entry.page.revision) == (step.page, step.revision)
      and entry.page.effects == step.effects
      and entry.status is not :failed
      and machine.set_aside.get(step.page) != step.revision
  }
}

// If the chain is empty, the sweep is for the machine to keep until its next request.
pub data Plan { chain: List<Step>, sweep: Sweep }

pub fn new_chain(
  manual: Manual,
  machine: Machine,
  is_taken: fn(Entry) -> Bool,
  max_effort: Int = sweep_effort,
) -> Plan {
  claim every step in result.chain { is_fit(manual, machine, step) }
  claim result.chain.is_empty() or not result.sweep.is_unfinished

  // A page that's taken by another volunteer is only a goal if nothing else can be, so sitting on a
  // chain keeps nobody from working.
  queues = [
    manual.positions(entry => entry.status.awaits_test() and not is_taken(entry)),
    manual.positions(entry => entry.status.awaits_test() and is_taken(entry)),
  ]

  var budget = Budget(plan_effort), sweep = copy machine.sweep
  chain = sweep_queues(manual, machine, queues, edit sweep, edit budget, max_effort)
  Plan { sweep: if chain.is_empty() { sweep } else { Sweep {} }, chain }
}

// Returns a chain that begins with the first page that the machine can get to. It's empty if
// there's no such page, or if `max_effort` is spent first, and the sweep says which.
fn sweep_queues(
  manual: Manual,
  machine: Machine,
  queues: [List<Int>],
  edit sweep: Sweep,
  edit budget: Budget,
  max_effort: Int,
) -> List<Step> {
  claim every step in result { is_fit(manual, machine, step) }

  whole = reach_from(manual, machine, machine.facts)
  ways = digest_of_ways(manual, at => whole.may_lead_to(at, max_chain))
  sweep.resume(ways)

  pause_at = budget.spare - max_effort
  loop {
    var reach = copy whole
    for queue in queues {
      invariant every page: Int {
        if reach.allows(page) { whole.allows(page) }
      }

      for at, goal in queue {
        if not reach.may_lead_to(goal, max_chain) { continue }
        needs = digest_of(manual.entries[goal].page.effects.needs)
        if not sweep.ruled_out.has(needs) {
          if budget.spare <= pause_at {
            sweep.is_unfinished = true
            return []
          }

          if manual.graph.shortest_route(reach, goal, max_chain, edit budget) is :found(route) {
            return fill_out(manual, machine, route, queue[at + 1..], edit budget)
          }

          sweep.ruled_out.add(needs)
        }

        // Otherwise later searches would spend their own effort on it, as a way to what it creates.
        reach.exclude(goal)
      }
    }

    sweep.is_unfinished = false
    if sweep.ways == ways { return [] }
    sweep = Sweep { ways }
  }
}

// Finds another way to the goals among `unfinished`, from where the `kept` steps leave the machine.
// It takes on no new ones, so that a chain comes to an end, but it has more room for a detour.
pub fn reroute(
  manual: Manual,
  machine: Machine,
  unfinished: [Step],
  kept: [Step] = [],
) -> List<Step> {
  claim every step in result { is_fit(manual, machine, step) }

  goals = unfinished.filter(step => step.is_goal).flat_map(step => {
    manual.positions(entry => entry.slug == step.page and entry.status.awaits_test())
  })

  room = max_chain - kept.size
  var held = copy machine.facts, budget = Budget(plan_effort)
  for step in kept { step.effects.apply(edit held) }
  var chain = detour(manual, machine, held, goals, room, :same, edit budget)
  if count_kept(manual, goals, chain) < goals.size {
    other = detour(manual, machine, held, goals, room, :free, edit budget)
    if count_kept(manual, goals, other) > count_kept(manual, goals, chain) { chain = other }
  }

  // A goal that now sets up for another stays a goal, so that the next detour keeps it too.
  for goal in goals {
    at = chain.find_where(step => step.page == manual.entries[goal].slug) else continue
    chain[at].is_goal = true
  }

  chain
}

type Order = same | free

// Returns the chain from `held` that keeps the most goals. Of those that keep as many, it's the one
// that takes the earlier goals first. A chain has at most five goals, so every order can be tried.
fn detour(
  manual: Manual,
  machine: Machine,
  held: Set<Fact>,
  goals: [Int],
  room: Int,
  order: Order,
  edit budget: Budget,
) -> List<Step> {
  require room <= max_chain

  claim every step in result { is_fit(manual, machine, step) }

  if goals.is_empty() { return [] }
  reach = reach_from(manual, machine, held)
  candidates = goals.filter(goal => reach.may_lead_to(goal, room))
  var best = List<Step>(), open = copy candidates
  for goal in candidates {
    if count_kept(manual, goals, best) >= open.size { break }
    outcome = manual.graph.shortest_route(reach, goal, room, edit budget)

    // A goal that's out of reach here is out of reach after any other, too.
    if outcome is :impossible or order is :same { open.retain(other => other != goal) }
    :found(route) = outcome else continue

    var after = copy held
    first = follow(manual, route, edit after)
    rest = open.filter(other => not route.has(other))

    // allow(may-not-terminate): `rest` has at least one goal fewer.
    chain = first + detour(manual, machine, after, rest, room - route.size, order, edit budget)
    if count_kept(manual, goals, chain) > count_kept(manual, goals, best) { best = chain }
  }

  best
}

fn count_kept(manual: Manual, goals: [Int], chain: [Step]) -> Int {
  goals.count(goal => chain.any(step => step.page == manual.entries[goal].slug))
}

fn may_use(machine: Machine, entry: Entry) -> Bool {
  entry.status is not :failed and machine.set_aside.get(entry.slug) != entry.page.revision
}

fn reach_from(manual: Manual, machine: Machine, held: Set<Fact>) -> Reach {
  claim every at: Int {
    if result.allows(at) {
      manual.entries.get(at) is some(entry) and may_use(machine, entry)
    }
  }

  is_usable = manual.entries.map(entry => may_use(machine, entry))
  manual.graph.reach(manual.graph.numbers_of(held.keys()), is_usable)
}

// Returns the route's steps, and changes `held` as they would.
fn follow(manual: Manual, route: [Int], edit held: Set<Fact>) -> List<Step> {
  for at in route { manual.entries[at].page.effects.apply(edit held) }
  route.map(at => {
    Entry { slug, page, .. } = manual.entries[at]
    Step { page: slug, revision: page.revision, effects: page.effects, is_goal: at == route.last() }
  })
}

// Follows `first` with a route to each goal in turn, leaving out any that can't be reached or would
// take the chain past its usual length.
fn fill_out(
  manual: Manual,
  machine: Machine,
  first: [Int],
  goals: [Int],
  edit budget: Budget,
) -> List<Step> {
  proved require every at in first {
    manual.entries.get(at) is some(entry) and may_use(machine, entry)
  }

  claim every step in result { is_fit(manual, machine, step) }

  var held = copy machine.facts
  var chain = follow(manual, first, edit held)
  var reach = reach_from(manual, machine, held)
  for goal in goals {
    invariant every at: Int {
      if reach.allows(at) {
        manual.entries.get(at) is some(entry) and may_use(machine, entry)
      }
    }

    if chain.size >= usual_chain { break }
    if chain.any(step => step.page == manual.entries[goal].slug) { continue }

    room = usual_chain - chain.size
    :found(route) = manual.graph.shortest_route(reach, goal, room, edit budget) else continue
    chain += follow(manual, route, edit held)
    reach = reach_from(manual, machine, held)
  }

  chain
}
