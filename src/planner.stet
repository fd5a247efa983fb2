// Strings routes together into a chain for one machine. A chain from here is only a proposal, which
// `Machine.assign` checks.
import ./chains { Step }
import ./machines { Machine }
import ./manuals { Entry, Manual, max_chain }
import ./sweeps { Sweep, digest_of, digest_of_ways }

// A chain is only longer than this if its first goal takes more setting up.
const usual_chain = 5

// Other writes wait for a plan, so its searches share a fixed effort.
const plan_effort = 20_000_000

// The part of it that may go on pages which turn out to be out of reach. What's left is enough for
// any one page's search to have its full share, so the pages ahead make no difference to that.
pub const sweep_effort = plan_effort / 2

// Whether the step is a true copy of a page that hasn't failed, and that this machine hasn't set
// aside.
pub spec fn is_fit(manual: Manual, machine: Machine, step: Step) -> Bool {
  any entry in manual.entries {
    (entry.slug, entry.page.revision) == (step.page, step.revision)
      and entry.page.effects == step.effects
      and entry.page.status() is not :failed
      and machine.set_aside.get(step.page) != step.revision
  }
}

// If the chain is empty, the sweep is for the machine to keep until its next request.
pub data Plan { chain: List<Step>, sweep: Sweep }

pub fn new_chain(
  manual: Manual,
  machine: Machine,
  is_taken: fn(Entry) -> Bool,
  max_effort: Int = sweep_effort,
) -> Plan {
  claim every step in result.chain { is_fit(manual, machine, step) }
  claim result.chain.is_empty() or not result.sweep.is_unfinished

  // A page that's taken by another volunteer is only a goal if nothing else can be, so sitting on a
  // chain keeps nobody from working.
  queues = [
    manual.positions(entry => entry.page.awaits_test() and not is_taken(entry)),
    manual.positions(entry => entry.page.awaits_test() and is_taken(entry)),
  ]

  var effort = plan_effort, sweep = copy machine.sweep
  goals = find_goals(manual, machine, queues, edit sweep, edit effort, max_effort)
  if goals.is_empty() { return Plan { chain: [], sweep } }
  Plan { chain: chain_to(manual, machine, goals, usual_chain, edit effort), sweep: Sweep {} }
}

// Returns the first page that the machine can get to, and the rest of that page's queue. It returns
// nothing if there's no such page, or if `max_effort` is spent first, and the sweep says which.
fn find_goals(
  manual: Manual,
  machine: Machine,
  queues: [List<Int>],
  edit sweep: Sweep,
  edit effort: Int,
  max_effort: Int,
) -> List<Int> {
  graph = manual.graph
  is_usable = manual.entries.map(entry => may_use(machine, entry))
  reach = graph.reach(graph.numbers_of(machine.facts.keys()), is_usable)
  ways = digest_of_ways(manual, at => reach.may_lead_to(at, max_chain))
  sweep.resume(ways)

  pause_at = effort - max_effort
  loop {
    for queue in queues {
      for at, goal in queue {
        if not reach.may_lead_to(goal, max_chain) { continue }
        needs = digest_of(manual.entries[goal].page.effects.needs)
        if sweep.ruled_out.has(needs) { continue }
        if effort <= pause_at {
          sweep.is_unfinished = true
          return []
        }

        if graph.route(reach, goal, max_chain, edit effort) is :found(_) { return queue[at..] }
        sweep.ruled_out.add(needs)
      }
    }

    sweep.is_unfinished = false
    if sweep.ways == ways { return [] }
    sweep = Sweep { ways }
  }
}

// Finds another way to the goals among `unfinished`, from where the machine is now. It takes on no
// new ones, so that a chain comes to an end, but it has more room for a detour.
pub fn reroute(manual: Manual, machine: Machine, unfinished: [Step]) -> List<Step> {
  claim every step in result { is_fit(manual, machine, step) }

  goals = unfinished.filter(step => step.is_goal).flat_map(step => {
    manual.positions(entry => entry.slug == step.page and entry.page.awaits_test())
  })

  // A goal that now sets up for another stays a goal, so that the next detour keeps it too.
  var effort = plan_effort
  var chain = chain_to(manual, machine, goals, max_chain, edit effort)
  for goal in goals {
    at = chain.find_where(step => step.page == manual.entries[goal].slug) else continue
    chain[at].is_goal = true
  }

  chain
}

fn may_use(machine: Machine, entry: Entry) -> Bool {
  not entry.page.is_broken() and machine.set_aside.get(entry.slug) != entry.page.revision
}

// Adds a route to each goal in turn, leaving out any that can't be reached or would take the chain
// past `room` pages. The first route may be as long as any chain.
fn chain_to(
  manual: Manual,
  machine: Machine,
  goals: [Int],
  room: Int,
  edit effort: Int,
) -> List<Step> {
  claim every step in result { is_fit(manual, machine, step) }

  graph = manual.graph
  is_usable = manual.entries.map(entry => may_use(machine, entry))
  var held = copy machine.facts, chain = List<Step>()
  var reach = graph.reach(graph.numbers_of(held.keys()), is_usable)

  for goal in goals {
    invariant every step in chain { is_fit(manual, machine, step) }
    invariant every page: Int {
      if reach.allows(page) { is_usable.get(page) == true }
    }

    if chain.size >= room { break }
    if chain.any(step => step.page == manual.entries[goal].slug) { continue }

    max_size = if chain.is_empty() { max_chain } else { room - chain.size }
    :found(route) = graph.shortest_route(reach, goal, max_size, edit effort) else continue

    for at in route {
      invariant every step in chain { is_fit(manual, machine, step) }

      Entry { slug, page } = manual.entries[at]
      chain.push(Step {
        page: slug,
        revision: page.revision,
        effects: page.effects,
        is_goal: at == goal,
      })

      page.effects.apply(edit held)
    }

    reach = graph.reach(graph.numbers_of(held.keys()), is_usable)
  }

  chain
}
