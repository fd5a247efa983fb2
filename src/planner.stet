// Strings routes together into a chain for one machine. A chain from here is only a proposal, which
// `Machine.assign` checks.
import ./chains { Step }
import ./machines { Machine }
import ./manuals { Entry, Manual, max_chain }

// A chain is only longer than this if its first goal takes more setting up.
const usual_chain = 5

// Other writes wait for a plan, so its searches share a fixed effort.
pub const plan_effort = 20_000_000

// Whether the step is a true copy of a page that hasn't failed, and that this machine hasn't set
// aside.
pub spec fn is_fit(manual: Manual, machine: Machine, step: Step) -> Bool {
  any entry in manual.entries {
    (entry.slug, entry.page.revision) == (step.page, step.revision)
      and entry.page.effects == step.effects
      and entry.page.status() is not :failed
      and machine.set_aside.get(step.page) != step.revision
  }
}

// Returns an empty chain if the machine can't get to any page. A page that's taken by another
// volunteer is only a goal if nothing else can be, so sitting on a chain keeps nobody from working.
pub fn new_chain(manual: Manual, machine: Machine, is_taken: fn(Entry) -> Bool, max_effort: Int = plan_effort) -> List<Step> {
  claim every step in result { is_fit(manual, machine, step) }

  var effort = max_effort
  untaken = manual.positions(entry => entry.page.awaits_test() and not is_taken(entry))
  chain = chain_to(manual, machine, untaken, usual_chain, edit effort)
  if not chain.is_empty() { return chain }
  taken = manual.positions(entry => entry.page.awaits_test() and is_taken(entry))
  chain_to(manual, machine, taken, usual_chain, edit effort)
}

// Finds another way to the goals among `unfinished`, from where the machine is now. It takes on no
// new ones, so that a chain comes to an end, but it has more room for a detour.
pub fn reroute(manual: Manual, machine: Machine, unfinished: [Step]) -> List<Step> {
  claim every step in result { is_fit(manual, machine, step) }

  goals = unfinished.filter(step => step.is_goal).flat_map(step => {
    manual.positions(entry => entry.slug == step.page and entry.page.awaits_test())
  })

  // A goal that now sets up for another stays a goal, so that the next detour keeps it too.
  var effort = plan_effort
  var chain = chain_to(manual, machine, goals, max_chain, edit effort)
  for goal in goals {
    at = chain.find_where(step => step.page == manual.entries[goal].slug) else continue
    chain[at].is_goal = true
  }

  chain
}

fn may_use(machine: Machine, entry: Entry) -> Bool {
  not entry.page.is_broken() and machine.set_aside.get(entry.slug) != entry.page.revision
}

// Adds a route to each goal in turn, leaving out any that can't be reached or would take the chain
// past `room` pages. The first route may be as long as any chain.
fn chain_to(
  manual: Manual,
  machine: Machine,
  goals: [Int],
  room: Int,
  edit effort: Int,
) -> List<Step> {
  claim every step in result { is_fit(manual, machine, step) }

  graph = manual.graph
  is_usable = manual.entries.map(entry => may_use(machine, entry))
  var held = copy machine.facts, chain = List<Step>()
  var reach = graph.reach(graph.numbers_of(held.keys()), is_usable)

  for goal in goals {
    invariant every step in chain { is_fit(manual, machine, step) }
    invariant every page: Int {
      if reach.allows(page) { is_usable.get(page) == true }
    }

    if chain.size >= room { break }
    if chain.any(step => step.page == manual.entries[goal].slug) { continue }

    max_size = if chain.is_empty() { max_chain } else { room - chain.size }
    :found(route) = graph.shortest_route(reach, goal, max_size, edit effort) else continue

    for at in route {
      invariant every step in chain { is_fit(manual, machine, step) }

      Entry { slug, page } = manual.entries[at]
      chain.push(Step {
        page: slug,
        revision: page.revision,
        effects: page.effects,
        is_goal: at == goal,
      })

      page.effects.apply(edit held)
    }

    reach = graph.reach(graph.numbers_of(held.keys()), is_usable)
  }

  chain
}
