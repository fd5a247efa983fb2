// Compares detours with a model that tries every order of their goals, and every shortest way to
// each.
import random
import ./chains { Step }
import ./machines { Machine }
import ./planner
import ./samples { manual_of, now, state_of }
import ./worlds { ModelPage, World, facts_in, position_of }

// Returns the pages of the detour to these goals.
fn detour(world: World, goals: [Int], is_usable: [Bool]) -> List<Int> {
  manual = manual_of(state_of(world, at => is_usable[at]))
  unfinished = goals.map(at => {
    Step { page: "{at}", revision: 1, effects: world.pages[at].effects(), is_goal: true }
  })

  planner.reroute(manual, Machine("laptop", facts_in(world.start), now), unfinished)
    .map(step => position_of(step.page))
}

test "a detour keeps as many goals as any order would, in their old order if it can" (seed: u32) {
  var rng = random.new(seed)
  for _ in 0..10 {
    var world = World(edit rng)
    world.start |= World(edit rng).start
    is_usable = world.pages.map(_ => rng.below(6) > 0)
    var goals = List.filled_by(world.pages.size, at => Int(at))
    rng.shuffle(edit goals)
    goals.truncate(5)
    world.check_detour(world.start, goals, detour(world, goals, is_usable), is_usable)
  }
}

fn detour_to(goals: [Int], start: Int, take pages: List<ModelPage>) -> List<Int> {
  is_usable = pages.map(_ => true)
  detour(World { start, pages }, goals, is_usable)
}

test "a detour drops the goal that would leave no room for two others" {
  var pages = List.filled_by(24, at => ModelPage { needs: 1 << at, creates: 2 << at })
  pages.extend([ModelPage {}, ModelPage {}])
  expect detour_to([23, 24], 1, pages) == List.filled_by(24, at => Int(at))
  expect detour_to([23, 24, 25], 1, pages) == [24, 25]
}

test "a detour keeps the old order if leaving out a goal keeps as many as another order would" {
  pages: List<ModelPage> = [
    ModelPage { needs: 1, destroys: 3 },
    ModelPage { needs: 2 },
    ModelPage { needs: 1, destroys: 1 },
  ]
  expect detour_to([0, 1, 2], 3, pages) == [1, 2]
}
