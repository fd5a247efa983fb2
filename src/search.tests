import random
import ./samples { add_hard_pages, manual_of }
import ./state { State }
import ./worlds { World, facts_in }

fn route_to_last(manual: [Effects], held: [Text], effort: Int = 100_000) -> Route {
  var graph = Graph(), left = effort
  for effects in manual { graph.add(effects) }
  reach = graph.reach(graph.numbers_of(held), manual.map(_ => true))
  problem = Problem { graph, reach, goal: manual.size - 1, max_size: 24 }
  problem.search(problem.whole(), edit left)
}

const restoring: List<Effects> = [
  Effects { needs: ["data"], destroys: ["data"], creates: ["empty"] },
  Effects { needs: ["installed", "data"], creates: ["backup"] },
  Effects { needs: ["installed"], creates: ["data"], destroys: ["empty"] },
  Effects { needs: ["linux"], creates: ["installed"] },
  Effects { needs: ["backup", "empty"], creates: ["data"] },
]

test "the backup is made before the data is wiped" {
  expect route_to_last(restoring, ["linux"]) == :found([3, 2, 1, 0, 4])
  expect route_to_last(restoring, ["installed", "data"]) == :found([1, 0, 4])
  expect route_to_last(restoring, ["mac"]) == :impossible
}

test "running out of effort isn't mistaken for there being no route" {
  expect route_to_last(restoring, ["linux"], effort: 3) == :gave_up
}

test "a goal that's too hard to search takes at least one share, and under seven" {
  var state = State {}
  add_hard_pages(edit state, 1)
  graph = manual_of(state).graph  // The hard page comes first, by its slug.
  effort = each(0, 16_008, 128_008, 1_024_008, 20_000_000)
  var budget = Budget(effort), purse = Purse.empty()
  share = budget.share(purse)
  reach = graph.reach([], graph.nodes.map(_ => true))
  expect graph.route(reach, 0, 24, edit budget, edit purse) == :gave_up
  expect share <= effort - budget.spare < 7 * share
}

test "a route that works is found whenever one is short enough" (seed: u32) {
  var rng = random.new(seed)
  for _ in 0..30 {
    world = World(edit rng)
    (is_usable, max_size) = (world.pages.map(_ => rng.below(6) > 0), 1 + rng.below(8))
    var graph = Graph()
    for page in world.pages { graph.add(page.effects()) }
    reach = graph.reach(graph.numbers_of(facts_in(world.start)), is_usable)

    for goal in 0..world.pages.size {
      var budget = Budget(1_000_000), purse = Purse.empty(), held = world.start
      match graph.route(reach, goal, max_size, edit budget, edit purse) {
        :found(route) => {
          expect route.size <= max_size and route.last() == goal
          for page in route {
            expect is_usable[page]
            held = world.pages[page].run(held) else panic("a need isn't met")
          }
        }
        :impossible => expect (world.shortest(held, goal, is_usable) else 99) > max_size
        :gave_up => panic("a small world is easy")
      }
    }
  }
}

// `route` seldom needs a focus in so small a world, so this asks for one.
test "a focus loses no route, even when there's no room to spare" (seed: u32, is_widened: Bool) {
  var rng = random.new(seed)
  for _ in 0..30 {
    world = World(edit rng)
    is_usable = world.pages.map(_ => rng.below(6) > 0)
    var graph = Graph()
    for page in world.pages { graph.add(page.effects()) }
    reach = graph.reach(graph.numbers_of(facts_in(world.start)), is_usable)

    for goal in 0..world.pages.size {
      size = world.shortest(world.start, goal, is_usable)
      problem = Problem { graph, reach, goal, max_size: size else 24 }
      var effort = 1_000_000
      outcome = if is_widened {
        problem.widen(problem.goal_needs(), edit effort)
      } else {
        focus = problem.full_focus(edit effort)
        problem.search(focus else panic("a small world is easy"), edit effort)
      }

      match outcome {
        :found(route) => {
          expect route.size == size
          var held = world.start
          for page in route {
            held = world.pages[page].run(held) else panic("a need isn't met")
          }
        }
        :impossible => expect size is none
        :gave_up => panic("a small world is easy")
      }
    }
  }
}
