import random
import ./samples { add_hard_pages, add_page, manual_of, state_of }
import ./state { State }
import ./worlds { World, facts_in }

fn prospects(state: State, machines: [List<Text>]) -> Map<Text, Prospect> {
  manual = manual_of(state)
  starts = Set.of(machines.map(held => manual.graph.numbers_of(held)))
  Map.of_pairs(
    survey(manual, Map.of_pairs([(none, starts)]))
      .map((at, prospect) => (manual.entries[at].slug, prospect))
  )
}

test "two machines' facts aren't pooled, and a need that nothing meets is named" {
  var state = State {}
  add_page(edit state, "both", needs: "linux mac")
  add_page(edit state, "mac", needs: "mac")
  add_page(edit state, "typo", needs: "linux instaled")
  found = prospects(state, [["linux"], ["mac"]])
  expect found.get("mac") == :reachable
  expect found.get("both") == :unreachable([]) and found.get("typo") == :unreachable(["instaled"])
}

test "a page that needs nothing is reachable before anyone has described a machine" {
  var state = State {}
  add_page(edit state, "about")
  expect prospects(state, []).get("about") == :reachable
}

test "a page that's too hard to search isn't called unreachable" {
  var state = State {}
  add_hard_pages(edit state, 1)
  expect prospects(state, []).get("hard-0") == :undecided
}

test "a search that gave up on one machine isn't settled by another that has no route" {
  var state = State {}
  add_hard_pages(edit state, 1, part_needs: "linux")
  expect prospects(state, [["linux"]]).get("hard-0") == :undecided
}

test "a page isn't called unreachable if the effort runs out before its machine is tried" {
  var state = State {}
  add_page(edit state, "on-a-mac", needs: "mac")
  manual = manual_of(state)
  machines: Machines = Map.of_pairs([(none, Set.of([manual.graph.numbers_of(["mac"])]))])
  expect survey(manual, machines).get(0) == :reachable
  expect survey(manual, machines, max_effort: 0).get(0) == :undecided
}

fn World.can_reach(self, starts: [Int], goal: Int, is_usable: [Bool]) -> Bool {
  starts.any(start => @shortest(start, goal, is_usable) is some(size) and size <= 24)
}

test "every prospect agrees with the model" (seed: u32) {
  var rng = random.new(seed)
  for _ in 0..20 {
    world = World(edit rng)
    starts: List<Int> = [world.start, World(edit rng).start]
    is_working = world.pages.map(_ => rng.below(3) > 0)
    state = state_of(world, at => is_working[at])
    found = prospects(state, starts.map(start => facts_in(start).map(fact => Text(fact))))

    for goal in 0..world.pages.size {
      prospect = found.get("{goal}")
      if not is_working[goal] {
        expect prospect is none
      } else if world.can_reach(starts, goal, is_working) {
        expect prospect == :reachable
      } else if not world.can_reach(starts, goal, is_working.map(_ => true)) {
        expect prospect is some(:unreachable(_))
      } else {
        // On some machine, mending the named pages is enough, and mending fewer of them isn't.
        some(:blocked(behind)) = prospect else panic("it should be blocked")
        expect starts.any(start => {
          world.can_reach([start], goal, mended(is_working, behind)) and behind.all(spared => {
            not world.can_reach(
              [start],
              goal,
              mended(is_working, behind.filter(slug => slug != spared)),
            )
          })
        })
      }
    }
  }
}

fn mended(is_working: [Bool], slugs: [Text]) -> List<Bool> {
  List.filled_by(is_working.size, at => is_working[at] or slugs.has("{at}"))
}

test "one platform's hard pages don't make the report give up on another's" {
  (crowded, quiet) = each<(Platform, Platform)>(("linux", "mac"), ("mac", "linux"))
  var state = State {}
  add_hard_pages(edit state, 100)
  for n in 0..100 { state.set_platforms("hard-{n}", [crowded]) }
  add_page(edit state, "easy", needs: "part-7")
  state.set_platforms("easy", [quiet])

  manual = manual_of(state)
  machines: Machines = Map.of_pairs([("linux", Set()), ("mac", Set())])
  [easy] = manual.positions(entry => entry.slug == "easy") else panic("it was listed")
  expect survey(manual, machines, max_effort: 100_000).get(easy) == :reachable
}
