import random
import ./facts { Effects, Fact }
import ./pages { Page, Revision }
import ./worlds { World, facts_in }

const now = Moment.epoch()

fn page(slug: Str, take effects: Effects, has_failed: Bool = false) -> (Text, Page) {
  var made = Page(1, Revision { title: slug, text: "text", effects }, now)
  if has_failed { made.record(1, :failed) }
  (slug, made)
}

fn prospects(take listed: List<(Text, Page)>, machines: [List<Text>]) -> Map<Text, Prospect> {
  manual = Manual(listed, now)
  starts = Set.of(machines.map(held => manual.graph.numbers_of(held)))
  Map.of_pairs(
    survey(manual, Map.of_pairs([(none, starts)]))
      .map((at, prospect) => (manual.entries[at].slug, prospect))
  )
}

test "two machines' facts aren't pooled, and a need that nothing meets is named" {
  found = prospects(
    [
      page("both", Effects { needs: ["linux", "mac"] }),
      page("mac", Effects { needs: ["mac"] }),
      page("typo", Effects { needs: ["linux", "instaled"] }),
    ],
    [["linux"], ["mac"]],
  )

  expect found.get("mac") == :reachable
  expect found.get("both") == :unreachable([]) and found.get("typo") == :unreachable(["instaled"])
  expect prospects([page("about", Effects {})], []).get("about") == :reachable
}

test "a page that's too hard to search isn't called unreachable" {
  parts: List<Fact> = List.filled_by(32, i => "part-{i}")
  var listed = parts.map(part => page(part, Effects { creates: [part] }))
  listed.push(page("hard", Effects { needs: parts }))
  expect prospects(listed, []).get("hard") == :undecided
}

test "a search that gave up on one machine isn't settled by another that has no route" {
  parts: List<Fact> = List.filled_by(32, i => "part-{i}")
  var listed = parts.map(part => page(part, Effects { needs: ["linux"], creates: [part] }))
  listed.push(page("hard", Effects { needs: parts }))
  expect prospects(listed, [["linux"]]).get("hard") == :undecided
}

test "a page isn't called unreachable if the effort runs out before its machine is tried" {
  manual = Manual([page("on-a-mac", Effects { needs: ["mac"] })], now)
  machines: Machines = Map.of_pairs([(none, Set.of([manual.graph.numbers_of(["mac"])]))])
  expect survey(manual, machines).get(0) == :reachable
  expect survey(manual, machines, max_effort: 0).get(0) == :undecided
}

fn World.can_reach(self, starts: [Int], goal: Int, is_usable: [Bool]) -> Bool {
  starts.any(start => @shortest(start, goal, is_usable) is some(size) and size <= 24)
}

test "every prospect agrees with the model" (seed: u32) {
  var rng = random.new(seed)
  for _ in 0..20 {
    world = World(edit rng)
    starts: List<Int> = [world.start, World(edit rng).start]
    is_working = world.pages.map(_ => rng.below(3) > 0)
    listed = List.filled_by(
      world.pages.size,
      at => page("{at}", world.pages[at].effects(), not is_working[at]),
    )
    found = prospects(listed, starts.map(start => facts_in(start).map(fact => Text(fact))))

    for goal in 0..world.pages.size {
      prospect = found.get("{goal}")
      if not is_working[goal] {
        expect prospect is none
      } else if world.can_reach(starts, goal, is_working) {
        expect prospect == :reachable
      } else if not world.can_reach(starts, goal, is_working.map(_ => true)) {
        expect prospect is some(:unreachable(_))
      } else {
        // On some machine, mending the named pages is enough, and mending fewer of them isn't.
        some(:blocked(behind)) = prospect else panic("it should be blocked")
        expect starts.any(start => {
          world.can_reach([start], goal, mended(is_working, behind)) and behind.all(spared => {
            not world.can_reach(
              [start],
              goal,
              mended(is_working, behind.filter(slug => slug != spared)),
            )
          })
        })
      }
    }
  }
}

fn mended(is_working: [Bool], slugs: [Text]) -> List<Bool> {
  List.filled_by(is_working.size, at => is_working[at] or slugs.has("{at}"))
}

fn page_for(platform: Platform, slug: Str, take effects: Effects) -> (Text, Page) {
  var listed = page(slug, effects)
  listed.1.list_platforms([platform], [])
  listed
}

test "one platform's hard pages don't make the report give up on another's" {
  (crowded, quiet) = each<(Platform, Platform)>(("linux", "mac"), ("mac", "linux"))
  parts: List<Fact> = List.filled_by(32, i => "part-{i}")
  var listed = parts.map(part => page(part, Effects { creates: [part] }))
  for i in 0..100 {
    listed.push(page_for(crowded, "hard-{i}", Effects { needs: parts }))
  }

  listed.push(page_for(quiet, "easy", Effects { needs: ["part-7"] }))

  manual = Manual(listed, now)
  machines: Machines = Map.of_pairs([("linux", Set()), ("mac", Set())])
  [easy] = manual.positions(entry => entry.slug == "easy") else panic("it was listed")
  expect survey(manual, machines, max_effort: 100_000).get(easy) == :reachable
}
