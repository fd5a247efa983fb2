// Manuals that are shaped like a real product's, and large enough to use up a search's effort. The
// product is installed in one of several ways, stopped, started and upgraded. Its features need
// each other and a certain state, and each guide needs a few features.
import random
import ./facts { Effects, Fact, Platform }
import ./machines { Machine }
import ./planner
import ./reachability
import ./samples { add_page, add_page_with, add_parts, manual_of, mark, now, set_views, state_of }
import ./state { State }
import ./worlds { ModelPage, World, facts_in, position_of }

const fresh = 1 << 0
const installed = 1 << 1
const stopped = 1 << 2
const running = 1 << 3
const v1 = 1 << 4
const v2 = 1 << 5
const packaged = 1 << 6
const compiled = 1 << 7
const loaded = 1 << 8
const backed_up = 1 << 9

const feature_count = 40
const guide_count = 100
const product_size = basics.size + feature_count + guide_count

fn feature(number: Int) -> Int { 1 << (10 + number) }

// Starting and stopping come first.
const basics: List<ModelPage> = [
  ModelPage { needs: installed | stopped, creates: running, destroys: stopped },
  ModelPage { needs: running, creates: stopped, destroys: running },
  ModelPage { needs: fresh, creates: installed | stopped | v1 | packaged, destroys: fresh },
  ModelPage { needs: fresh, creates: installed | stopped | v2 | packaged, destroys: fresh },
  ModelPage { needs: fresh, creates: installed | stopped | v2 | compiled, destroys: fresh },
  ModelPage { needs: v1 | stopped | backed_up, creates: v2, destroys: v1 },
  ModelPage { needs: running, creates: loaded, destroys: 0 },
  ModelPage { needs: running | loaded, creates: backed_up, destroys: 0 },
  ModelPage {
    needs: installed | stopped,
    creates: fresh,
    destroys: installed | stopped | v1 | v2 | packaged | compiled | loaded,
  },
]

fn one_of(edit rng: random.Rng, choices: [Int]) -> Int { choices[rng.below(choices.size)] }

// The basics are followed by a page for each feature, and then by the guides.
fn product(edit rng: random.Rng) -> World {
  var pages = copy basics
  for number in 0..feature_count {
    other = if number > 0 and rng.below(5) < 2 { feature(rng.below(number)) } else { 0 }
    needs = installed | other | one_of(edit rng, [0, 0, 0, v1, v2, v2, packaged, compiled])
    pages.push(match rng.below(3) {
      0 => ModelPage { needs: needs | running, creates: feature(number), destroys: 0 }
      1 => ModelPage { needs: needs | stopped, creates: feature(number), destroys: 0 }
      else => ModelPage { needs, creates: feature(number) | running, destroys: stopped }
    })
  }

  for _ in 0..guide_count {
    var needs = running | one_of(edit rng, [0, loaded, loaded, backed_up])
    for _ in 0..=rng.below(4) { needs |= feature(rng.below(feature_count)) }
    pages.push(ModelPage { needs, creates: 0, destroys: 0 })
  }

  World { start: fresh, pages }
}

// The size of the shortest route, if it fits in a chain. The model would take too long with every
// feature, so it's given just those that lead to the goal. Another could only help by starting the
// product, and the basics do that as well. Pages that were added after the guides are all tried.
fn distance(world: World, goal: Int, broken: Int? = none) -> Int? {
  var wanted = world.pages[goal].needs
  var is_usable =
    List.filled_by(world.pages.size, at => at < basics.size or at == goal or at >= product_size)
  for number in reverse 0..feature_count {
    if (wanted & feature(number)) == 0 { continue }
    is_usable[basics.size + number] = true
    wanted |= world.pages[basics.size + number].needs
  }

  if broken is some(at) { is_usable[at] = false }
  size = try world.shortest(world.start, goal, is_usable)
  if size <= 24 { size } else { none }
}

fn true_prospect(world: World, goal: Int, broken: Int) -> reachability.Prospect {
  if distance(world, goal, broken) is not none { return :reachable }
  if distance(world, goal) is none { :unreachable([]) } else { :blocked(["{broken}"]) }
}

// The world's pages, each with fewer than `max_views`.
fn with_drawn_views(world: World, max_views: Int, edit rng: random.Rng) -> State {
  var state = state_of(world, _ => true)
  for at in 0..world.pages.size { set_views(edit state, "{at}", rng.below(max_views)) }
  state
}

fn pass_all_but_last(edit state: State, count: Int) {
  for at in 0..product_size - count { mark(edit state, "{at}", :passed) }
}

// A search isn't promised to succeed on every manual, so these tests draw the same ones each time.
test "every page within reach of a chain is handed out, by a shortest route" {
  var rng = random.new(each(0..10))
  world = product(edit rng)
  var state = with_drawn_views(world, 100_000, edit rng)
  machine = Machine("laptop", facts_in(world.start), now)
  loop {
    chain = planner.new_chain(manual_of(state), machine, _ => false).chain
    first = chain.find_where(step => step.is_goal) else break
    expect distance(world, position_of(chain[first].page)) == first + 1
    expect chain.size <= max(first + 1, 5)
    for step in chain { mark(edit state, step.page, :passed) }
  }

  for at in 0..world.pages.size {
    expect state.pages.get("{at}")?.status().awaits_test() == (distance(world, at) is none)
  }
}

test "after a failure, every page is found to be reachable, blocked or unreachable, as it is" {
  var rng = random.new(each(0..10))
  world = product(edit rng)
  var state = with_drawn_views(world, 100_000, edit rng)
  broken = 2 + rng.below(basics.size + 3)
  mark(edit state, "{broken}", :failed)

  manual = manual_of(state)
  starts = Set.of([manual.graph.numbers_of(facts_in(world.start))])
  prospects = reachability.survey(manual, Map.of_pairs([(none, starts)]))
  expect prospects.size == world.pages.size - 1
  for at, prospect in prospects {
    goal = position_of(manual.entries[at].slug)
    expect prospect == true_prospect(world, goal, broken)
  }
}

// Adds pages that each need more parts than fit in a chain, which a search can't tell.
fn add_crowd(edit state: State, size: Int, edit rng: random.Rng, part_needs: Str = "") {
  var parts = add_parts(edit state, 40, part_needs)
  for part in parts { mark(edit state, part, :passed) }
  for n in 0..size {
    rng.shuffle(edit parts)
    effects = Effects { needs: copy parts[..24 + rng.below(9)] }
    add_page_with(edit state, "hard-{n}", effects, views: 50_000 + rng.below(1_000_000))
  }
}

// Asks this many times, and returns the first goal and the number of pages before it.
fn State.first_goal(self, asks: Int, max_effort: Int) -> (Text, Int)? {
  var machine = Machine("laptop", facts_in(fresh), now)
  for _ in 0..asks { @find_work(edit machine, now, max_effort) }
  at = try machine.chain.find_where(step => step.is_goal)
  (machine.chain[at].page, at)
}

test "whoever keeps asking gets the goal that they would without the pages that are out of reach" {
  set_time_limit(2m)
  var rng = random.new(each(0..12))
  world = product(edit rng)
  var state = with_drawn_views(world, 100_000, edit rng)

  // The nearer pages have passed, so that what's left takes some finding.
  for at in 0..world.pages.size {
    if distance(world, at) is some(size) and size <= 11 { mark(edit state, "{at}", :passed) }
  }

  // Some of the pages may be in someone else's chain.
  if rng.below(2) == 0 {
    var other = Machine("laptop", facts_in(fresh), now)
    state.find_work(edit other, now)
    state.machines.put(("bo", "1"), other)
  }

  expected = state.first_goal(1, planner.sweep_effort) else panic("there's work")
  size = 1 + rng.below(4)
  add_crowd(edit state, size, edit rng)
  expect state.first_goal(asks: size + 1, max_effort: 1 << rng.below(20)) == expected
}

test "pages that are out of reach don't make the report give up on the others" {
  set_time_limit(2m)
  var rng = random.new(each(0..3))
  world = product(edit rng)
  var state = with_drawn_views(world, 50_000, edit rng)
  pass_all_but_last(edit state, 10)
  add_crowd(edit state, 50, edit rng)
  manual = manual_of(state)
  starts = Set.of([manual.graph.numbers_of(facts_in(fresh))])
  for at, prospect in reachability.survey(
    manual,
    Map.of_pairs([(none, starts)]),
    max_effort: 2_000_000,
  ) {
    goal = manual.entries[at].slug.to_int() else continue
    expect (prospect is :reachable) == (distance(world, goal) is not none)
  }
}

test "hard pages on many machines change no other prospect, whichever machine settles it" {
  set_time_limit(5m)
  var rng = random.new(each(0..12))
  world = product(edit rng)
  var state = with_drawn_views(world, 50_000, edit rng)
  pass_all_but_last(edit state, 10)

  // The crowd is hard either as it is, or only when the report asks what a failure blocks.
  add_crowd(edit state, 1 + rng.below(48), edit rng, part_needs: "base")
  add_page(edit state, "base", needs: "linux", creates: "base")
  mark(edit state, "base", :passed)
  if rng.below(2) == 0 { mark(edit state, "base", :failed) }

  broken = 2 + rng.below(basics.size + 3)
  mark(edit state, "{broken}", :failed)
  for n in 0..100 {
    add_page(edit state, "tool-{n}", needs: "tool-{n}")
    mark(edit state, "tool-{n}", :passed)
  }

  manual = manual_of(state)
  platforms = one_of(edit rng, [1, 1, 3, 8])
  var machines = reachability.Machines()
  for n in 0..=one_of(edit rng, [30, 200, 900]) {
    var facts = List.filled_by(rng.below(4), _ => "tool-{rng.below(100)}")
    facts.push(if n == 0 { facts_in(fresh)[0] } else { "linux" })
    platform: Platform = "p{rng.below(platforms)}"
    machines.get_or_insert(platform, Set()).put(manual.graph.numbers_of(facts))
  }

  for at, prospect in reachability.survey(manual, machines, max_effort: 20_000_000) {
    goal = manual.entries[at].slug.to_int() else continue
    expect prospect == true_prospect(world, goal, broken)
  }
}

// What all of a manual's plugins have in common.
data Style { download_needs: Int, uses_up_download: Bool, per_download: Int }

const downloaded = 1 << (10 + feature_count)

fn Style.download(self) -> ModelPage {
  ModelPage { needs: @download_needs, creates: downloaded, destroys: 0 }
}

fn Style.plugin(self, starts: Bool) -> ModelPage {
  used_up = if @uses_up_download { downloaded } else { 0 }
  if starts {
    ModelPage { needs: installed | downloaded, creates: running, destroys: stopped | used_up }
  } else {
    ModelPage { needs: running | downloaded, creates: stopped, destroys: running | used_up }
  }
}

// The page's effects, with the name of its own download.
fn with_download(page: ModelPage, zip: Fact) -> Effects {
  Effects { needs, creates, destroys } = page.effects()
  stand_in = facts_in(downloaded)[0]
  [own_needs, own_creates, own_destroys] = [needs, creates, destroys].map(listed => {
    listed.map(fact => if fact == stand_in { copy zip } else { copy fact })
  }) else panic("there are three")

  Effects { needs: own_needs, creates: own_creates, destroys: own_destroys }
}

// Each plugin starts or stops the product, and some need the one before.
fn add_plugins(edit state: State, count: Int, style: Style, edit rng: random.Rng) {
  for n in 0..count {
    zip: Fact = "zip-{n / style.per_download}"
    var plugin = with_download(style.plugin(starts: n % 2 == 0), zip)
    plugin.creates.push("plugin-{n}")
    if n >= 2 and rng.below(3) == 0 { plugin.needs.push("plugin-{n - 1}") }
    add_page_with(edit state, "plugin-{n}", plugin, views: rng.below(100_000))
    add_page_with(edit state, zip, with_download(style.download(), zip), views: rng.below(100_000))
    mark(edit state, "plugin-{n}", :passed)
    mark(edit state, zip, :passed)
  }
}

test "plugins change no guide's route or prospect, except as a way around a failure" {
  set_time_limit(2m)
  var rng = random.new(each(0..12))
  var world = product(edit rng)
  var state = with_drawn_views(world, 100_000, edit rng)
  pass_all_but_last(edit state, 20)

  style = Style {
    download_needs: one_of(edit rng, [0, installed, running]),
    uses_up_download: rng.below(3) == 0,
    per_download: one_of(edit rng, [1, 1, 4]),
  }

  // One plugin is as good as another, so the model has just the one that could replace `stop`.
  add_plugins(edit state, one_of(edit rng, [12, 300, 2_400]), style, edit rng)
  world.pages.extend([style.download(), style.plugin(starts: false)])
  broken = one_of(edit rng, [1, 1, 4, 5])
  mark(edit state, "{broken}", :failed)

  manual = manual_of(state)
  machine = Machine("laptop", facts_in(fresh), now)
  starts = Set.of([manual.graph.numbers_of(machine.described)])
  for at, prospect in reachability.survey(manual, Map.of_pairs([(none, starts)])) {
    slug = manual.entries[at].slug
    size = distance(world, position_of(slug), broken)
    expect prospect == true_prospect(world, position_of(slug), broken)

    if size is not none {
      chain = planner.new_chain(manual, machine, entry => entry.slug != slug).chain
      expect chain.find_where(step => step.page == slug).map(last => last + 1) == size
    }
  }
}
