// Builds manuals straight in a State, for the tests that don't go through the server.
import ./facts { Effects, Fact, tidy }
import ./manuals { Manual }
import ./pages { Revision, Verdict }
import ./state { State }
import ./worlds { World }

pub const now = Moment.epoch()

pub fn facts_of(words: Str) -> List<Fact> { tidy(words.words().map(word => Fact(word))) }

// Publishes a page, or edits it. Each list of facts is written as words with spaces between them.
pub fn add_page(
  edit state: State,
  slug: Str,
  needs: Str = "",
  creates: Str = "",
  destroys: Str = "",
  views: Int = 0,
  age: Duration = 0s,
) {
  effects = Effects {
    needs: facts_of(needs),
    creates: facts_of(creates),
    destroys: facts_of(destroys),
  }

  add_page_with(edit state, slug, effects, views, age)
}

// The same, for effects that a test has worked out or drawn.
pub fn add_page_with(
  edit state: State,
  slug: Str,
  take effects: Effects,
  views: Int = 0,
  age: Duration = 0s,
) {
  state.publish(slug, Revision { title: "Title", text: "Text", effects }, now - age)
  set_views(edit state, slug, views)
}

pub fn set_views(edit state: State, slug: Str, views: Int) {
  expect state.pages.update(slug, page => page.views = views)
}

// Gives the page's latest revision a verdict, with no machine or result behind it.
pub fn mark(edit state: State, slug: Str, verdict: Verdict) {
  expect state.pages.update(slug, page => page.record(page.revision, verdict, id: "0"))
}

pub fn manual_of(state: State) -> Manual { state.manual(:overall, now) }

// The world's pages, each with its position for a slug. Those that aren't working have failed.
pub fn state_of(world: World, is_working: fn(Int) -> Bool) -> State {
  var state = State {}
  for at, page in world.pages {
    add_page_with(edit state, "{at}", page.effects())
    if not is_working(at) { mark(edit state, "{at}", :failed) }
  }

  state
}

// Adds pages that each create a fact of their own name, from `part-0` up, and returns the names.
pub fn add_parts(edit state: State, count: Size, needs: Str = "") -> List<Fact> {
  parts: List<Fact> = List.filled_by(count, n => "part-{n}")
  for part in parts { add_page(edit state, part, needs, creates: part) }
  parts
}

// Adds 32 parts, and pages from `hard-0` up that need them all. That's too many for a chain, but a
// search gives up before it can tell, since the parts could come in any order.
pub fn add_hard_pages(edit state: State, count: Int, views: Int = 0, part_needs: Str = "") {
  parts = add_parts(edit state, 32, part_needs)
  for n in 0..count {
    add_page_with(edit state, "hard-{n}", Effects { needs: parts }, views)
  }
}
