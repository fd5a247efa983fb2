// Queues that begin with a crowd of pages which the machine can't get to, and which each use up a
// search's effort. These call the State, since a scene's CPU limit is less than a real request's.
import ./facts { Effects, Fact, tidy }
import ./machines { Machine }
import ./pages { Revision }
import ./scenes { server_manual }
import ./state { State }

const now = Moment.epoch()

fn facts_of(words: Str) -> List<Fact> { tidy(words.words().map(word => Fact(word))) }

fn State.add(
  edit self,
  slug: Str,
  needs: Str,
  creates: Str = "",
  destroys: Str = "",
  views: Int = 0,
) {
  effects = Effects {
    needs: facts_of(needs),
    creates: facts_of(creates),
    destroys: facts_of(destroys),
  }

  @publish(slug, Revision { title: "Title", text: "Text", effects }, now)
  _ = @pages.update(slug, page => page.views = views)
}

fn State.mark_passed(edit self, slug: Str) {
  _ = @pages.update(slug, page => page.record(page.revision, :passed))
}

// The server's manual with 13 plugins. Everything but `audit` has passed.
fn with_plugins() -> State {
  var state = State {}
  for (slug, needs, creates, destroys) in server_manual {
    state.add(slug, needs, creates, destroys)
  }

  for n in 1..=13 { state.add("plugin-{n}", "running", "plugin-{n}") }
  for slug in state.pages.all().keys() {
    if slug != "audit" { state.mark_passed(slug) }
  }

  state
}

// A page with these needs takes 25 pages.
fn guide_needs() -> Text {
  "running sso tls ftp search data {List.filled_by(13, i => "plugin-{i + 1}").join(" ")}"
}

fn State.keep_asking(self, edit machine: Machine) -> List<Text> {
  for _ in 0..3 { @find_work(edit machine, now) }
  machine.chain.map(step => step.page)
}

test "popular guides that are out of reach don't hide the page behind them" {
  var state = with_plugins(), machine = Machine("laptop", ["fresh"], now)
  for n in 0..each(30, 100, 1_000) { state.add("guide-{n}", guide_needs(), views: 1_000) }
  chain = state.keep_asking(edit machine)
  expect chain.size == 12 and chain.last() == "audit"
}
