// The stored data, and the changes that the routes make to it.
part blame, limits, outcomes, platforms, rules, withdrawals

import server/saved_state { Tx }
import server/store
import ./access { Role }
import ./chains { Step }
import ./facts { Effects, Fact, Platform }
import ./machines { Correction, Machine, Outcome, Pass, active_for }
import ./manuals { Entry, Manual }
import ./pages { Finding, Page, Revision, Scope, Verdict }
import ./planner
import ./reachability { Machines }
import ./results { Note, TestResult }
import ./search { Graph }

pub data PageIndexes { platform: store.Index<Text> }

pub PageIndexes is store.Indexes<Text, Page> {
  fn add_keys(edit self, _slug: Text, page: Page) {
    for name, _ in page.platforms { @platform.add(name) }
  }
}

pub data MachineIndexes {
  // By each page and revision in their chains, and then by when they were last active.
  pending: store.Index<(Text, Int, Moment)>,
  pending_on: store.Index<(Text, Text, Int, Moment)>,  // The same, under their platform.
}

pub MachineIndexes is store.Indexes<(Text, Text), Machine> {
  fn add_keys(edit self, _key: (Text, Text), machine: Machine) {
    for Step { page, revision, .. } in machine.chain {
      @pending.add((page, revision, machine.active_at))
      if machine.platform is some(name) {
        @pending_on.add((name, page, revision, machine.active_at))
      }
    }
  }
}

pub data ResultIndexes { tester: store.Index<(Text, Moment)> }

pub ResultIndexes is store.Indexes<(Text, Text), TestResult> {
  fn add_keys(edit self, _key: (Text, Text), found: TestResult) {
    @tester.add((found.tester, found.at))
  }
}

pub type State {
  // By slug.
  pub pages: store.Table<Text, Page, store.InMemory, PageIndexes> = store.Table(),
  // By slug and number, from 1. They outlast a deleted page, so that no number is used twice.
  pub revisions: store.Table<(Text, Int), Revision> = store.Table(),
  // By owner and id.
  pub machines: store.Table<(Text, Text), Machine, store.InMemory, MachineIndexes> = store.Table(),
  // By slug and id.
  pub results: store.Table<(Text, Text), TestResult, store.InMemory, ResultIndexes> = store.Table(),
  // By tester, the id of the last of their results to be withdrawn. The earlier ones all are too.
  pub withdrawals: store.Table<Text, Text> = store.Table(),
}

pub State is store.Tables

pub const database = saved_state.Database<State>.new()

// Saves `content` as the page's next revision, unless it's what the page already says.
pub fn State.publish(edit self, slug: Str, content: Revision, now: Moment) {
  // The page then says just what was published.
  claim @pages.row(slug) is some(current) and @revisions.row((slug, current.revision)) == content
  claim @pages.differs_only_at(old @pages, slug)

  // Any change to its title, words or declarations outdates its passes, and a repeat does nothing.
  claim match (old @pages).row(slug) {
    none => @pages.row(slug)?.status() == :untested
    some(was) if (old @revisions).row((slug, was.revision)) == content => identical(self, old self)
    some(was) => @pages.row(slug) is some(current)
      and current.revision > was.revision
      and current.is_as_edited()
      and current.pooled == was.pooled
      and current.platforms == was.platforms
  }

  var page = @pages.get(slug) else {
    first = @revisions.count_under(slug) + 1
    @revisions.insert((slug, first), content)
    @pages.insert(slug, Page(first, content, now))
    return
  }

  if @revisions.get((slug, page.revision)) == content { return }
  page.revise(content, now)
  @revisions.insert((slug, page.revision), content)
  @pages.put(slug, page)
}

pub fn State.manual(self, scope: Scope, now: Moment) -> Manual {
  claim every entry in result.entries {
    identical(@pages.row(entry.slug), some(entry.page))
      and entry.page.status_in(scope) == entry.status
  }

  claim every slug: Text {
    if @pages.row(slug) is some(page) and page.status_in(scope) is not none {
      any entry in result.entries { entry.slug == slug }
    }
  }

  Manual(@pages.all().to_list(), now, scope)
}

// The facts that a chain could start from. Each machine counts as it was described, since its owner
// can set it up that way again, and also as it is now if they're still at work on it.
pub fn State.starting_points(self, scope: Scope, graph: Graph, now: Moment) -> Machines {
  claim if scope is :on(wanted) {
    every platform, _ in result { platform == wanted }
  }

  platforms: List<Platform?> = match scope {
    :overall => [none] + @platforms().map(name => some(name))
    :on(platform) => [platform]
  }

  var points = Map.of(platforms, platform => (platform, Set<List<Int>>()))
  for row in @machines.all() {
    machine = row.value()

    // A platform that no page lists is as good as none.
    platform = if points.has(machine.platform) { machine.platform } else { none }
    edit starts = points.get(platform) else continue
    starts.put(graph.numbers_of(machine.described))
    if machine.active_at > now - active_for { starts.put(graph.numbers_of(machine.facts.keys())) }
  }

  points
}

// Whether the step is for its page's latest revision, and that's for machines on this platform and
// hasn't failed there.
pub spec fn State.is_current(self, step: Step, platform: Platform?) -> Bool {
  @pages.row(step.page) is some(page)
    and page.revision == step.revision
    and (page.platforms.is_empty() or (platform is some(name) and page.platforms.has(name)))
    and page.status_on(platform) != :failed
}

spec fn State.copies_page(self, step: Step) -> Bool {
  @pages.row(step.page)?.effects == step.effects
}

// Gives the machine a chain, unless it already has one, which its owner may be partway through.
pub fn State.find_work(
  self,
  edit machine: Machine,
  now: Moment,
  max_effort: Int = planner.sweep_effort,
) {
  claim machine.facts == (old machine).facts
    and machine.first_failure == (old machine).first_failure
  claim machine.platform == (old machine).platform
  claim machine.next_step() == (old machine).next_step() and machine.active_at == now
  claim if (old machine).chain.is_empty() {
    every step in machine.chain { @is_current(step, machine.platform) and @copies_page(step) }
  } else {
    machine.chain == (old machine).chain
  }

  if not machine.chain.is_empty() { return machine.mark_active(now) }
  plan = planner.new_chain(
    @manual(:on(machine.platform), now),
    machine,
    entry => @is_taken(entry, machine.platform, now),
    max_effort,
  )
  machine.assign(plan.chain, now)
  machine.sweep = plan.sweep
}

// A page that lists platforms is taken only by a machine on the same one.
fn State.is_taken(self, entry: Entry, platform: Platform?, now: Moment) -> Bool {
  (slug, revision, since) = (entry.slug, entry.page.revision, now - active_for)
  if platform is some(name) and entry.page.platforms.has(name) {
    holders = @machines.all_by(it => it.pending_on).under((name, slug, revision))
    return holders.after((name, slug, revision, since)).limit(1).count() > 0
  }

  holders = @machines.all_by(it => it.pending).under((slug, revision))
  holders.after((slug, revision, since)).limit(1).count() > 0
}

// Takes in a correction, and reroutes the part of the machine's chain that it's no longer ready
// for.
pub fn State.take_correction(
  self,
  owner: Str,
  edit machine: Machine,
  correction: Correction,
  now: Moment,
) {
  claim if fails {
    identical(machine, old machine)
  } else {
    machine.is_corrected(old machine, correction)
  }

  claim if (old machine).described.size + correction.add.size <= 200 { succeeds }

  // A detour has only current pages.
  claim every step in machine.chain {
    (old machine).chain.has(step) or (@is_current(step, machine.platform) and @copies_page(step))
  }

  before = copy machine
  machine.correct(correction)

  // With no list, its passes are found by its description, so a new one would lose its setups.
  if machine.passes is none and machine.described != before.described {
    machine.set_passes(@passes_on(before, owner))
  }

  dropped = before.chain[machine.chain.size..]
  if not dropped.is_empty() {
    detour = planner.reroute(@manual(:on(machine.platform), now), machine, dropped, machine.chain)
    machine.extend(detour)
  }
}

// Whether the page has been edited, deleted or found broken since this revision was handed out, or
// is no longer for this platform.
pub fn State.is_stale(self, slug: Str, revision: Int, platform: Platform?) -> Bool {
  @pages.read(slug, page => page.revision != revision or not page.works_on(platform)) else true
}

// Deletes a removed member's machines. The library calls it as that member.
pub fn State.remove_member(edit self, edit tx: Tx, _member_id: Str) {
  _ = @machines.remove_range(:under(tx.user_id))
}
