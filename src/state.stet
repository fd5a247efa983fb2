// The stored data, and the rules that every change to it follows.
import server/saved_state { Tx }
import server/store
import ./access { Role }
import ./machines { Machine, active_for }
import ./manuals { Manual }
import ./pages { Page, Revision }
import ./planner

pub const max_pages = 5_000
const max_machines_each = 50

// Machines by each page and revision in their chains, and then by when they were last active.
pub data MachineIndexes { pending: store.Index<(Text, Int, Moment)> }

pub MachineIndexes is store.Indexes<(Text, Text), Machine> {
  fn add_keys(edit self, _key: (Text, Text), machine: Machine) {
    for step in machine.chain { @pending.add((step.page, step.revision, machine.active_at)) }
  }
}

pub type State {
  pub pages: store.Table<Text, Page> = store.Table(),  // by slug
  // By slug and number, from 1. They outlast a deleted page, so that no number is used twice.
  pub revisions: store.Table<(Text, Int), Revision> = store.Table(),
  // By owner and id.
  pub machines: store.Table<(Text, Text), Machine, store.InMemory, MachineIndexes> = store.Table(),
}

pub State is store.Tables

pub const database = saved_state.Database<State>.new()

// Saves `content` as the page's next revision, unless it's what the page already says.
pub fn State.publish(edit self, slug: Str, content: Revision, now: Moment) {
  var page = @pages.get(slug) else {
    first = @revisions.count_under(slug) + 1
    @revisions.insert((slug, first), content)
    @pages.insert(slug, Page(first, content, now))
    return
  }

  if @revisions.get((slug, page.revision)) == content { return }
  page.revise(content, now)
  @revisions.insert((slug, page.revision), content)
  @pages.put(slug, page)
}

pub fn State.manual(self, now: Moment) -> Manual { Manual(@pages.all().to_list(), now) }

// Gives the machine a chain, unless it already has one, which its owner may be partway through.
pub fn State.find_work(self, edit machine: Machine, now: Moment) {
  if not machine.chain.is_empty() { return machine.mark_active(now) }
  chain = planner.new_chain(
    @manual(now),
    machine,
    entry => @is_taken(entry.slug, entry.page.revision, now),
  )
  machine.assign(chain, now)
}

fn State.is_taken(self, slug: Str, revision: Int, now: Moment) -> Bool {
  holders = @machines.all_by(it => it.pending).under((slug, revision))
  holders.after((slug, revision, now - active_for)).limit(1).count() > 0
}

// Deletes a removed member's machines. The library calls it as that member.
pub fn State.remove_member(edit self, edit tx: Tx, _member_id: Str) {
  _ = @machines.remove_range(:under(tx.user_id))
}

pub State is saved_state.Stored {
  keeps_members = true

  // This runs after every change, whichever route made it. If a rule is broken, nothing is saved.
  fn rules(before: State, after: State, edit tx: Tx) {
    // A new table won't compile until it's listed here.
    State { pages, revisions, machines } = after

    is_writer = tx.role >= Role.writer.rank
    only_writers = is_writer or pages.all_changes(before.pages, (_, _, _) => false)
    tx.guard_rule("only a writer changes a page", only_writers)

    are_fixed = revisions.all_old_rows(before.revisions, _ => false)
    tx.guard_rule("a revision never changes", are_fixed)

    only_own = machines.all_changes(before.machines, ((owner, _), _, _) => owner == tx.user_id)
    tx.guard_rule("only its owner changes a machine", only_own)

    few_machines = machines.count_under(tx.user_id) <= max_machines_each
    tx.guard_rule(
      "a member has at most 50 machines",
      few_machines,
      message: "You have too many machines.",
    )

    within_limit = pages.size() <= max_pages
    tx.guard_rule(
      "there are at most 5,000 pages",
      within_limit,
      message: "There are too many pages.",
    )
  }
}
