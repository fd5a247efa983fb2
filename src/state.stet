// The stored data, and the rules that every change to it follows.
import server/saved_state { Tx }
import server/store
import ./access { Role }
import ./machines { Machine }
import ./pages { Page, Revision }

pub const max_pages = 5_000
const max_machines_each = 50

pub type State {
  pub pages: store.Table<Text, Page> = store.Table(),  // by slug
  // By slug and number, from 1. They outlast a deleted page, so that no number is used twice.
  pub revisions: store.Table<(Text, Int), Revision> = store.Table(),
  pub machines: store.Table<(Text, Text), Machine> = store.Table(),  // by owner and id
}

pub State is store.Tables

pub const database = saved_state.Database<State>.new()

// Saves `content` as the page's next revision, unless it's what the page already says.
pub fn State.publish(edit self, slug: Str, content: Revision, now: Moment) {
  var page = @pages.get(slug) else {
    first = @revisions.count_under(slug) + 1
    @revisions.insert((slug, first), content)
    @pages.insert(slug, Page(first, content, now))
    return
  }

  if @revisions.get((slug, page.revision)) == content { return }
  page.revise(content, now)
  @revisions.insert((slug, page.revision), content)
  @pages.put(slug, page)
}

// Deletes a removed member's machines. The library calls it as that member.
pub fn State.remove_member(edit self, edit tx: Tx, _member_id: Str) {
  _ = @machines.remove_range(:under(tx.user_id))
}

pub State is saved_state.Stored {
  keeps_members = true

  // This runs after every change, whichever route made it. If a rule is broken, nothing is saved.
  fn rules(before: State, after: State, edit tx: Tx) {
    // A new table won't compile until it's listed here.
    State { pages, revisions, machines } = after

    is_writer = tx.role >= Role.writer.rank
    only_writers = is_writer or pages.all_changes(before.pages, (_, _, _) => false)
    tx.guard_rule("only a writer changes a page", only_writers)

    are_fixed = revisions.all_old_rows(before.revisions, _ => false)
    tx.guard_rule("a revision never changes", are_fixed)

    only_own = machines.all_changes(before.machines, ((owner, _), _, _) => owner == tx.user_id)
    tx.guard_rule("only its owner changes a machine", only_own)

    few_machines = machines.count_under(tx.user_id) <= max_machines_each
    tx.guard_rule(
      "a member has at most 50 machines",
      few_machines,
      message: "You have too many machines.",
    )

    within_limit = pages.size() <= max_pages
    tx.guard_rule(
      "there are at most 5,000 pages",
      within_limit,
      message: "There are too many pages.",
    )
  }
}
