// A how-to page, as it stands now.
import server/store
import ./facts { Effects, is_name }

pub type Slug = Text where is_name(it)
pub type Title = Text where 1 <= it.size <= 200
pub type Instructions = Text where 1 <= it.size <= 100_000
pub type Views = Int where 0 <= it <= 1_000_000_000_000

// A page as one edit left it. A revision never changes, so a tester and the writer who reads their
// result are looking at the same words.
pub data Revision { title: Title, text: Instructions, effects: Effects }

// The text is left in the Revision, since this row is read for every plan.
pub type Page {
  pub readonly revision: Int,
  pub readonly title: Title,
  pub readonly effects: Effects,
  pub readonly edited_at: Moment,
  pub views: Views = 0,
}

pub Page is store.Row

pub fn Page.new(revision: Int, content: Revision, now: Moment) -> Page {
  Page { revision, title: content.title, effects: content.effects, edited_at: now }
}

pub fn Page.revise(edit self, content: Revision, now: Moment) {
  @revision += 1
  @title = content.title
  @effects = content.effects
  @edited_at = now
}

// How much the page deserves a test. Each doubling of its views is worth 3 points, and an edit is
// worth 30, which fade by one a day. So a new edit ranks with about a thousand times the readers.
pub fn Page.priority(self, now: Moment) -> Int {
  days_since_edit = max((now - @edited_at).seconds() / 86_400, 0)
  3 * @views.bit_width() + max(30 - days_since_edit, 0)
}

pub proof fn popular_and_fresh_rank_higher(a: Page, b: Page, now: Moment) {
  require a.views >= b.views and a.edited_at >= b.edited_at

  claim a.priority(now) >= b.priority(now)
}
