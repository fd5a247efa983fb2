// A how-to page, as it stands now.
import server/store
import ./facts { Effects, is_name }

pub type Slug = Text where is_name(it)
pub type Title = Text where 1 <= it.size <= 200

pub type Page {
  pub readonly revision: Int,
  pub readonly title: Title,
  pub readonly effects: Effects,
  pub readonly edited_at: Moment,
}

pub Page is store.Row

pub fn Page.new(revision: Int, take title: Title, take effects: Effects, now: Moment) -> Page {
  Page { revision, title, effects, edited_at: now }
}

pub fn Page.revise(edit self, take title: Title, take effects: Effects, now: Moment) {
  @revision += 1
  @title = title
  @effects = effects
  @edited_at = now
}
