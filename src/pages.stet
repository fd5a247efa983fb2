// A how-to page, as it stands now.
import server/store
import ./facts { Effects, is_name }

pub type Slug = Text where is_name(it)
pub type Title = Text where 1 <= it.size <= 200
pub type Instructions = Text where 1 <= it.size <= 100_000
pub type Views = Int where 0 <= it <= 1_000_000_000_000

// A page as one edit left it. A revision never changes, so a tester and the writer who reads their
// result are looking at the same words.
pub data Revision { title: Title, text: Instructions, effects: Effects }

// What one attempt at a page showed. A failure is inconclusive if an earlier page had already
// failed on that machine, and may have left it in a mess, or if a page that set it up is in doubt.
pub type Verdict = passed | failed | inconclusive

// `outdated` means that only an earlier revision has passed.
pub type Status = untested | outdated | inconclusive | passed | failed

// The text is left in the Revision, since this row is read for every plan.
pub type Page {
  pub readonly revision: Int,
  pub readonly title: Title,
  pub readonly effects: Effects,
  pub readonly edited_at: Moment,
  pub views: Views = 0,
  pub readonly last_pass: Int? = none,  // The newest revision that has passed.
  has_failed: Bool = false,             // These two are about the current revision.
  is_in_doubt: Bool = false,
  // The ids of the results that first set `last_pass` and `has_failed`. An earlier pass was for a
  // page that has been deleted, and an earlier failure has been dismissed.
  passed_since: Text = "",
  failed_since: Text = "",
}
  claim if @last_pass is some(passed) { passed <= @revision }

pub Page is store.Row

pub fn Page.new(revision: Int, content: Revision, now: Moment) -> Page {
  claim result.status() is :untested

  Page { revision, title: content.title, effects: content.effects, edited_at: now }
}

pub fn Page.revise(edit self, content: Revision, now: Moment) {
  claim @revision > old @revision
  claim @status() == if (old @last_pass) is none { :untested } else { :outdated }

  @revision += 1
  @has_failed = false
  @is_in_doubt = false
  @title = content.title
  @effects = content.effects
  @edited_at = now
}

pub fn Page.status(self) -> Status {
  if @has_failed { return :failed }
  if @last_pass == @revision { return :passed }
  if @is_in_doubt { return :inconclusive }
  if @last_pass is none { :untested } else { :outdated }
}

pub fn Page.is_broken(self) -> Bool { @status() is :failed }
pub fn Page.awaits_test(self) -> Bool { @status() is not :passed | :failed }

// Takes in a result for `revision`, which may have been edited since it was handed out.
pub fn Page.record(edit self, revision: Int, verdict: Verdict, id: Str = "") {
  require revision <= @revision

  claim (@status() is :failed)
    == ((old self).status() is :failed or (verdict is :failed and revision == @revision))
  claim (@status() is :passed)
    == (@status() is not :failed
      and ((old self).status() is :passed or (verdict is :passed and revision == @revision)))
  claim if verdict is :passed { @last_pass is not none }
  claim @revision == old @revision

  is_current = revision == @revision
  match verdict {
    :passed => {
      if @last_pass is none { @passed_since = id }
      @last_pass = max(revision, @last_pass else revision)
    }
    :failed => if is_current and not @has_failed {
      @failed_since = id
      @has_failed = true
    }
    :inconclusive => if is_current { @is_in_doubt = true }
  }
}

// The part of a result that bears on its page's status.
pub data Finding { id: Text, revision: Int, verdict: Verdict }

// Whether one of the page's results is among those that its status comes from.
pub fn Page.rests_on(self, finding: Finding) -> Bool {
  Finding { id, revision, verdict } = finding
  match verdict {
    :passed => @last_pass is some(newest) and revision <= newest and id >= @passed_since
    :failed => @has_failed and revision == @revision and id >= @failed_since
    :inconclusive => @is_in_doubt and revision == @revision
  }
}

// Gives the page the status that it would have if these had been its only results.
pub fn Page.recount(edit self, left: [Finding]) {
  claim @differs_only_in_results(old self)
  claim @is_broken() == any it in left { it.verdict is :failed and (old self).rests_on(it) }
  claim every it in left {
    if it.verdict is :passed and (old self).rests_on(it) {
      @last_pass is some(newest) and newest >= it.revision
    }
  }

  claim if @last_pass is some(newest) {
    any it in left {
      it.verdict is :passed and (old self).rests_on(it) and it.revision == newest
    }
  }

  counted = left.filter(it => @rests_on(it))
  @last_pass = counted.filter(it => it.verdict is :passed).map(it => it.revision).max()
  @has_failed = counted.any(it => it.verdict is :failed)
  @is_in_doubt = counted.any(it => it.verdict is :inconclusive)
}

// Puts the page back in use as it is, for when the fault was the tester's.
pub fn Page.dismiss_failure(edit self) { @has_failed = false }

pub fn Page.differs_only_in_results(self, other: Page) -> Bool {
  Page {
    revision,
    title,
    effects,
    edited_at,
    views,
    last_pass: _,
    has_failed: _,
    is_in_doubt: _,
    passed_since: _,
    failed_since: _,
  } = other

  (@revision, @edited_at, @views) == (revision, edited_at, views)
    and @title == title
    and @effects == effects
}

// How much the page deserves a test. Each doubling of its views is worth 3 points, and an edit is
// worth 30, which fade by one a day. So a new edit ranks with about a thousand times the readers.
pub fn Page.priority(self, now: Moment) -> Int {
  days_since_edit = max((now - @edited_at).seconds() / 86_400, 0)
  3 * @views.bit_width() + max(30 - days_since_edit, 0)
}

pub proof fn popular_and_fresh_rank_higher(a: Page, b: Page, now: Moment) {
  require a.views >= b.views and a.edited_at >= b.edited_at

  claim a.priority(now) >= b.priority(now)
}
