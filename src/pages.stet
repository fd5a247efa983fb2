// A how-to page, as it stands now.
import server/store
import ./facts { Effects, Platform, is_name }

pub type Slug = Text where is_name(it)
pub type Title = Text where 1 <= it.size <= 200
pub type Instructions = Text where 1 <= it.size <= 100_000
pub type Views = Int where 0 <= it <= 1_000_000_000_000

// A page as one edit left it. A revision never changes, so a tester and the writer who reads their
// result are looking at the same words.
pub data Revision { title: Title, text: Instructions, effects: Effects }

// What one attempt at a page showed. A failure is inconclusive if an earlier page had already
// failed on that machine, and may have left it in a mess, or if one may have let it down.
pub type Verdict = passed | failed | inconclusive

// `outdated` means that only an earlier revision has passed.
pub type Status = untested | outdated | inconclusive | passed | failed

pub fn Status.awaits_test(self) -> Bool { self is not :passed | :failed }

// Which status of each page is meant: its own, or the one that machines on a platform go by.
pub type Scope = overall | on(Platform?)

// The part of a result that bears on its page's status.
pub data Finding { id: Text, revision: Int, verdict: Verdict, platform: Platform? = none }

// What some of a page's results show, apart from its failures. These are the newest revisions to
// have passed, and to have had an inconclusive result.
pub data Standing { last_pass: Int? = none, last_doubt: Int? = none }

fn Standing.of(findings: [Finding]) -> Standing {
  claim every it in findings {
    if it.verdict is :passed { result.last_pass is some(newest) and newest >= it.revision }
  }

  claim if result.last_pass is some(newest) {
    any it in findings { it.verdict is :passed and it.revision == newest }
  }

  claim if result.last_doubt is some(newest) {
    any it in findings { it.verdict is :inconclusive and it.revision == newest }
  }

  Standing {
    last_pass: findings.filter(it => it.verdict is :passed).map(it => it.revision).max(),
    last_doubt: findings.filter(it => it.verdict is :inconclusive).map(it => it.revision).max(),
  }
}

fn Standing.on(name: Platform, findings: [Finding]) -> Standing {
  claim every it in findings {
    if it.verdict is :passed and it.platform == name {
      result.last_pass is some(newest) and newest >= it.revision
    }
  }

  claim if result.last_pass is some(newest) {
    any it in findings {
      it.verdict is :passed and it.platform == name and it.revision == newest
    }
  }

  claim if result.last_doubt is some(newest) {
    any it in findings { it.verdict is :inconclusive and it.revision == newest }
  }

  Standing.of(findings.filter(it => it.platform == name))
}

fn Standing.record(edit self, revision: Int, verdict: Verdict) {
  match verdict {
    :passed => @last_pass = max(revision, @last_pass else revision)
    :inconclusive => @last_doubt = max(revision, @last_doubt else revision)
    :failed => {}
  }
}

fn Standing.is_up_to(self, revision: Int) -> Bool {
  (@last_pass else revision) <= revision and (@last_doubt else revision) <= revision
}

// The status of a page that's at this revision, and hasn't failed.
fn Standing.status(self, revision: Int) -> Status {
  if @last_pass == revision { return :passed }
  if @last_doubt == revision { return :inconclusive }
  if @last_pass is none { :untested } else { :outdated }
}

fn Standing.status_after_edit(self) -> Status {
  if @last_pass is none { :untested } else { :outdated }
}

// The text is left in the Revision, since this row is read for every plan.
pub type Page {
  pub readonly revision: Int,
  pub readonly title: Title,
  pub readonly effects: Effects,
  pub readonly edited_at: Moment,
  pub views: Views = 0,
  pub readonly pooled: Standing = Standing {},  // From every machine's results.
  // The platforms that it lists, each with what its own machines' results show. Volunteers can name
  // any number of others, so those are only counted once they're listed.
  pub readonly platforms: Map<Platform, Standing> = Map(),
  // The id of the result that first set `pooled.last_pass`. An earlier pass was for a page that has
  // been deleted.
  passed_since: Text = "",
  // Each platform that the current revision's failures came from, with the id of the first of them.
  // An earlier one from there has been dismissed.
  pub readonly failures: Map<Platform?, Text> = Map(),
}
  claim @pooled.is_up_to(@revision)
  claim every _, standing in @platforms { standing.is_up_to(@revision) }

pub Page is store.Row {
  version = 2

  fn upgrade(take old: PageV1) -> Page {
    Page {
      revision: old.revision,
      title: old.title,
      effects: old.effects,
      edited_at: old.edited_at,
      views: old.views,
      pooled: Standing {
        last_pass: old.last_pass,
        last_doubt: if old.is_in_doubt { old.revision } else { none },
      },
      passed_since: old.passed_since,
      failures: if old.has_failed { Map.of_pairs([(none, old.failed_since)]) } else { Map() },
    }
  }
}

// A page as it was saved before machines had platforms.
type PageV1 {
  revision: Int,
  title: Title,
  effects: Effects,
  edited_at: Moment,
  views: Views = 0,
  last_pass: Int? = none,
  has_failed: Bool = false,
  is_in_doubt: Bool = false,
  passed_since: Text = "",
  failed_since: Text = "",
}
  claim if @last_pass is some(passed) { passed <= @revision }

pub PageV1 is store.Row

pub fn Page.new(revision: Int, content: Revision, now: Moment) -> Page {
  claim result.status() is :untested

  Page { revision, title: content.title, effects: content.effects, edited_at: now }
}

pub fn Page.revise(edit self, content: Revision, now: Moment) {
  claim @revision > old @revision
  claim @is_as_edited() and @pooled == old @pooled and @platforms == old @platforms

  @revision += 1
  @failures.clear()
  @title = content.title
  @effects = content.effects
  @edited_at = now
}

// The status that a machine on this platform goes by, or none if the page isn't for it.
pub fn Page.status_on(self, platform: Platform?) -> Status? {
  if @platforms.is_empty() {
    return if @failures.is_empty() { @pooled.status(@revision) } else { :failed }
  }

  standing = try @platforms.get(try platform)
  if @failures.has(platform) or @failures.has(none) { :failed } else { standing.status(@revision) }
}

// Whether any machine goes by this status.
fn Page.is_anywhere(self, status: Status) -> Bool {
  @status_on(none) == status or @platforms.any((name, _) => @status_on(name) == status)
}

// The page's own status, which sums up those on its platforms.
pub fn Page.status(self) -> Status {
  claim (result is :failed) == any platform: Platform? { @status_on(platform) == :failed }
  claim (result is :passed)
    == every platform: Platform? { @status_on(platform) is none | some(:passed) }

  if @is_anywhere(:failed) { return :failed }
  if @is_anywhere(:inconclusive) { return :inconclusive }
  if @is_anywhere(:outdated) { return :outdated }
  if @is_anywhere(:untested) { :untested } else { :passed }
}

// Whether it's as an edit leaves it: `outdated` wherever it had passed, and otherwise `untested`.
pub fn Page.is_as_edited(self) -> Bool {
  @failures.is_empty()
    and @pooled.status(@revision) == @pooled.status_after_edit()
    and (not @platforms.is_empty() or @status() == @pooled.status_after_edit())
    and @platforms.all((name, standing) => @status_on(name) == standing.status_after_edit())
}

pub fn Page.status_in(self, scope: Scope) -> Status? {
  match scope {
    :overall => @status()
    :on(platform) => @status_on(platform)
  }
}

// The listed platforms where it has failed, sorted.
pub fn Page.failed_platforms(self) -> List<Platform> {
  @platforms.keys().filter(name => @status_on(name) == :failed).sorted()
}

// Whether it's for machines on this platform, and hasn't failed there.
pub fn Page.works_on(self, platform: Platform?) -> Bool {
  @status_on(platform) is not none | some(:failed)
}

// Takes in the result with this id, for `revision`, which may have been edited since it was handed
// out.
pub fn Page.record(
  edit self,
  revision: Int,
  verdict: Verdict,
  id: Str,
  platform: Platform? = none,
) {
  require revision <= @revision

  claim @shows(old self, revision, verdict, platform)
  claim if verdict is :passed { @pooled.last_pass is not none }
  claim @revision == old @revision

  if verdict is :passed and @pooled.last_pass is none { @passed_since = id }
  if verdict is :failed and revision == @revision and not @failures.has(platform) {
    @failures[platform] = id
  }

  @pooled.record(revision, verdict)
  if platform is some(name) and edit @platforms.get(name) is some(standing) {
    standing.record(revision, verdict)
  }
}

// Whether each machine goes by the status that `was` gave it, and by this result if it counts
// there.
pub spec fn Page.shows(
  self,
  was: Page,
  revision: Int,
  verdict: Verdict,
  source: Platform?,
) -> Bool {
  every platform: Platform? {
    counts =
      was.platforms.is_empty() or source == platform or (source is none and verdict is :failed)
    is_current = revision == was.revision
    match (was.status_on(platform), @status_on(platform)) {
      (some(before), some(after)) if counts => {
        has_failed = before is :failed or (is_current and verdict is :failed)
        has_passed = before is :passed or (is_current and verdict is :passed)
        (after is :failed) == has_failed and (after is :passed) == (has_passed and not has_failed)
      }
      (before, after) => before == after
    }
  }
}

// Whether one of the page's results is among those that its status comes from.
pub fn Page.rests_on(self, finding: Finding) -> Bool {
  Finding { id, revision, verdict, platform } = finding
  match verdict {
    :passed => @pooled.last_pass is some(newest) and revision <= newest and id >= @passed_since
    :failed => revision == @revision and @failures.get(platform) is some(since) and id >= since
    :inconclusive => revision == @revision and @pooled.last_doubt == revision
  }
}

// Whether its last pass on this listed platform is the newest of those from there that count.
pub spec fn Page.has_passes_of(self, name: Platform, counts: fn(Finding) -> Bool) -> Bool {
  standing = @platforms.get(name) else return false
  keeps_passes = every it: Finding {
    if counts(it) and it.verdict is :passed and it.platform == name {
      standing.last_pass is some(newest) and newest >= it.revision
    }
  }

  keeps_passes
    and if standing.last_pass is some(newest) {
      any it: Finding {
        counts(it) and it.verdict is :passed and it.platform == name and it.revision == newest
      }
    }
}

// Gives the page the statuses that it would have if these had been its only results.
pub fn Page.recount(edit self, live: [Finding]) {
  claim @differs_only_in_results(old self)
  claim every platform: Platform? {
    @failures.has(platform) == any it in live {
      it.verdict is :failed and it.platform == platform and (old self).rests_on(it)
    }
  }

  claim every it in live {
    if it.verdict is :passed and (old self).rests_on(it) {
      @pooled.last_pass is some(newest) and newest >= it.revision
    }
  }

  claim if @pooled.last_pass is some(newest) {
    any it in live {
      it.verdict is :passed and (old self).rests_on(it) and it.revision == newest
    }
  }

  claim every name, _ in @platforms {
    @has_passes_of(name, it => live.has(it) and (old self).rests_on(it))
  }

  counted = live.filter(it => @rests_on(it))
  @pooled = Standing.of(counted)
  @platforms = Map.of(@platforms.keys(), name => (name, Standing.on(name, counted)))
  failed_on = Set.of(counted.filter(it => it.verdict is :failed).map(it => it.platform))
  @failures.retain((platform, _) => failed_on.has(platform))
}

// Replaces its list. `live` is its results that haven't been withdrawn.
pub fn Page.set_platforms(edit self, names: [Platform], live: [Finding]) {
  claim every name: Platform { @platforms.has(name) == names.has(name) }
  claim identical(self, Page { ..old self, platforms: @platforms })
  claim every name in names {
    if (old @platforms).has(name) {
      @platforms.get(name) == (old @platforms).get(name)
    } else {
      @has_passes_of(name, it => live.has(it) and (old self).rests_on(it))
    }
  }

  counted = live.filter(it => @rests_on(it))
  @platforms = Map.of(names, name => (name, @platforms.get(name) else Standing.on(name, counted)))
}

// Puts the page back in use as it is, for when the fault was the tester's. If a platform is given,
// the failures that came from anywhere else still stand.
pub fn Page.dismiss_failure(edit self, only_from: Platform? = none) {
  claim every platform: Platform? {
    @failures.has(platform)
      == ((old @failures).has(platform) and only_from is not none and platform != only_from)
  }

  if only_from is none { @failures.clear() } else { @failures.swap_remove(only_from) }
}

pub fn Page.differs_only_in_results(self, other: Page) -> Bool {
  Page {
    revision,
    title,
    effects,
    edited_at,
    views,
    pooled: _,
    platforms,
    passed_since: _,
    failures: _,
  } = other

  (@revision, @edited_at, @views) == (revision, edited_at, views)
    and @title == title
    and @effects == effects
    and @platforms.all((name, _) => platforms.has(name))
    and platforms.all((name, _) => @platforms.has(name))
}

// How much the page deserves a test. Each doubling of its views is worth 3 points, and an edit is
// worth 30, which fade by one a day. So a new edit ranks with about a thousand times the readers.
pub fn Page.priority(self, now: Moment) -> Int {
  days_since_edit = max((now - @edited_at).seconds() / 86_400, 0)
  3 * @views.bit_width() + max(30 - days_since_edit, 0)
}

pub proof fn popular_and_fresh_rank_higher(a: Page, b: Page, now: Moment) {
  require a.views >= b.views and a.edited_at >= b.edited_at

  claim a.priority(now) >= b.priority(now)
}
