const now = Moment.epoch()
const content = Revision { title: "Install", text: "Run it.", effects: Effects {} }

test "an edit outdates a pass, and so does one that was made before the pass came in" {
  var page = Page(1, content, now)
  page.record(1, :passed, "1")
  expect page.status() == :passed and not page.status().awaits_test()
  page.revise(content, now)
  expect page.status() == :outdated and page.status().awaits_test()
  page.record(1, each(Verdict.all), "2")
  expect page.status() == :outdated
}

test "a failure stands until the page is edited, whatever else comes in" {
  var page = Page(1, content, now)
  page.record(1, :inconclusive, "1")
  expect page.status() == :inconclusive and page.status().awaits_test()
  page.record(1, :failed, "2")
  page.record(1, each(Verdict.all), "3")
  expect page.status() == :failed
  page.revise(content, now)
  expect page.status().awaits_test()
}

test "a recount brings back no failure that was dismissed, and no pass of a deleted page" {
  var page = Page(2, content, now)
  page.record(2, :failed, "2")
  page.dismiss_failure()
  page.record(2, :failed, "3")
  page.record(2, :passed, "4")
  page.recount([
    Finding { id: "1", revision: 1, verdict: :passed },
    Finding { id: "2", revision: 2, verdict: :failed },
  ])

  expect page.status() == :untested
}

test "a recount doesn't bring back one platform's dismissed failure along with another's" {
  var page = Page(1, content, now)
  page.record(1, :failed, "1", "linux")
  page.record(1, :failed, "2", "mac")
  page.dismiss_failure("mac")
  page.recount([Finding { id: "2", revision: 1, verdict: :failed, platform: "mac" }])
  expect page.status() == :untested
}

const saved = PageV1 { revision: 2, title: "Install", effects: Effects {}, edited_at: now }

test "a page that was saved before there were platforms keeps its status until it has a list" {
  (row, status) = each(
    (saved, Status.untested),
    (PageV1 { ..saved, last_pass: 1 }, Status.outdated),
    (PageV1 { ..saved, last_pass: 1, is_in_doubt: true }, Status.inconclusive),
    (PageV1 { ..saved, last_pass: 2, is_in_doubt: true }, Status.passed),
    (PageV1 { ..saved, last_pass: 2, has_failed: true }, Status.failed),
  )

  var page = Page.upgrade(row)
  expect page.status() == status

  // Its results came from no platform, so only a failure counts on those that it's given.
  page.set_platforms(["linux", "mac"], [Finding { id: "1", revision: 2, verdict: :passed }])
  page.dismiss_failure("mac")
  expect page.status_on(each("linux", "mac")) == if status is :failed { :failed } else { :untested }
  page.dismiss_failure()
  expect page.status() == :untested
}

test "an old page knows what was dismissed or deleted, and takes unrecorded history to stand" {
  since = each("", "3")
  var page = Page.upgrade(PageV1 {
    ..saved,
    last_pass: 2,
    has_failed: true,
    passed_since: since,
    failed_since: since,
  })

  page.recount([
    Finding { id: "1", revision: 1, verdict: :passed },
    Finding { id: "2", revision: 2, verdict: :failed },
  ])

  expect page.status() == if since == "" { :failed } else { :untested }
  page.dismiss_failure()
  expect page.status() == if since == "" { :outdated } else { :untested }
}

test "an edit fades over a month, and one that's dated in the future counts as today's" {
  page = Page(1, content, now + 24h * 100)
  expect [0, 100, 101, 129, 130, 90_000].map(day => page.priority(now + 24h * day))
    == [30, 30, 29, 1, 0, 0]
}
