import ./samples { add_hard_pages, mark, now }

test "a page that's too hard to search is undecided, even if it's behind a failure" {
  var state = State {}
  add_hard_pages(edit state, 1)
  if each(false, true) { mark(edit state, "part-0", :failed) }

  report = report_on(state, :overall, now)
  expect report.undecided == [WaitingLine { page: "hard-0", status: :untested }]
  expect report.blocked.is_empty() and report.unreachable.is_empty()
}
