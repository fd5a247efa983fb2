import ./facts { Effects, Fact }
import ./pages { Revision }

const now = Moment.epoch()

fn State.add(edit self, slug: Str, take effects: Effects) {
  @publish(slug, Revision { title: "Title", text: "Text", effects }, now)
}

test "a page that's too hard to search is undecided, even if it's behind a failure" {
  var state = State {}
  parts: List<Fact> = List.filled_by(32, i => "part-{i}")
  for part in parts { state.add(part, Effects { creates: [part] }) }
  state.add("hard", Effects { needs: parts })
  if each(false, true) {
    _ = state.pages.update("part-0", page => page.record(1, :failed))
  }

  report = report_on(state, :overall, now)
  expect report.undecided == [WaitingLine { page: "hard", status: :untested }]
  expect report.blocked.is_empty() and report.unreachable.is_empty()
}
