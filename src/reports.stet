// The writers' report, which tells the pages that failed from those that are stuck behind them.
import json { Json }
import ./facts { Platform }
import ./manuals { Entry }
import ./pages { Scope, Status }
import ./reachability
import ./state { State }

pub data FailedLine { page: Text, blocks: List<Text>, platforms: List<Platform> }
pub data WaitingLine { page: Text, status: Status }
pub data BlockedLine { page: Text, status: Status, behind: List<Text> }
pub data UnreachableLine { page: Text, status: Status, missing: List<Text> }

// Every page in the scope is in just one of these lists, and each list is in the queue's order.
pub data Report {
  failed: List<FailedLine> = [],
  blocked: List<BlockedLine> = [],
  unreachable: List<UnreachableLine> = [],
  undecided: List<WaitingLine> = [],
  waiting: List<WaitingLine> = [],
  passed: List<Text> = [],
}

pub Report is Json

spec fn status_in(state: State, scope: Scope, slug: Text) -> Status? {
  page = try state.pages.row(slug)
  page.status_in(scope)
}

spec fn is_stuck(state: State, scope: Scope, line: BlockedLine) -> Bool {
  status_in(state, scope, line.page) == line.status
    and line.status is not :failed | :passed
    and every failure in line.behind { status_in(state, scope, failure) == :failed }
}

spec fn Report.lists(self, slug: Text, status: Status) -> Bool {
  match status {
    :failed => any line in @failed { line.page == slug }
    :passed => @passed.has(slug)
    :untested | :outdated | :inconclusive => (any line in @blocked { line.page == slug })
      or (any line in @unreachable { line.page == slug })
      or (any line in @undecided { line.page == slug })
      or (any line in @waiting { line.page == slug })
  }
}

pub fn report_on(state: State, scope: Scope, now: Moment) -> Report {
  // A page is reported as failed or passed only if it has.
  claim every line in result.failed { status_in(state, scope, line.page) == :failed }
  claim every slug in result.passed { status_in(state, scope, slug) == :passed }

  // A blocked page hasn't failed, and those that it's behind have.
  claim every line in result.blocked { is_stuck(state, scope, line) }

  // No page is left out.
  claim every slug: Text {
    if status_in(state, scope, slug) is some(status) { result.lists(slug, status) }
  }

  manual = state.manual(scope, now)
  prospects = reachability.survey(manual, state.starting_points(scope, manual.graph, now))
  var report = Report {}, blocks = Map<Text, List<Text>>()
  for at, Entry { slug: page, page: current, status } in manual.entries {
    invariant every line in report.blocked { is_stuck(state, scope, line) }
    invariant every entry in manual.entries[..at] { report.lists(entry.slug, entry.status) }

    match status {
      :passed => report.passed.push(page)
      :failed =>
        report.failed.push(FailedLine { page, blocks: [], platforms: current.failed_platforms() })
      :untested | :outdated | :inconclusive => match prospects.get(at)
          else panic("it was surveyed") {
        :reachable => report.waiting.push(WaitingLine { page, status })
        :undecided => report.undecided.push(WaitingLine { page, status })
        :unreachable(missing) => report.unreachable.push(UnreachableLine { page, status, missing })
        :blocked(behind) => {
          for failure in behind { blocks.get_or_insert(failure, []).push(page) }
          report.blocked.push(BlockedLine { page, status, behind })
        }
      }
    }
  }

  for edit line in report.failed { line.blocks = blocks.swap_remove(line.page) else [] }
  report
}
