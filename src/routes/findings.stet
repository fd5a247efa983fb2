// The routes by which writers learn how their pages did.
import error
import json { Json }
import server/http { Request, Response }
import server/verbs { Verbs }
import /src/access { Writer }
import /src/manuals { Entry }
import /src/pages { Slug, Status, Verdict }
import /src/reachability
import /src/state { database, State }
import ./paging { Listing, Wanted, listing }

pub fn add_routes(edit router: http.Router<Text>) {
  router.read("GET /pages/:slug/results", list_results)
  router.write("DELETE /pages/:slug/failure", dismiss_failure)

  // On a large and tangled manual, this can take a few seconds.
  router.with(http.Options { slow: :finish }, group => group.read("GET /report", show_report))
}

data FailedLine { page: Text, blocks: List<Text> }
data WaitingLine { page: Text, status: Status }
data BlockedLine { page: Text, status: Status, behind: List<Text> }
data UnreachableLine { page: Text, status: Status, missing: List<Text> }

// Every page is in just one of these lists, and each list is in the queue's order.
data Report is Json {
  failed: List<FailedLine> = [],
  blocked: List<BlockedLine> = [],
  unreachable: List<UnreachableLine> = [],
  undecided: List<WaitingLine> = [],
  waiting: List<WaitingLine> = [],
  passed: List<Text> = [],
}

fn show_report(_: Writer, request: Request) -> Report {
  now = Clock.now()
  database.read(request, state => report_on(state, now))
}

fn report_on(state: State, now: Moment) -> Report {
  manual = state.manual(now)
  prospects = reachability.survey(manual, state.starting_points(manual.graph, now))
  var report = Report {}, blocks = Map<Text, List<Text>>()
  for at, Entry { slug: page, page: current } in manual.entries {
    status = current.status()
    match status {
      :passed => report.passed.push(page)
      :failed => report.failed.push(FailedLine { page, blocks: [] })
      :untested | :outdated | :inconclusive => match prospects.get(at)
          else panic("it was surveyed") {
        :reachable => report.waiting.push(WaitingLine { page, status })
        :undecided => report.undecided.push(WaitingLine { page, status })
        :unreachable(missing) => report.unreachable.push(UnreachableLine { page, status, missing })
        :blocked(behind) => {
          for failure in behind { blocks.get_or_insert(failure, []).push(page) }
          report.blocked.push(BlockedLine { page, status, behind })
        }
      }
    }
  }

  for edit line in report.failed { line.blocks = blocks.swap_remove(line.page) else [] }
  report
}

data ResultReply is Json {
  revision: Int,
  verdict: Verdict,
  note: Text,
  tester: Text?,  // This is left out once they've left.
  described: List<Text>,
  earlier_failure: Text?,
  at: Moment,
}

// The newest come first.
fn list_results(_: Writer, request: Request, slug: Slug, wanted: Wanted) -> Listing<ResultReply> {
  members = database.members()
  database.read(request, state => {
    if state.revisions.count_under(slug) == 0 { fail error.not_found() }
    rows = state.results.all().under(slug).reversed()
    listing(rows.page(wanted.from, wanted.limit, (_, found) => ResultReply {
      revision: found.revision,
      verdict: found.verdict,
      note: found.note,
      tester: members.get(found.tester)?.name,
      described: found.described,
      earlier_failure: found.earlier_failure,
      at: found.at,
    }))
  })
}

fn dismiss_failure(writer: Writer, request: Request, slug: Slug) -> Response {
  database.write(request, writer.caller, (state, tx) => {
    access.confirm_writer(tx)
    if not state.pages.update(slug, page => page.dismiss_failure()) { fail error.not_found() }
    http.empty(204)
  })
}
