// The routes by which writers learn how their pages did, and wrong results are taken back.
import error
import json { Json }
import server/http { Request, Response }
import server/verbs { Verbs }
import /src/access { Admin, Writer }
import /src/facts { Platform }
import /src/pages { Scope, Slug, Verdict }
import /src/reports { Report, report_on }
import /src/state { database }
import ./paging { Listing, Wanted, listing }

pub fn add_routes(edit router: http.Router<Text>) {
  router.read("GET /pages/:slug/results", list_results)
  router.write("DELETE /pages/:slug/failure", dismiss_failure)

  // This reads all the results of each page that it changes.
  router.with(http.Options { cpu: 1s }, group => group.write("POST /withdrawals", withdraw))

  // With many hard pages, this can take several seconds.
  router.with(http.Options { slow: :finish }, group => group.read("GET /report", show_report))
}

data ReportQuery { platform: Text? }
ReportQuery is http.Query { null_is_none = false }

fn show_report(_: Writer, request: Request, query: ReportQuery) -> Report {
  now = Clock.now()
  database.read(request, state => {
    scope: Scope = match query.platform {
      none => :overall
      some(name) => :on(error.found(state.platforms().first_where(listed => listed == name)))
    }

    report_on(state, scope, now)
  })
}

data ResultReply is Json {
  id: Text,
  revision: Int,
  verdict: Verdict,
  note: Text,
  tester: Text?,  // This is left out once they've left.
  described: List<Text>,
  platform: Text?,
  earlier_failure: Text?,
  doubted_setup: List<Text>,
  at: Moment,
  is_withdrawn: Bool,
}

// The newest come first.
fn list_results(_: Writer, request: Request, slug: Slug, wanted: Wanted) -> Listing<ResultReply> {
  members = database.members()
  database.read(request, state => {
    if state.revisions.count_under(slug) == 0 { fail error.not_found() }
    rows = state.results.all().under(slug).reversed()
    listing(rows.page(wanted.from, wanted.limit, ((_, id), found) => ResultReply {
      id,
      revision: found.revision,
      verdict: found.verdict,
      note: found.note,
      tester: members.get(found.tester)?.name,
      described: found.described,
      platform: found.platform,
      earlier_failure: found.earlier_failure,
      doubted_setup: found.doubted_setup,
      at: found.at,
      is_withdrawn: state.is_withdrawn(found.tester, id),
    }))
  })
}

// An empty name is refused, since taking it for none would dismiss every platform's failures.
data Dismissal { platform: Platform? }
Dismissal is http.Query { null_is_none = false }

fn query_keys(request: Request) -> List<Str> {
  query = request.target().cut('?').1 else return []
  query.split('&').filter(field => not field.is_empty()).map(field => field.cut('=').0)
}

fn dismiss_failure(writer: Writer, request: Request, slug: Slug, dismissal: Dismissal) -> Response {
  // The library would ignore these, and a platform that's named in them would be taken for none.
  if request.has_body() or query_keys(request).any(key => key.percent_decode() != "platform") {
    fail error.bad_request("a dismissal takes no body, and no query key but `platform`")
  }

  database.write(request, writer.caller, (state, tx) => {
    access.confirm_writer(tx)
    if not state.pages.update(slug, page => page.dismiss_failure(dismissal.platform)) {
      fail error.not_found()
    }

    http.empty(204)
  })
}

// The sender is named by one of their results, since they may have left.
data WithdrawalForm is Json { page: Text, result: Text }
data WithdrawalReply is Json { withdrawn: Int }

fn withdraw(admin: Admin, request: Request, form: WithdrawalForm) -> Response {
  database.write(request, admin, (state, tx) => {
    access.confirm_admin(tx)
    tester = error.found(state.results.read((form.page, form.result), found => found.tester))
    http.json_of(200, WithdrawalReply { withdrawn: state.withdraw(tester) })
  })
}
