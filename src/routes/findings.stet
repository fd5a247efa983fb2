// The routes by which writers learn how their pages did.
import error
import json { Json }
import server/http { Request, Response }
import server/verbs { Verbs }
import /src/access { Writer }
import /src/pages { Slug, Verdict }
import /src/state { database }
import ./paging { Listing, Wanted, listing }

pub fn add_routes(edit router: http.Router<Text>) {
  router.read("GET /pages/:slug/results", list_results)
  router.write("DELETE /pages/:slug/failure", dismiss_failure)
}

data ResultReply is Json {
  revision: Int,
  verdict: Verdict,
  note: Text,
  tester: Text?,  // This is left out once they've left.
  described: List<Text>,
  earlier_failure: Text?,
  at: Moment,
}

// The newest come first.
fn list_results(_: Writer, request: Request, slug: Slug, wanted: Wanted) -> Listing<ResultReply> {
  members = database.members()
  database.read(request, state => {
    if state.revisions.count_under(slug) == 0 { fail error.not_found() }
    rows = state.results.all().under(slug).reversed()
    listing(rows.page(wanted.from, wanted.limit, (_, found) => ResultReply {
      revision: found.revision,
      verdict: found.verdict,
      note: found.note,
      tester: members.get(found.tester)?.name,
      described: found.described,
      earlier_failure: found.earlier_failure,
      at: found.at,
    }))
  })
}

fn dismiss_failure(writer: Writer, request: Request, slug: Slug) -> Response {
  database.write(request, writer.caller, (state, _) => {
    if not state.pages.update(slug, page => page.dismiss_failure()) { fail error.not_found() }
    http.empty(204)
  })
}
