// The routes by which writers keep their pages, and anyone who's signed in reads them.
import error
import json { Json }
import server/http { Request, Response, SignedIn }
import server/verbs { Verbs }
import /src/access { Writer }
import /src/facts { Declared, Effects, Platform, tidy }
import /src/pages { Instructions, Page, Revision, Slug, Status, Title, Views }
import /src/state { database, max_platforms, State }
import ./paging { Listing, Wanted, listing }

pub fn add_routes(edit router: http.Router<Text>) {
  router.read("GET /pages", list_pages)
  router.read("GET /pages/:slug", show_page)
  router.read("GET /pages/:slug/revisions/:number", show_revision)
  router.read("GET /platforms", list_platforms)
  router.write("PUT /pages/:slug/views", set_views)
  router.write("DELETE /pages/:slug", delete_page)

  // This reads all of the page's results.
  router.with(
    http.Options { cpu: 1s },
    group => group.write("PUT /pages/:slug/platforms", set_platforms),
  )

  // This has room for the longest text, even if JSON escapes every byte of it.
  router.with(
    http.Options { max_body: 1 << 20 },
    group => group.write("PUT /pages/:slug", put_page),
  )
}

data PageReply is Json {
  slug: Text,
  revision: Int,
  title: Text,
  needs: List<Text>,
  creates: List<Text>,
  destroys: List<Text>,
  edited_at: Moment,
  views: Int,
  status: Status,
  platforms: Map<Text, Status>,
  last_passed_revision: Int?,
}

fn page_reply(slug: Str, page: Page) -> PageReply {
  PageReply {
    slug,
    revision: page.revision,
    title: page.title,
    needs: page.effects.needs,
    creates: page.effects.creates,
    destroys: page.effects.destroys,
    edited_at: page.edited_at,
    views: page.views,
    status: page.status(),
    platforms: Map.of(
      page.platforms.keys(),
      name => (Text(name), page.status_on(name) else panic("it's listed")),
    ),
    last_passed_revision: page.pooled.last_pass,
  }
}

fn find_page(state: State, slug: Str) -> PageReply {
  page_reply(slug, error.found(state.pages.get(slug)))
}

fn list_pages(_: SignedIn<Text>, request: Request, wanted: Wanted) -> Listing<PageReply> {
  database.read(request, state => {
    listing(
      state.pages.all().page(wanted.from, wanted.limit, (slug, page) => page_reply(slug, page))
    )
  })
}

fn show_page(_: SignedIn<Text>, request: Request, slug: Slug) -> PageReply {
  database.read(request, state => find_page(state, slug))
}

// What a writer sends, which is also how a revision is read back.
data Draft is Json {
  title: Title,
  text: Instructions,
  needs: Declared = [],
  creates: Declared = [],
  destroys: Declared = [],
}

fn show_revision(_: SignedIn<Text>, request: Request, slug: Slug, number: Int) -> Draft {
  Revision { title, text, effects } =
    database.read(request, state => error.found(state.revisions.get((slug, number))))
  Draft { title, text, needs: effects.needs, creates: effects.creates, destroys: effects.destroys }
}

fn put_page(writer: Writer, request: Request, slug: Slug, draft: Draft) -> Response {
  effects = Effects {
    needs: tidy(draft.needs),
    creates: tidy(draft.creates),
    destroys: tidy(draft.destroys),
  }

  database.write(request, writer.caller, (state, tx) => {
    access.confirm_writer(tx)
    status: u16 = if state.pages.has(slug) { 200 } else { 201 }
    state.publish(slug, Revision { title: draft.title, text: draft.text, effects }, tx.now)
    http.json_of(status, find_page(state, slug))
  })
}

data Popularity is Json { views: Views }

// This isn't an edit, so that a nightly import of view counts doesn't outdate any pass.
fn set_views(writer: Writer, request: Request, slug: Slug, popularity: Popularity) -> Response {
  database.write(request, writer.caller, (state, tx) => {
    access.confirm_writer(tx)
    if not state.pages.update(slug, page => page.views = popularity.views) {
      fail error.not_found()
    }

    http.json_of(200, find_page(state, slug))
  })
}

data PlatformsForm is Json { platforms: List<Platform> }

// This isn't an edit either.
fn set_platforms(writer: Writer, request: Request, slug: Slug, form: PlatformsForm) -> Response {
  names = tidy(form.platforms)
  database.write(request, writer.caller, (state, tx) => {
    access.confirm_writer(tx)
    if not state.pages.has(slug) { fail error.not_found() }

    // The rules would refuse this too, but only after the results were counted for every name.
    if names.size > max_platforms { fail error.conflict("There are too many platforms.") }
    state.set_platforms(slug, names)
    http.json_of(200, find_page(state, slug))
  })
}

data PlatformsReply is Json { items: List<Platform> }

fn list_platforms(_: SignedIn<Text>, request: Request) -> PlatformsReply {
  database.read(request, state => PlatformsReply { items: state.platforms() })
}

fn delete_page(writer: Writer, request: Request, slug: Slug) -> Response {
  database.write(request, writer.caller, (state, tx) => {
    access.confirm_writer(tx)
    if not state.pages.has(slug) { fail error.not_found() }
    state.pages.remove(slug)
    http.empty(204)
  })
}
