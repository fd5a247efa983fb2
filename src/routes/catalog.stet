// The routes by which writers keep their pages.
import json { Json }
import server/http { Request, Response }
import server/verbs { Verbs }
import /src/access { Writer }
import /src/facts { Declared, Effects, tidy }
import /src/pages { Page, Slug, Title }
import /src/state { database }

pub fn add_routes(edit router: http.Router<Text>) { router.write("PUT /pages/:slug", put_page) }

data PageReply is Json {
  slug: Text,
  revision: Int,
  title: Text,
  needs: List<Text>,
  creates: List<Text>,
  destroys: List<Text>,
  edited_at: Moment,
}

fn page_reply(slug: Str, page: Page) -> PageReply {
  PageReply {
    slug,
    revision: page.revision,
    title: page.title,
    needs: page.effects.needs,
    creates: page.effects.creates,
    destroys: page.effects.destroys,
    edited_at: page.edited_at,
  }
}

data Draft is Json {
  title: Title,
  needs: Declared = [],
  creates: Declared = [],
  destroys: Declared = [],
}

fn put_page(writer: Writer, request: Request, slug: Slug, draft: Draft) -> Response {
  effects = Effects {
    needs: tidy(draft.needs),
    creates: tidy(draft.creates),
    destroys: tidy(draft.destroys),
  }

  database.write(request, writer.caller, (state, tx) => {
    is_new = not state.pages.update(slug, page => page.revise(draft.title, effects, tx.now))
    if is_new {
      state.pages.insert(slug, Page(1, draft.title, effects, tx.now))
    }

    page = state.pages.get(slug) else panic("the page was just saved")
    http.json_of(if is_new { 201 } else { 200 }, page_reply(slug, page))
  })
}
