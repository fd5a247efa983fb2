import json
import server/scenarios { anonymous, kill, start }
import /src/scenes { Tester, log_in, publish, sign_up, with_server }

with scenarios

test "each edit makes a new revision, which survives a crash" {
  with_server(() => {
    writer = log_in("boss")
    first = publish(writer, "install", needs: "linux", creates: "installed")
    expect first.status() == 201 and first.int_at("revision") == 1

    kill()
    start([])
    second = publish(writer, "install", needs: "root linux root", creates: "installed")
    expect second.status() == 200 and second.int_at("revision") == 2
    expect second.json_at("needs") == `["linux","root"]`
  })
}

test "only a writer may publish" {
  with_server(() => {
    expect publish(anonymous(), "install").status() == 401
    expect publish(sign_up("ann"), "install").status() == 403
  })
}

test "a misspelled fact or slug is refused" {
  with_server(() => {
    writer = log_in("boss")
    expect publish(writer, "install", needs: "Linux").status() == 400
    expect publish(writer, "Install").status() == 404
  })
}

test "an edit is refused if its title, its text or its needs are too long" {
  with_server(() => {
    writer = log_in("boss")
    _ = publish(writer, "install")
    [too_long, longest] = [101, 100].map(count => {
      json.object().put("title", "é".repeat(count)).put("text", "Run it.").finish()
    }) else panic("there are two")

    expect writer.put("/pages/install", too_long).status() == 400
    expect publish(writer, "install", text: "x".repeat(100_001)).status() == 400
    needs = List.filled_by(33, n => "need-{n}").join(" ")
    expect publish(writer, "install", needs).status() == 400
    expect writer.get("/pages/install").int_at("revision") == 1
    expect writer.put("/pages/install", longest).status() == 200
  })
}

test "old revisions stay readable, and neither a repeat nor a view count is an edit" {
  with_server(() => {
    (writer, ann) = (log_in("boss"), sign_up("ann"))
    for text in ["one", "two", "two"] { _ = publish(writer, "install", text: text) }
    expect scenes.set_views(writer, "install", 70).int_at("views") == 70
    expect ann.get("/pages/install").int_at("revision") == 2
    expect ann.get("/pages/install/revisions/1").text_at("text") == "one"
    expect ann.get("/pages/install/revisions/3").status() == 404
    expect publish(writer, "install", text: "three").int_at("views") == 70
  })
}

test "a change to any part of a page outdates its pass, and a repeat in another order doesn't" {
  with_server(() => {
    (writer, ann) = (log_in("boss"), Tester("ann", "a b"))
    draft = `{"title":"T","text":"X","needs":["a","b"],"creates":["c"],"destroys":["d"]}`
    _ = (writer.put("/pages/p", draft), ann.ask(), ann.report("passed"))
    expect writer.put("/pages/p", draft.replace(`"a","b"`, `"b","a","b"`)).text_at("status")
      == "passed"

    edited = draft.replace(each(`"T"`, `"X"`, `"b"`, `"c"`, `"d"`), `"new"`)
    expect writer.put("/pages/p", edited).text_at("status") == "outdated"
    expect writer.get("/pages/p/revisions/2").body == edited

    // Going back to the words that passed is an edit too.
    expect writer.put("/pages/p", draft).text_at("status") == "outdated"
  })
}

test "a deleted page that comes back doesn't reuse a revision's number" {
  with_server(() => {
    writer = log_in("boss")
    _ = publish(writer, "install")
    expect writer.delete("/pages/install").status() == 204
    expect writer.get("/pages/install").status() == 404
    expect writer.delete("/pages/install").status() == 404
    expect publish(writer, "install").int_at("revision") == 2
  })
}

test "pages are listed in batches" {
  with_server(() => {
    writer = log_in("boss")
    for slug in ["c", "a", "b"] { _ = publish(writer, slug) }
    first = writer.get("/pages?limit=2")
    expect first.int_at("items.size") == 2 and first.text_at("items.0.slug") == "a"
    expect writer.get("/pages?from={first.text_at("next")}").text_at("items.0.slug") == "c"
  })
}
