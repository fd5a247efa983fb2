// Scenes in which machines have platforms, and pages list them.
import json
import tasks
import server/scenarios { Reply, TestClient, kill, start, wait }
import /src/scenes {
  Tester, chain_in, log_in, names, new_machine, publish, sign_up, status_of, withdraw_by,
  with_server,
}

with scenarios

fn list(writer: TestClient, slug: Str, platforms: Str) -> Reply {
  writer.put("/pages/{slug}/platforms", json.object().put("platforms", names(platforms)).finish())
}

// The page's own status, and then those on its platforms.
fn statuses(page: Reply) -> Text { "{page.text_at("status")} {page.json_at("platforms")}" }

fn statuses_of(member: TestClient, slug: Str) -> Text { statuses(member.get("/pages/{slug}")) }

// Returns the manual's writer, and Ann and Bo, whose machines are bare.
fn two_platforms() -> (TestClient, Tester, Tester) {
  writer = log_in("boss")
  _ = (publish(writer, "install", creates: "app"), list(writer, "install", "linux mac"))
  _ = (publish(writer, "backup", needs: "app"), list(writer, "backup", "linux mac"))
  _ = publish(writer, "faq")
  (writer, Tester("ann", "", "linux"), Tester("bo", "", "mac"))
}

test "a machine shows its platform, and a result shows the one that it had at the time" {
  with_server(() => {
    (writer, ann) = (log_in("boss"), Tester("ann", "", "mac"))
    _ = (publish(writer, "faq"), publish(writer, "on-a-mac", needs: "mac"))
    expect ann.machine().text_at("platform") == "mac"
    expect ann.ask() == "faq"  // A platform meets no need.
    expect ann.report("passed").text_at("platform") == "mac"

    _ = (publish(writer, "faq", text: "New."), ann.describe(""), ann.ask())
    expect not ann.report("passed").body.contains("platform")
    results = writer.get("/pages/faq/results")
    expect not results.json_at("items.0").contains("platform")
    expect results.text_at("items.1.platform") == "mac"
  })
}

test "a machine's platform is spelled like a fact" {
  with_server(() => {
    ann = Tester("ann")
    form = `{"name":"laptop","facts":[],"platform":"?"}`.replace("?", each("Mac", ""))
    expect ann.client.post("/machines", form).status() == 400
    expect ann.client.put(ann.path, form).status() == 400
  })
}

test "a dismissal for a platform covers just the failures that came from it" {
  with_server(() => {
    writer = log_in("boss")
    _ = publish(writer, "faq")
    (ann, bo) = (Tester("ann", "", "linux"), Tester("bo", "", "mac"))
    _ = (ann.ask(), bo.ask(), ann.report("failed"), bo.report("failed"))
    for (name, code) in [("", 400), ("Mac", 400), ("bsd", 204), ("linux", 204)] {
      expect writer.delete("/pages/faq/failure?platform={name}").status() == code
      expect status_of(writer, "faq") == "failed"
    }

    expect writer.delete("/pages/faq/failure?platform=mac").status() == 204
    expect status_of(writer, "faq") == "untested"
  })
}

// Returns the writer of `install`, which has failed on both of its platforms.
fn fail_on_both() -> TestClient {
  writer = log_in("boss")
  _ = (publish(writer, "install"), list(writer, "install", "linux mac"))
  (ann, bo) = (Tester("ann", "", "linux"), Tester("bo", "", "mac"))
  _ = (ann.ask(), bo.ask(), ann.report("failed"), bo.report("failed"))
  writer
}

test "a dismissal with a misspelled key or a body is refused" {
  with_server(() => {
    writer = fail_on_both()
    for (query, body, code, linux, mac) in [
      ("?platforms=mac", "", 400, "failed", "failed"),
      ("?platform=mac&x=1", "", 400, "failed", "failed"),
      ("", `{"platform":"mac"}`, 400, "failed", "failed"),
      ("?platform=mca", "", 204, "failed", "failed"),
      ("?platform=mac", "", 204, "failed", "untested"),
      ("", "", 204, "untested", "untested"),
    ] {
      expect writer.call("DELETE", "/pages/install/failure{query}", body).status() == code
      page = writer.get("/pages/install")
      expect page.text_at("platforms.linux") == linux and page.text_at("platforms.mac") == mac
    }
  })
}

// A part of a query, and the platform that it names if it's a proper one.
table Field | text: Str        | platform: Str? {
  mac       | "platform=mac"   | "mac"
  escaped   | "%70latform=mac" | "mac"
  linux     | "platform=linux" | "linux"
  unlisted  | "platform=bsd"   | "bsd"
  empty     | "platform="      | none
  key_only  | "platform"       | none
  name_only | "mac"            | none
  no_key    | "=mac"           | none
  capital   | "Platform=mac"   | none
  as_list   | "platform[]=mac" | none
  not_text  | "%ff=mac"        | none
  other     | "x="             | none
}

type Query = List<Field> where it.size <= 3

test "a dismissal clears just what it asks for, or is refused and clears nothing" (
  query: Query,
  body: Text?,
) {
  with_server(() => {
    writer = fail_on_both()
    path = "/pages/install/failure?{query.map(field => field.text).join("&")}"
    code = writer.call("DELETE", path, body else "", :text).status()

    is_clear = (body else "") == "" and query.size <= 1 and query.all(it => it.platform is not none)
    expect code == if is_clear { 204 } else { 400 }
    for name in ["linux", "mac"] {
      is_dismissed = is_clear and query.all(field => field.platform == name)
      expect writer.get("/pages/install").text_at("platforms.{name}")
        == if is_dismissed { "untested" } else { "failed" }
    }
  })
}

test "a change of list loses no result, and brings back no dismissed failure" {
  with_server(() => {
    (writer, ann, bo) = (log_in("boss"), Tester("ann", "", "linux"), Tester("bo", "", "mac"))
    _ = (publish(writer, "faq"), ann.ask(), bo.ask(), ann.report("passed"), bo.report("failed"))
    expect statuses_of(writer, "faq") == `failed {}`

    listed = list(writer, "faq", "windows mac linux mac")
    expect statuses(listed) == `failed {"linux":"passed","mac":"failed","windows":"untested"}`
    expect listed.int_at("revision") == 1
    expect statuses(list(writer, "faq", "linux")) == `passed {"linux":"passed"}`
    expect statuses(list(writer, "faq", "")) == `failed {}`

    _ = writer.delete("/pages/faq/failure?platform=linux")
    expect status_of(writer, "faq") == "failed"
    _ = writer.delete("/pages/faq/failure?platform=mac")
    expect status_of(writer, "faq") == "passed"

    expected = `untested {"linux":"passed","mac":"untested","windows":"untested"}`
    expect statuses(list(writer, "faq", "linux mac windows")) == expected
    kill()
    start([])
    expect statuses_of(writer, "faq") == expected
    expect writer.get("/platforms").json_at("items") == `["linux","mac","windows"]`
  })
}

test "a failure from no platform counts on every one, and its other results on none" {
  with_server(() => {
    (writer, ann) = (log_in("boss"), Tester("ann"))
    for slug in ["a", "b", "c"] { _ = publish(writer, slug) }
    _ = (ann.ask(), ann.report("passed"), ann.report("failed"), ann.report("failed"))
    expect ["a", "b", "c"].map(it => status_of(writer, it)) == ["passed", "failed", "inconclusive"]

    untested = `untested {"linux":"untested","mac":"untested"}`
    failed = `failed {"linux":"failed","mac":"failed"}`
    expect ["a", "b", "c"].map(it => statuses(list(writer, it, "linux mac")))
      == [untested, failed, untested]
    _ = writer.delete("/pages/b/failure?platform=mac")
    expect statuses_of(writer, "b") == failed
    _ = writer.delete("/pages/b/failure")
    expect statuses_of(writer, "b") == untested
  })
}

test "a withdrawal recounts each platform, and a later list doesn't bring it back" {
  with_server(() => {
    (admin, ann, on_mac) = (log_in("boss"), Tester("ann", "", "linux"), Tester("eve", "", "mac"))
    on_linux = Tester { client: on_mac.client, path: new_machine(on_mac.client, "", "linux") }
    _ = (publish(admin, "faq"), list(admin, "faq", "linux mac"))
    expect [ann, on_mac, on_linux].all(it => it.ask() == "faq")
    _ = (ann.report("passed"), on_mac.report("passed"), on_linux.report("failed"))
    expect statuses_of(admin, "faq") == `failed {"linux":"failed","mac":"passed"}`
    results = admin.get("/pages/faq/results")
    expect [0, 1, 2].map(it => results.text_at("items.{it}.platform")) == ["linux", "mac", "linux"]

    expected = `untested {"linux":"passed","mac":"untested"}`
    expect withdraw_by(admin, "faq").int_at("withdrawn") == 2
    expect statuses_of(admin, "faq") == expected
    _ = list(admin, "faq", "")
    expect statuses(list(admin, "faq", "linux mac")) == expected
  })
}

test "a list outlasts an edit, and goes with its results when the page is deleted" {
  with_server(() => {
    (writer, ann) = (log_in("boss"), Tester("ann", "", "linux"))
    _ = (publish(writer, "faq"), list(writer, "faq", "linux mac"), ann.ask(), ann.report("passed"))
    expect statuses(publish(writer, "faq", text: "New."))
      == `outdated {"linux":"outdated","mac":"untested"}`

    _ = writer.delete("/pages/faq")
    expect writer.get("/platforms").json_at("items") == "[]"
    expect statuses(publish(writer, "faq")) == `untested {}`
    ann.describe("", "mac")
    _ = (ann.ask(), ann.report("passed"))
    expect statuses(list(writer, "faq", "linux mac"))
      == `untested {"linux":"untested","mac":"passed"}`
  })
}

test "pages may list eight platforms between them, and only a writer lists them" {
  with_server(() => {
    (writer, ann, _) = two_platforms()
    for too_many in ["a b c d e f g", "a b c d e f g h i"] {
      refused = list(writer, "faq", too_many)
      expect refused.status() == 409 and refused.contains("There are too many platforms.")
    }

    expect ann.client.get("/platforms").body == `{"items":["linux","mac"]}`
    expect statuses_of(writer, "faq") == `untested {}`
    expect list(writer, "faq", "a b c d e f").status() == 200

    // The names that a list replaces make room for its new ones.
    expect list(writer, "faq", "mac mac-2 m z z y x w linux").status() == 200
    expect writer.get("/platforms").json_at("items")
      == `["linux","m","mac","mac-2","w","x","y","z"]`

    expect list(writer, "faq", "Mac").status() == 400
    expect writer.put("/pages/faq/platforms", `{}`).status() == 400
    expect list(ann.client, "faq", "mac").status() == 403
    expect list(writer, "unknown", "mac").status() == 404
    for name in ["bsd", "Mac", ""] { expect writer.get("/report?platform={name}").status() == 404 }
  })
}

test "of two lists that are sent at once for the last free name, only one is saved" {
  with_server(() => {
    (writer, slugs) = (log_in("boss"), ["a", "b"])
    for slug in slugs { _ = publish(writer, slug) }
    codes = simulate(only: [], () => tasks.map_index(2, at => {
      list(writer, slugs[at], "1 2 3 4 5 6 7 {slugs[at]}").status()
    }))

    expect codes.sorted() == [200, 409] and writer.get("/platforms").int_at("items.size") == 8
  })
}

test "a pass that's sent while its platform is being listed counts there" {
  with_server(() => {
    (writer, bo) = (log_in("boss"), Tester("bo", "", "mac"))
    _ = (publish(writer, "faq"), bo.ask())
    _ = simulate(only: [], () => tasks.map_index(2, at => {
      if at == 0 { bo.send(1, "passed") } else { list(writer, "faq", "mac") }
    }))

    expect statuses_of(writer, "faq") == `passed {"mac":"passed"}`
  })
}

test "a page that has passed on one platform is still handed out on another" {
  with_server(() => {
    (writer, ann, bo) = two_platforms()
    expect ann.ask() == "install backup faq"
    for _ in 0..3 { _ = ann.report("passed") }
    expect statuses_of(writer, "backup") == `untested {"linux":"passed","mac":"untested"}`
    expect statuses_of(writer, "faq") == `passed {}`
    expect ann.ask() == "" and bo.ask() == "install backup"

    for _ in 0..2 { _ = bo.report("passed") }
    expect writer.get("/report").json_at("passed") == `["backup","faq","install"]`
    expect statuses(publish(writer, "backup", needs: "app", text: "New."))
      == `outdated {"linux":"outdated","mac":"outdated"}`
  })
}

test "a machine on another platform, or on none, gets only the pages with no list" {
  with_server(() => {
    (writer, _, _) = two_platforms()
    _ = publish(writer, "use", needs: "app")  // `install` can't be used to set up for this.
    expect Tester("cy", "", each<Str?>("windows", none)).ask() == "faq"
  })
}

test "a failure on one platform makes no step stale on another, and no setup doubted" {
  with_server(() => {
    (writer, ann, bo) = two_platforms()
    expect bo.ask() == "install backup faq" and ann.ask() == "install backup"
    expect chain_in(bo.report("failed")) == "faq"
    expect [0, 1].map(it => ann.machine().json_at("chain.{it}.is_stale")) == ["false", "false"]
    expect chain_in(ann.report("passed")) == "backup"

    failure = ann.report("failed")
    expect failure.text_at("verdict") == "failed" and failure.json_at("doubted_setup") == "[]"
    expect statuses_of(writer, "backup") == `failed {"linux":"failed","mac":"untested"}`
  })
}

test "a page with no list that fails on one platform puts a setup on another in doubt" {
  with_server(() => {
    (writer, ann, bo) = two_platforms()
    _ = (
      list(writer, "install", ""),
      bo.ask(),
      ann.ask(),
      ann.report("passed"),
      bo.report("failed"),
    )
    failure = ann.report("failed")
    expect failure.text_at("verdict") == "inconclusive"
    expect failure.json_at("doubted_setup") == `["install"]`
    expect statuses_of(writer, "backup") == `inconclusive {"linux":"inconclusive","mac":"untested"}`
  })
}

test "a step is stale once its page is no longer for the machine, and so is a setup" {
  with_server(() => {
    (writer, _, bo) = two_platforms()
    _ = (bo.ask(), list(writer, "install", "linux"))
    expect [0, 1].map(it => bo.machine().json_at("chain.{it}.is_stale")) == ["true", "false"]

    _ = (
      list(writer, "install", "linux mac"),
      bo.report("passed"),
      list(writer, "install", "linux"),
    )
    failure = bo.report("failed")
    expect failure.text_at("verdict") == "inconclusive"
    expect failure.json_at("doubted_setup") == `["install"]`
  })
}

test "a page with a list is held back from others on the same platform, for a day" {
  with_server(() => {
    (writer, ann, bo) = two_platforms()
    _ = (bo.ask(), publish(writer, "tips"))
    if each(false, true) {
      expect Tester("cy", "", "mac").ask() == "tips"
      expect ann.ask() == "install backup"
    } else {
      wait(25h)
      expect Tester("cy", "", "mac").ask() == "install backup faq tips"
    }
  })
}

test "a detour goes by the pages for the machine's platform, and their statuses there" {
  with_server(() => {
    (writer, ann, bo) = two_platforms()
    _ = (publish(writer, "with-apt", creates: "app"), list(writer, "with-apt", "linux"))
    _ = (publish(writer, "with-brew", creates: "app"), list(writer, "with-brew", "mac"))
    _ = (ann.ask(), ann.report("passed"), ann.report("passed"))
    expect bo.ask().starts_with("install backup")
    expect chain_in(bo.report("failed")).starts_with("with-brew backup")
  })
}

test "a page that's behind a failure on one platform is waiting until the others have tested it" {
  with_server(() => {
    (writer, ann, bo) = two_platforms()
    _ = (bo.ask(), ann.ask(), bo.report("failed"), bo.report("passed"), ann.report("passed"))
    plain = writer.get("/report")
    expect plain.json_at("failed") == `[{"page":"install","blocks":[],"platforms":["mac"]}]`
    expect plain.json_at("waiting") == `[{"page":"backup","status":"untested"}]`

    blocked = `[{"page":"backup","status":"untested","behind":["install"]}]`
    expect writer.get("/report?platform=mac").json_at("blocked") == blocked
    expect writer.get("/report?platform=linux").json_at("passed") == `["faq","install"]`

    _ = ann.report("passed")
    expect writer.get("/report").json_at("blocked") == blocked
    expect writer.get("/report").json_at("failed.0.blocks") == `["backup"]`
  })
}

test "a failed line names the same platforms in every report" {
  with_server(() => {
    (writer, ann, bo) = two_platforms()
    _ = (ann.ask(), bo.ask(), ann.report("failed"), bo.report("failed"))
    for path in ["/report", "/report?platform=linux", "/report?platform=mac"] {
      expect writer.get(path).json_at("failed.0.platforms") == `["linux","mac"]`
    }
  })
}

test "a platform's report has only its own pages and machines" {
  with_server(() => {
    (writer, ann, bo) = two_platforms()
    _ = (bo.ask(), bo.report("passed"), list(writer, "install", "linux"), bo.report("failed"))
    _ = (bo.describe("", "mac"), ann.describe("app", "linux"), Tester("cy", "app"))

    report = writer.get("/report?platform=mac")
    expect not report.body.contains("install")
    expect report.json_at("unreachable")
      == `[{"page":"backup","status":"inconclusive","missing":["app"]}]`
    expect report.json_at("waiting") == `[{"page":"faq","status":"untested"}]`
  })
}

test "the plain report counts a machine on a platform that no page lists, for pages with no list" {
  with_server(() => {
    (writer, _, _) = two_platforms()
    _ = (publish(writer, "tips", needs: "gpu"), publish(writer, "tuning", needs: "gpu"))
    _ = (list(writer, "tuning", "mac"), Tester("cy", "gpu", "windows"))
    report = writer.get("/report")
    expect report.json_at("waiting").contains("tips")
    expect report.json_at("unreachable") == `[{"page":"tuning","status":"untested","missing":[]}]`
  })
}
