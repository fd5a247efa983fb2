import json
import tasks
import server/scenarios { kill, start, wait }
import /src/scenes {
  Tester, log_in, publish, publish_backup_manual, publish_server_manual, set_views, with_server,
  status_of, withdraw_by,
}

with scenarios

test "the report tells a failure from the pages that are stuck behind it" {
  with_server(() => {
    (writer, ann) = (publish_backup_manual(), Tester("ann"))
    _ = (ann.ask(), ann.report("passed"), ann.report("failed"))
    _ = (publish(writer, "about"), publish(writer, "on-a-mac", needs: "mac installed"))

    report = writer.get("/report")
    expect report.json_at("passed") == `["install"]`
    expect report.json_at("failed")
      == `[{"page":"load","blocks":["restore","backup"],"platforms":[]}]`
    expect report.json_at("blocked.1") == `{"page":"backup","status":"untested","behind":["load"]}`
    expect report.json_at("waiting") == `[{"page":"about","status":"untested"}]`
    expect report.json_at("unreachable")
      == `[{"page":"on-a-mac","status":"untested","missing":["mac"]}]`
    expect ann.client.get("/report").status() == 403

    _ = publish(writer, "load", needs: "installed", creates: "data", text: "Mended.")
    mended = writer.get("/report")
    expect mended.int_at("blocked.size") == 0 and mended.int_at("waiting.size") == 4
  })
}

test "a machine that's already past a failure counts only while it's in use" {
  with_server(() => {
    (writer, ann, bo) = (publish_backup_manual(), Tester("ann"), Tester("bo"))
    _ = (ann.ask(), bo.ask(), ann.report("passed"), bo.report("failed"))
    expect writer.get("/report").int_at("blocked.size") == 0
    wait(25h)
    expect writer.get("/report").json_at("failed.0.blocks") == `["restore","backup","load"]`
  })
}

test "a page that's far behind a failed upgrade is blocked, and not undecided" {
  with_server(() => {
    (writer, ann) = (publish_server_manual(), Tester("ann", "installed v1 stopped backup"))
    _ = set_views(writer, "upgrade", 90_000)
    _ = (ann.ask(), ann.report("failed"), ann.describe("fresh"))
    expect writer.get("/report").json_at("failed")
      == `[{"page":"upgrade","blocks":["audit"],"platforms":[]}]`
  })
}

test "the report and the queue both go 24 pages deep, and no further" {
  with_server(() => {
    (writer, ann) = (log_in("boss"), Tester("ann", ""))
    for n in 1..=25 {
      needs = if n == 1 { "" } else { "skill-{n - 1}" }
      _ = publish(writer, "lesson-{n}", needs, creates: "skill-{n}")
      if n <= 23 { _ = (ann.ask(), ann.report("passed")) }
    }

    ann.describe("")
    report = writer.get("/report")
    expect report.json_at("waiting") == `[{"page":"lesson-24","status":"untested"}]`
    expect report.json_at("unreachable")
      == `[{"page":"lesson-25","status":"untested","missing":[]}]`

    expect ann.ask() == List.filled_by(24, i => "lesson-{i + 1}").join(" ")
    _ = ann.report("failed")
    expect writer.get("/report").json_at("blocked")
      == `[{"page":"lesson-24","status":"untested","behind":["lesson-1"]}]`
  })
}

test "an admin withdraws every result of a member who has left, and nobody else's" {
  with_server(() => {
    (admin, bo, eve) = (log_in("boss"), Tester("bo"), Tester("eve"))
    for slug in ["a", "b", "c"] { _ = publish(admin, slug) }
    expect bo.ask() == "a b c" and eve.ask() == "a b c"
    _ = (bo.report("passed"), eve.report("failed"), eve.describe("linux"), eve.ask())
    _ = (eve.report("failed"), eve.report("passed"))
    expect eve.client.delete("/me").status() == 204
    _ = bo.report("failed")
    expect status_of(admin, "a") == "failed"

    (slug, at) = each(("a", 0), ("b", 1), ("c", 0))
    machine = bo.machine().body
    expect withdraw_by(admin, slug, at).body == `{"withdrawn":3}`
    for _ in 0..2 {
      expect ["a", "b", "c"].map(it => status_of(admin, it)) == ["passed", "failed", "untested"]
      expect withdraw_by(admin, slug, at).body == `{"withdrawn":0}`
      results = admin.get("/pages/b/results")
      expect [0, 1].map(it => results.json_at("items.{it}.is_withdrawn")) == ["false", "true"]
      kill()
      start([])
    }

    expect bo.machine().body == machine
  })
}

test "only an admin withdraws, and only by a result that the page has" {
  with_server(() => {
    (admin, ann) = (publish_backup_manual(), Tester("ann"))
    _ = (ann.ask(), ann.report("passed"), admin.put("/members/ann/role", `{"role":"writer"}`))
    expect withdraw_by(ann.client, "install").status() == 403

    id = admin.get("/pages/install/results").text_at("items.0.id")
    for (page, result) in [
      ("load", id[..]),
      ("No such page", id),
      ("install", "x".repeat(20_000)),
    ] {
      form = json.object().put("page", page).put("result", result)
      expect admin.post("/withdrawals", form.finish()).status() == 404
    }

    expect status_of(admin, "install") == "passed"
    _ = admin.delete("/pages/install")
    expect withdraw_by(admin, "install").int_at("withdrawn") == 1
  })
}

test "a withdrawal uncovers an outdated pass, and not a dismissed failure" {
  with_server(() => {
    (admin, ann, bo, eve) = (log_in("boss"), Tester("ann"), Tester("bo"), Tester("eve"))
    _ = (publish(admin, "first"), ann.ask(), ann.report("passed"))
    _ = (publish(admin, "first", text: "Better."), eve.ask(), eve.report("passed"))
    _ = (publish(admin, "second"), bo.ask(), bo.report("failed"))
    _ = (admin.delete("/pages/second/failure"), eve.ask(), eve.report("failed"))
    expect withdraw_by(admin, "second").int_at("withdrawn") == 2
    expect status_of(admin, "first") == "outdated" and status_of(admin, "second") == "untested"
  })
}

test "a result that's sent during a withdrawal is withdrawn or counts, and a later one counts" {
  with_server(() => {
    (admin, eve) = (log_in("boss"), Tester("eve"))
    for slug in ["a", "b", "c"] { _ = publish(admin, slug) }
    _ = (eve.ask(), eve.report("passed"))
    replies = simulate(only: [], () => tasks.map_index(2, at => {
      if at == 0 { withdraw_by(admin, "a") } else { eve.report("passed") }
    }))

    is_withdrawn = admin.get("/pages/b/results").json_at("items.0.is_withdrawn") == "true"
    expect replies[0].int_at("withdrawn") == if is_withdrawn { 2 } else { 1 }
    expect status_of(admin, "b") == if is_withdrawn { "untested" } else { "passed" }

    _ = eve.report("passed")
    expect status_of(admin, "c") == "passed"
    expect withdraw_by(admin, "a").int_at("withdrawn") == if is_withdrawn { 1 } else { 2 }
  })
}

test "a page's results are listed in batches of 1 to 200, newest first" {
  with_server(() => {
    (writer, testers) = (log_in("boss"), [Tester("ann"), Tester("bo"), Tester("cy")])
    _ = publish(writer, "faq")
    for tester in testers { expect tester.ask() == "faq" }
    for tester in testers { _ = tester.report("passed") }

    first = writer.get("/pages/faq/results?limit=2")
    expect first.int_at("items.size") == 2
    expect [0, 1].map(at => first.text_at("items.{at}.tester")) == ["cy", "bo"]
    rest = writer.get("/pages/faq/results?limit=2&from={first.text_at("next")}")
    expect rest.int_at("items.size") == 1 and rest.text_at("items.0.tester") == "ann"
    expect not rest.body.contains(`"next"`)
    expect [200, 0, 201].map(limit => writer.get("/pages/faq/results?limit={limit}").status())
      == [200, 400, 400]
  })
}
