import server/scenarios { wait }
import /src/scenes {
  Tester, log_in, publish, publish_backup_manual, publish_server_manual, with_server,
}

with scenarios

test "the report tells a failure from the pages that are stuck behind it" {
  with_server(() => {
    (writer, ann) = (publish_backup_manual(), Tester("ann"))
    _ = (ann.ask(), ann.report("passed"), ann.report("failed"))
    _ = (publish(writer, "about"), publish(writer, "on-a-mac", needs: "mac installed"))

    report = writer.get("/report")
    expect report.json_at("passed") == `["install"]`
    expect report.json_at("failed") == `[{"page":"load","blocks":["restore","backup"]}]`
    expect report.json_at("blocked.1") == `{"page":"backup","status":"untested","behind":["load"]}`
    expect report.json_at("waiting") == `[{"page":"about","status":"untested"}]`
    expect report.json_at("unreachable")
      == `[{"page":"on-a-mac","status":"untested","missing":["mac"]}]`
    expect ann.client.get("/report").status() == 403

    _ = publish(writer, "load", needs: "installed", creates: "data", text: "Mended.")
    mended = writer.get("/report")
    expect mended.int_at("blocked.size") == 0 and mended.int_at("waiting.size") == 4
  })
}

test "a machine that's already past a failure counts only while it's in use" {
  with_server(() => {
    (writer, ann, bo) = (publish_backup_manual(), Tester("ann"), Tester("bo"))
    _ = (ann.ask(), bo.ask(), ann.report("passed"), bo.report("failed"))
    expect writer.get("/report").int_at("blocked.size") == 0
    wait(25h)
    expect writer.get("/report").json_at("failed.0.blocks") == `["restore","backup","load"]`
  })
}

test "a page that's far behind a failed upgrade is blocked, and not undecided" {
  with_server(() => {
    (writer, ann) = (publish_server_manual(), Tester("ann", "installed v1 stopped backup"))
    _ = writer.put("/pages/upgrade/views", `{"views":90000}`)
    _ = (ann.ask(), ann.report("failed"), ann.describe("fresh"))
    expect writer.get("/report").json_at("failed") == `[{"page":"upgrade","blocks":["audit"]}]`
  })
}

test "the report and the queue both go 24 pages deep, and no further" {
  with_server(() => {
    (writer, ann) = (log_in("boss"), Tester("ann", ""))
    for n in 1..=25 {
      needs = if n == 1 { "" } else { "skill-{n - 1}" }
      _ = publish(writer, "lesson-{n}", needs, creates: "skill-{n}")
      if n <= 23 { _ = (ann.ask(), ann.report("passed")) }
    }

    ann.describe("")
    report = writer.get("/report")
    expect report.json_at("waiting") == `[{"page":"lesson-24","status":"untested"}]`
    expect report.json_at("unreachable")
      == `[{"page":"lesson-25","status":"untested","missing":[]}]`

    expect ann.ask() == List.filled_by(24, i => "lesson-{i + 1}").join(" ")
    _ = ann.report("failed")
    expect writer.get("/report").json_at("blocked")
      == `[{"page":"lesson-24","status":"untested","behind":["lesson-1"]}]`
  })
}
