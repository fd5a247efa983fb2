import tasks
import server/scenarios { TestClient, kill, start, wait }
import /src/scenes {
  Tester, chain_in, log_in, new_machine, publish, publish_backup_manual, publish_server_manual,
  set_views, sign_up, status_of, with_server,
}

with scenarios

test "a volunteer describes, corrects and removes a machine" {
  with_server(() => {
    ann = sign_up("ann")
    path = new_machine(ann, "root linux root")
    expect ann.get(path).json_at("facts") == `["linux","root"]`
    expect ann.put(path, `{"name":"laptop","facts":["mac"]}`).status() == 200
    expect ann.get("/machines").json_at("items.0.facts") == `["mac"]`
    expect ann.delete(path).status() == 204
    expect ann.get(path).status() == 404
  })
}

test "someone else's machine looks as if it didn't exist" {
  with_server(() => {
    (path, bo) = (new_machine(sign_up("ann"), "linux"), sign_up("bo"))
    expect bo.get(path).status() == 404 and bo.delete(path).status() == 404
    expect bo.get("/machines").int_at("items.size") == 0
  })
}

test "a chain starts from what the machine has" {
  with_server(() => {
    _ = publish_backup_manual()
    ann = Tester("ann")
    expect ann.ask() == "install load backup restore"
    expect ann.client.get(ann.machine().text_at("chain.0.link")).text_at("title")
      == "How to install"
    expect Tester("bo", "windows").ask() == ""

    ann.describe("installed backup")
    expect chain_in(ann.machine()) == ""
    expect ann.ask() == "restore backup load"
  })
}

test "a page is handed out even if the server has to be stopped, started and upgraded on the way" {
  with_server(() => {
    (writer, ann) = (publish_server_manual(), Tester("ann", "fresh"))
    expect ann.ask().ends_with("audit")
    for _ in 0..12 { _ = ann.report("passed") }
    expect status_of(writer, "audit") == "passed"
  })
}

// Adds 13 plugins to the server's manual, and has Ann pass everything but `audit`. Returns the
// needs of a guide that takes 25 pages.
fn prepare_for_guides(writer: TestClient, ann: Tester) -> Text {
  plugins = List.filled_by(13, i => "plugin-{i + 1}")
  for plugin in plugins {
    _ = publish(writer, plugin, needs: "running", creates: plugin)
  }

  _ = writer.delete("/pages/audit")
  while ann.ask() != "" {
    while chain_in(ann.report("passed")) != "" {}
    ann.describe("fresh")
  }

  needs = "running sso tls ftp search data"
  _ = (publish(writer, "audit", needs), set_views(writer, "audit", 900))
  "{needs} {plugins.join(" ")}"
}

test "the page behind a hundred guides is handed out, and then the search for work ends" {
  with_server(() => {
    (writer, ann) = (publish_server_manual(), Tester("ann", "fresh"))
    needs = prepare_for_guides(writer, ann)
    for n in 0..100 {
      _ = publish(writer, "guide-{n}", needs)
      _ = set_views(writer, "guide-{n}", 1_000)
    }

    chain = ann.keep_asking()
    expect chain.words().count() == 12 and chain.ends_with("audit")
    for _ in 0..12 { _ = ann.report("passed") }
    ann.describe("fresh")
    expect ann.keep_asking() == ""
  })
}

test "asking again gives the same chain" {
  with_server(() => {
    writer = publish_backup_manual()
    ann = Tester("ann")
    first = ann.client.post("{ann.path}/work", "")
    _ = publish(writer, "about")
    expect ann.client.post("{ann.path}/work", "").body == first.body
  })
}

fn publish_ten_pages() {
  writer = log_in("boss")
  for digit in 0..10 { _ = publish(writer, "p{digit}") }
}

test "volunteers who ask at once get different pages, until there are none to spare" {
  with_server(() => {
    publish_ten_pages()
    testers = [Tester("ann"), Tester("bo")]
    chains = simulate(only: [], () => tasks.map_index(2, at => testers[at].ask()))
    expect chains.sorted() == ["p0 p1 p2 p3 p4", "p5 p6 p7 p8 p9"]
    expect Tester("cy").ask() == "p0 p1 p2 p3 p4"
  })
}

test "a chain that's left for a day no longer holds its pages" {
  with_server(() => {
    publish_ten_pages()
    (ann, bo) = (Tester("ann"), Tester("bo"))
    expect ann.ask() == "p0 p1 p2 p3 p4"
    wait(23h)
    expect bo.ask() == "p5 p6 p7 p8 p9"
    wait(2h)
    bo.describe("linux")
    expect bo.ask() == "p0 p1 p2 p3 p4"
  })
}

test "results move the machine along, and the writer can read them" {
  with_server(() => {
    (writer, ann) = (publish_backup_manual(), Tester("ann"))
    _ = ann.ask()
    passed = ann.report("passed")
    expect passed.json_at("facts") == `["installed","linux"]`
      and chain_in(passed) == "load backup restore"
    expect ann.report("failed", "No such file.").text_at("verdict") == "failed"
    expect ["install", "load", "backup"].map(slug => status_of(writer, slug))
      == ["passed", "failed", "untested"]

    results = writer.get("/pages/load/results")
    expect results.text_at("items.0.note") == "No such file."
      and results.text_at("items.0.tester") == "ann"
    expect ann.client.get("/pages/load/results").status() == 403
  })
}

test "a result for a page that was edited meanwhile doesn't count for the new words" {
  with_server(() => {
    (writer, ann) = (log_in("boss"), Tester("ann"))
    _ = publish(writer, "install", creates: "installed")
    _ = ann.ask()
    _ = publish(writer, "install", creates: "other")
    (outcome, status, facts) =
      each(("passed", "outdated", `["installed","linux"]`), ("failed", "untested", `["linux"]`))
    expect ann.report(outcome).json_at("facts") == facts
    expect status_of(writer, "install") == status
  })
}

test "of two results that are sent at once for a step, only one counts" {
  with_server(() => {
    (writer, ann) = (publish_backup_manual(), Tester("ann"))
    _ = ann.ask()
    statuses = simulate(only: [], () => tasks.map_index(2, _ => ann.send(1, "passed").status()))
    expect statuses.sorted() == [200, 409]
    expect writer.get("/pages/install/results").int_at("items.size") == 1
    expect status_of(writer, "load") == "untested"
  })
}

test "a result that's repeated with its idempotency key gets the same reply, and counts once" {
  with_server(() => {
    (writer, ann) = (log_in("boss"), Tester("ann"))
    _ = publish(writer, "install", needs: "linux", creates: "app")
    _ = (publish(writer, "backup", needs: "app"), ann.ask())
    with_key = Tester { ..ann, client: ann.client.with_header("idempotency-key", "first-pass") }
    (first, second) = (with_key.send(1, "passed"), with_key.send(1, "passed"))
    expect first.status() == 200 and second.status() == 200 and second.body == first.body
    expect ann.send(1, "passed").status() == 409
    expect writer.get("/pages/install/results").int_at("items.size") == 1
    expect chain_in(ann.machine()) == "backup" and ann.machine().int_at("chain.0.step") == 2
  })
}

test "a note may have 4,000 bytes, and a result with a longer one doesn't count" {
  with_server(() => {
    (writer, ann) = (log_in("boss"), Tester("ann"))
    _ = (publish(writer, "install"), ann.ask())
    expect ann.send(1, "failed", "n".repeat(4_001)).status() == 400
    expect status_of(writer, "install") == "untested"
    expect ann.send(1, "failed", "n".repeat(4_000)).text_at("verdict") == "failed"
  })
}

test "a pass that's sent during an edit is outdated, whichever is saved first" {
  with_server(() => {
    (writer, ann) = (log_in("boss"), Tester("ann"))
    _ = (publish(writer, "install"), ann.ask())
    statuses = simulate(only: [], () => tasks.map_index(2, at => {
      if at == 0 {
        ann.send(1, "passed").status()
      } else {
        publish(writer, "install", text: "New.").status()
      }
    }))

    expect statuses == [200, 200] and status_of(writer, "install") == "outdated"
    expect writer.get("/pages/install/results").int_at("items.0.revision") == 1
  })
}

test "a pass and a failure that are sent at once are both kept, and the failure stands" {
  with_server(() => {
    (writer, testers) = (log_in("boss"), [Tester("ann"), Tester("bo")])
    _ = (publish(writer, "install"), testers[0].ask(), testers[1].ask())
    outcomes = ["passed", "failed"]
    verdicts = simulate(
      only: [],
      () => tasks.map_index(2, at => testers[at].send(1, outcomes[at]).text_at("verdict")),
    )
    expect verdicts == ["passed", "failed"] and status_of(writer, "install") == "failed"
    expect writer.get("/pages/install/results").int_at("items.size") == 2

    // Dismissing the failure leaves the pass.
    _ = writer.delete("/pages/install/failure")
    expect status_of(writer, "install") == "passed"
  })
}

test "a late result doesn't count for a page that was deleted and published again" {
  with_server(() => {
    (writer, ann) = (log_in("boss"), Tester("ann"))
    _ = (
      publish(writer, "install"),
      ann.ask(),
      writer.delete("/pages/install"),
      publish(writer, "install"),
    )
    (outcome, status) = each(("passed", "outdated"), ("failed", "untested"))
    expect ann.report(outcome).text_at("verdict") == outcome
    expect status_of(writer, "install") == status and ann.ask() == "install"
  })
}

test "a result outlasts its page and its tester, and the newest is listed first" {
  with_server(() => {
    (writer, ann, bo) = (log_in("boss"), Tester("ann"), Tester("bo", "mac"))
    expect writer.get("/pages/install/results").status() == 404
    _ = (publish(writer, "install", creates: "app"), ann.ask(), bo.ask(), ann.report("passed"))
    _ = (writer.delete("/pages/install"), bo.report("failed"), writer.delete("/members/ann"))

    results = writer.get("/pages/install/results")
    expect results.int_at("items.size") == 2 and not results.contains("ann")
    expect results.text_at("items.0.tester") == "bo"
      and results.text_at("items.0.verdict") == "failed"
    expect results.json_at("items.1.described") == `["linux"]`
      and results.text_at("items.1.verdict") == "passed"
  })
}

test "whatever fails, an acknowledged result is kept and a retry doesn't count twice" {
  with_server(() => {
    (writer, ann) = (publish_backup_manual(), Tester("ann"))
    _ = ann.ask()
    reply = simulate(() => ann.send(1, "passed"))
    was_saved = status_of(writer, "install") == "passed"
    if reply.end is :status(200) { expect was_saved }

    expect ann.send(1, "passed").status() == if was_saved { 409 } else { 200 }
    expect writer.get("/pages/install/results").int_at("items.size") == 1
    expect chain_in(ann.machine()) == "load backup restore"
  })
}

test "a chain is rerouted around a failure, and so is everyone else's" {
  with_server(() => {
    (writer, ann, bo) = (publish_backup_manual(), Tester("ann"), Tester("bo"))
    _ = (ann.ask(), bo.ask(), ann.report("passed"))
    _ = publish(writer, "type-in", needs: "installed", creates: "data")
    expect chain_in(ann.report("failed")) == "type-in backup restore"
    expect bo.machine().json_at("chain.1.is_stale") == "true"
    expect chain_in(bo.report("passed")) == "type-in backup restore"
    expect Tester("cy").ask() == "install type-in backup restore"
  })
}

test "a detour isn't blamed for the mess that a failure left, and is tried again once that's cleared" {
  with_server(() => {
    (writer, ann) = (publish_backup_manual(), Tester("ann"))
    _ = publish(writer, "unpack", needs: "linux", creates: "installed")
    _ = ann.ask()
    expect chain_in(ann.report("failed")) == "unpack load backup restore"
    expect ann.report("failed").text_at("verdict") == "inconclusive"
    expect status_of(writer, "install") == "failed"
      and status_of(writer, "unpack") == "inconclusive"
    expect writer.get("/pages/unpack/results").text_at("items.0.earlier_failure") == "install"
    expect ann.ask() == ""

    ann.describe("linux")
    expect ann.ask() == "unpack load backup restore"
  })
}

// Ann has passed `firewall`, `install` and `load-data`, and `backup` is next. Bo is about to try
// the page that's named, and has passed nothing.
fn set_up_backup(bo_tries: Str = "install") -> (TestClient, Tester, Tester) {
  (writer, ann, bo) = (log_in("boss"), Tester("ann"), Tester("bo"))
  _ = publish(writer, "firewall")
  _ = publish(writer, "install", creates: "app")
  _ = publish(writer, "load-data", needs: "app", creates: "data")
  _ = publish(writer, "backup", needs: "data")
  _ = set_views(writer, "firewall", 900)
  expect ann.ask() == "firewall install load-data backup"
  _ = set_views(writer, bo_tries, 9_000)
  expect bo.ask().starts_with(bo_tries)
  for _ in 0..2 { expect ann.report("passed").json_at("doubted_setup") == "[]" }
  expect chain_in(ann.report("passed")) == "backup"
  (writer, ann, bo)
}

fn judgment_in(reply: scenarios.Reply, at: Str = "") -> Text {
  "{reply.text_at("{at}verdict")} {reply.json_at("{at}doubted_setup")}"
}

test "a page isn't blamed if a page that set it up has since failed, or been edited or deleted" {
  with_server(() => {
    (writer, ann, bo) = set_up_backup()
    mishap = each("failed", "edited", "deleted")
    _ = match mishap {
      "failed" => bo.report("failed")
      "edited" => publish(writer, "install", creates: "app", text: "Better.")
      else => writer.delete("/pages/install")
    }

    if each(false, true) {
      kill()
      start([])
    }

    reply = ann.report("failed")
    expect judgment_in(reply) == `inconclusive ["install"]`
    expect reply.text_at("first_failure") == "backup"
      and status_of(writer, "backup") == "inconclusive"
    expect writer.get("/report").json_at("failed")
      == if mishap == "failed" { `[{"page":"install","blocks":[],"platforms":[]}]` } else { "[]" }

    // The verdict stays, even once the doubt is gone.
    _ = writer.delete("/pages/install/failure")
    expect judgment_in(writer.get("/pages/backup/results"), "items.0.")
      == `inconclusive ["install"]`
  })
}

test "a page is blamed if an earlier page's failure was dismissed, or isn't in its setup" {
  with_server(() => {
    reason = each("dismissed", "described", "unrelated")
    (writer, ann, bo) = set_up_backup(if reason == "unrelated" { "firewall" } else { "install" })
    expect judgment_in(bo.report("failed")) == "failed []"
    if reason == "dismissed" { _ = writer.delete("/pages/install/failure") }
    if reason == "described" {
      ann.describe("data")
      expect ann.ask() == "backup"
    }

    expect judgment_in(ann.report("failed")) == "failed []"
    expect status_of(writer, "backup") == "failed"
  })
}

// Ann has `db` from the start, and no page says yet that it destroys that.
fn set_up_cleanup() -> (TestClient, Tester) {
  (writer, ann) = (log_in("boss"), Tester("ann", "linux db"))
  _ = (publish(writer, "cleanup", needs: "linux"), publish(writer, "dump", needs: "db"))
  _ = set_views(writer, "cleanup", 999)
  (writer, ann)
}

test "a page isn't blamed if an earlier one is now known to destroy one of its needs" {
  with_server(() => {
    (writer, ann) = set_up_cleanup()
    expect ann.ask() == "cleanup dump"
    is_edited_first = each(true, false)
    if not is_edited_first { _ = ann.report("passed") }
    _ = publish(writer, "cleanup", needs: "linux", destroys: "db")
    if is_edited_first { _ = ann.report("passed") }
    if each(false, true) { _ = writer.delete("/pages/cleanup") }

    reply = ann.send(2, "failed")
    expect judgment_in(reply) == `inconclusive ["cleanup"]`
    expect reply.json_at("facts") == `["db","linux"]`
    expect status_of(writer, "dump") == "inconclusive"
  })
}

test "adding back a destroyed need doesn't clear the doubt, and a new description does" {
  with_server(() => {
    (writer, ann) = set_up_cleanup()
    _ = (ann.ask(), ann.report("passed"))
    _ = publish(writer, "cleanup", needs: "linux", destroys: "db")
    expect ann.correct(`{"add":["db"]}`).status() == 200
    expect judgment_in(ann.send(2, "failed")) == `inconclusive ["cleanup"]`

    ann.describe("db")
    expect ann.ask() == "dump" and ann.machine().int_at("chain.0.step") == 3
    expect judgment_in(ann.send(3, "failed")) == "failed []"
  })
}

test "a page is blamed if an edit of an earlier one leaves its needs met" {
  with_server(() => {
    (writer, ann) = set_up_cleanup()
    _ = (ann.ask(), ann.report("passed"))
    (creates, destroys) = each(("", ""), ("db", "db"), ("", "linux"))
    _ = publish(writer, "cleanup", "linux", creates, destroys, text: "Better.")
    expect judgment_in(ann.report("failed")) == "failed []"
  })
}

test "a page is blamed if its need was destroyed by one page and created again by a later one" {
  with_server(() => {
    (writer, ann) = set_up_cleanup()
    _ = publish(writer, "seed", needs: "linux", creates: "db")
    _ = set_views(writer, "seed", 99)
    expect ann.ask() == "cleanup seed dump"
    _ = (ann.report("passed"), ann.report("passed"))
    _ = publish(writer, "cleanup", needs: "linux", destroys: "db")
    expect judgment_in(ann.report("failed")) == "failed []"
  })
}

test "a goal that one detour uses to set up isn't lost by the next" {
  with_server(() => {
    (writer, ann) = (log_in("boss"), Tester("ann"))
    _ = publish(writer, "download", creates: "app")
    _ = publish(writer, "get-tools", creates: "tools")
    _ = publish(writer, "compile", needs: "tools", creates: "app")
    _ = publish(writer, "launch", needs: "app")
    _ = set_views(writer, "launch", 900)
    expect ann.ask() == "download launch get-tools compile"
    expect chain_in(ann.report("skipped")) == "get-tools compile launch"

    _ = writer.delete("/pages/launch")
    expect chain_in(ann.report("passed")) == "compile"
  })
}

test "a detour changes the order of its goals, rather than drop one" {
  with_server(() => {
    (writer, ann, bo) = (log_in("boss"), Tester("ann", "linux app"), Tester("bo"))
    _ = publish(writer, "install", needs: "linux", creates: "app")
    _ = publish(writer, "load-data", needs: "app", creates: "data")
    _ = publish(writer, "uninstall", needs: "app", destroys: "app data")
    _ = publish(writer, "tls", needs: "app")
    for (slug, views) in [("load-data", 90_000), ("uninstall", 3_000), ("tls", 500)] {
      _ = set_views(writer, slug, views)
    }

    expect ann.ask() == "load-data uninstall install tls"
    _ = (bo.ask(), bo.report("failed"))
    detour = ann.report("passed")
    expect chain_in(detour) == "tls uninstall"
    expect detour.json_at("chain.0.is_goal") == "true"
      and detour.json_at("chain.1.is_goal") == "true"
  })
}

test "a skipped page is left for someone else" {
  with_server(() => {
    (writer, ann) = (publish_backup_manual(), Tester("ann"))
    _ = ann.ask()
    expect chain_in(ann.report("skipped")) == "" and ann.ask() == ""
    expect status_of(writer, "install") == "untested"
    expect Tester("bo").ask() == "install load backup restore"
  })
}

test "a chain picks up an edit or a deletion of a page that's still to come" {
  with_server(() => {
    (writer, ann) = (publish_backup_manual(), Tester("ann"))
    _ = ann.ask()
    _ = publish(writer, "load", needs: "installed", creates: "data", text: "Better.")
    expect ann.report("passed").int_at("chain.0.revision") == 2
    expect ann.send(2, "passed").status() == 409

    _ = (writer.delete("/pages/load"), writer.delete("/pages/backup"))
    expect chain_in(ann.report("passed")) == ""
  })
}

test "a page is queued again after an edit or a dismissed failure, and not after a pass" {
  with_server(() => {
    (writer, ann) = (publish_backup_manual(), Tester("ann"))
    _ = ann.ask()
    for _ in 0..4 { _ = ann.report("passed") }
    expect ann.ask() == ""

    _ = publish(writer, "backup", needs: "installed data", creates: "backup", text: "Better.")
    expect status_of(writer, "backup") == "outdated" and ann.ask() == "backup"

    // Her data was restored from a backup that the old revision made, so she has to start afresh.
    expect judgment_in(ann.report("failed")) == `inconclusive ["backup"]`
    ann.describe("installed data")
    _ = (ann.ask(), ann.report("failed"))
    bo = Tester("bo")
    expect bo.ask() == ""
    expect writer.delete("/pages/backup/failure").status() == 204
    expect bo.ask() == "install load backup"
  })
}

test "a detour may take 24 pages, and no more" {
  with_server(() => {
    (writer, ann) = (log_in("boss"), Tester("ann", "part-0"))
    parts = each(23, 24)
    _ = publish(writer, "download", creates: "part-{parts}")
    _ = publish(writer, "launch", needs: "part-{parts}")
    _ = set_views(writer, "launch", 900)
    expect ann.ask() == "download launch"

    for n in 1..=parts { _ = publish(writer, "make-{n}", "part-{n - 1}", "part-{n}") }
    expect ann.report("skipped").int_at("chain.size") == if parts == 23 { 24 } else { 0 }
  })
}
