// Scenes in which a volunteer corrects a machine without describing it again.
import json
import tasks
import server/scenarios { Reply, TestClient, anonymous, kill, start, wait }
import /src/scenes { Tester, chain_in, log_in, publish, set_views, sign_up, status_of, with_server }

with scenarios

// Returns the manual's writer, and Ann, whose machine is named "laptop".
fn set_up() -> (TestClient, Tester) {
  (writer, ann) = (log_in("boss"), Tester("ann"))
  _ = publish(writer, "install", needs: "linux", creates: "app")
  _ = publish(writer, "backup", needs: "app")
  _ = publish(writer, "compose", needs: "app docker")
  ann.describe("linux vpn", "debian")
  (writer, ann)
}

// The chain in a reply, with each step's number.
fn steps_in(reply: Reply) -> Text {
  List
    .filled_by(reply.int_at("chain.size"), at => {
      "{reply.int_at("chain.{at}.step")}:{reply.text_at("chain.{at}.page")}"
    })
    .join(" ")
}

fn new_facts(count: Size) -> List<Text> { List.filled_by(count, i => "fact-{i}") }

test "a machine is renamed partway through its chain" {
  with_server(() => {
    (_, ann) = set_up()
    _ = ann.ask()
    expect steps_in(ann.machine()) == "1:install 2:backup"

    reply = ann.correct(`{"name":"desk"}`)
    expect reply.status() == 200 and reply.body == ann.machine().body
    expect reply.text_at("name") == "desk" and reply.text_at("platform") == "debian"
    expect reply.json_at("facts") == `["linux","vpn"]` and steps_in(reply) == "1:install 2:backup"
    expect ann.send(1, "passed").text_at("verdict") == "passed"
  })
}

test "a correction keeps what pages have created, and only later results show it" {
  with_server(() => {
    (writer, ann) = set_up()
    _ = (ann.ask(), ann.report("passed"))
    reply = ann.correct(`{"add":["docker"],"remove":["vpn"]}`)
    expect reply.text_at("name") == "laptop" and steps_in(reply) == "2:backup"
    expect reply.json_at("facts") == `["app","docker","linux"]`

    kill()
    start([])
    expect ann.machine().body == reply.body
    expect ann.send(2, "passed").status() == 200 and ann.ask() == "compose"
    expect writer.get("/pages/install/results").json_at("items.0.described") == `["linux","vpn"]`
    expect writer.get("/pages/backup/results").json_at("items.0.described") == `["docker","linux"]`
  })
}

test "the report goes by the corrected description" {
  with_server(() => {
    (writer, ann) = set_up()
    before = writer.get("/report")
    expect before.json_at("unreachable")
      == `[{"page":"compose","status":"untested","missing":["docker"]}]`

    wait(each(0h, 25h))  // After a day, only its description counts.
    _ = ann.correct(`{"add":["docker","docker"]}`)
    expect writer.get("/report").json_at("waiting").contains("compose")
    _ = ann.correct(`{"remove":["docker"]}`)
    expect writer.get("/report").body == before.body
  })
}

test "a fact that a page created can be removed, and the page stays passed" {
  with_server(() => {
    (writer, ann) = set_up()
    _ = (ann.ask(), ann.report("passed"), ann.report("passed"))
    expect ann.correct(`{"add":["docker"],"remove":["app"]}`).json_at("facts")
      == `["docker","linux","vpn"]`
    expect ["install", "backup"].map(slug => status_of(writer, slug)) == ["passed", "passed"]
    expect ann.ask() == "install compose"
  })
}

test "a correction brings back what a page destroyed only if it names it" {
  with_server(() => {
    (writer, ann) = (log_in("boss"), Tester("ann", "linux v1 vpn"))
    _ = publish(writer, "upgrade", creates: "v2", destroys: "v1 vpn")
    _ = (ann.ask(), ann.report("passed"))
    expect ann.correct(`{"add":["vpn","v2"]}`).json_at("facts") == `["linux","v2","vpn"]`

    _ = (publish(writer, "faq"), ann.ask(), ann.report("passed"))
    expect writer.get("/pages/faq/results").json_at("items.0.described")
      == `["linux","v1","v2","vpn"]`
  })
}

test "nobody is left with a step that their corrected machine isn't ready for" {
  with_server(() => {
    (_, ann) = set_up()
    _ = ann.ask()
    expect steps_in(ann.correct(`{"remove":["app"]}`)) == "1:install 2:backup"
    expect steps_in(ann.correct(`{"remove":["linux"]}`)) == ""
    expect ann.send(1, "passed").status() == 409

    _ = (ann.correct(`{"add":["linux"]}`), ann.ask())
    expect steps_in(ann.machine()) == "3:install 4:backup"
  })
}

test "a chain is rerouted if a correction removes a fact that it needs" {
  with_server(() => {
    (_, ann) = set_up()
    _ = (ann.correct(`{"add":["docker"]}`), ann.ask(), ann.report("passed"))
    expect steps_in(ann.machine()) == "2:backup 3:compose"
    expect steps_in(ann.correct(`{"remove":["app"]}`)) == "4:install 5:backup 6:compose"
    expect steps_in(ann.correct(`{"remove":["docker"]}`)) == "4:install 5:backup"
    for step in [2, 3, 5, 6] { expect ann.send(step, "passed").status() == 409 }
    expect steps_in(ann.send(4, "passed")) == "5:backup"
  })
}

test "a stale step is kept by a correction, and left out of its detour" {
  with_server(() => {
    (writer, ann) = set_up()
    _ = set_views(writer, "install", 900)  // This makes it a goal.
    _ = (ann.correct(`{"add":["docker"]}`), ann.ask(), writer.delete("/pages/backup"))
    kept = ann.correct(`{"name":"desk","remove":["vpn"]}`)
    expect steps_in(kept) == "1:install 2:backup 3:compose"
    expect kept.json_at("chain.1.is_stale") == "true"

    // It's now `install` that loses a need, and there's another way to meet it.
    _ = publish(writer, "get-linux", creates: "linux")
    expect steps_in(ann.correct(`{"remove":["linux"]}`)) == "4:get-linux 5:install 6:compose"
  })
}

test "a correction leaves the step that its owner is partway through" {
  with_server(() => {
    (writer, ann) = (log_in("boss"), Tester("ann", "db docker"))
    _ = publish(writer, "wipe", needs: "db", creates: "clean", destroys: "db")
    _ = publish(writer, "compose", needs: "clean docker")
    _ = publish(writer, "dump", needs: "db")
    _ = (set_views(writer, "compose", 99), ann.ask())
    expect steps_in(ann.machine()) == "1:wipe 2:compose"

    expect steps_in(ann.correct(`{"remove":["docker"]}`)) == "1:wipe"
    expect ann.send(1, "passed").json_at("facts") == `["clean"]`
    expect ann.ask() == "" and status_of(writer, "dump") == "untested"
  })
}

// Ann's machine has `docker`, and her chain is all three pages.
fn set_up_with_docker() -> (TestClient, Tester) {
  (writer, ann) = set_up()
  _ = (ann.describe("linux docker"), ann.ask())
  expect steps_in(ann.machine()) == "1:install 2:backup 3:compose"
  (writer, ann)
}

test "a correction keeps the numbers of the steps before a lost need, and uses up the others" {
  with_server(() => {
    (_, ann) = set_up_with_docker()
    expect steps_in(ann.correct(`{"remove":["docker"]}`)) == "1:install 2:backup"
    for step in 1..=2 { expect ann.send(step, "passed").status() == 200 }

    _ = (ann.correct(`{"add":["docker"]}`), ann.ask())
    expect steps_in(ann.machine()) == "4:compose"
  })
}

test "a correction keeps the steps before a lost need even if they're stale" {
  with_server(() => {
    (writer, ann) = set_up_with_docker()
    _ = publish(writer, "install", needs: "linux", creates: "app", text: "Better.")
    reply = ann.correct(`{"remove":["docker"]}`)
    expect steps_in(reply) == "1:install 2:backup"
    expect reply.int_at("chain.0.revision") == 1 and reply.json_at("chain.0.is_stale") == "true"
  })
}

test "the goals that a correction cuts off get a detour, with numbers that no step has had" {
  with_server(() => {
    (writer, ann) = set_up_with_docker()
    _ = publish(writer, "get-docker", needs: "linux", creates: "docker")
    reply = ann.correct(`{"remove":["docker"]}`)
    expect steps_in(reply) == "1:install 2:backup 4:get-docker 5:compose"

    kill()
    start([])
    expect ann.machine().body == reply.body
    expect [1, 2, 3, 4, 5].map(step => ann.send(step, "passed").status())
      == [200, 200, 409, 200, 200]
  })
}

test "the steps that a correction keeps and its detour come to 24 at most" {
  with_server(() => {
    (writer, ann) = set_up_with_docker()
    parts = each(21, 22)
    for n in 1..=parts {
      needs = if n == 1 { "" } else { "part-{n - 1}" }
      _ = publish(writer, "make-{n}", needs, if n == parts { "docker" } else { "part-{n}" })
    }

    expect ann.correct(`{"remove":["docker"]}`).int_at("chain.size")
      == if parts == 21 { 24 } else { 2 }
  })
}

test "the whole chain goes if a correction removes a need of the next step" {
  with_server(() => {
    (_, ann) = set_up_with_docker()
    expect steps_in(ann.correct(`{"remove":["linux"]}`)) == ""
    expect ann.send(1, "passed").status() == 409
  })
}

test "corrections and a result that are sent at once are all kept" {
  with_server(() => {
    (_, ann) = set_up()
    _ = ann.ask()
    statuses = simulate(only: [], () => tasks.map_index(3, at => match at {
      0 => ann.correct(`{"add":["docker"]}`).status()
      1 => ann.correct(`{"name":"desk","remove":["vpn"]}`).status()
      else => ann.send(1, "passed").status()
    }))

    machine = ann.machine()
    expect statuses == [200, 200, 200] and steps_in(machine) == "2:backup"
    expect machine.text_at("name") == "desk"
    expect machine.json_at("facts") == `["app","docker","linux"]`
  })
}

test "a correction may leave 200 facts in the description, and no more" {
  with_server(() => {
    (_, ann) = set_up()
    _ = (ann.ask(), ann.report("passed"))  // What a page creates doesn't count.
    full = ann.correct(json.object().put("add", new_facts(198)).finish())
    expect full.status() == 200

    expect ann.correct(`{"name":"desk","add":["docker"]}`).status() == 409
    expect ann.correct(`{"add":["docker"],"remove":["app"]}`).status() == 409
    expect ann.machine().body == full.body
    expect ann.correct(`{"add":["docker"],"remove":["vpn"]}`).status() == 200
    expect ann.correct(`{"add":["docker","linux"]}`).status() == 200
  })
}

test "a correction that says nothing new leaves the machine as it was" {
  with_server(() => {
    (_, ann) = set_up()
    _ = ann.ask()
    before = ann.machine().body
    for body in [`{}`, `{"add":["linux"]}`, `{"remove":["docker"]}`] {
      reply = ann.correct(body)
      expect reply.status() == 200 and reply.body == before and ann.machine().body == before
    }
  })
}

test "a page that was skipped still isn't offered after a correction" {
  with_server(() => {
    (_, ann) = set_up()
    _ = (ann.ask(), ann.report("skipped"))
    expect ann.correct(`{"name":"desk"}`).status() == 200 and ann.ask() == ""
    ann.describe("linux vpn", "debian")
    expect ann.ask() == "install backup"
  })
}

test "a machine's first failure outlasts a correction" {
  with_server(() => {
    (writer, ann) = set_up()
    _ = (ann.ask(), ann.report("failed"), publish(writer, "faq"))
    expect ann.correct(`{"name":"desk"}`).text_at("first_failure") == "install"
    expect ann.ask() == "faq" and ann.report("failed").text_at("verdict") == "inconclusive"
    expect status_of(writer, "install") == "failed"
  })
}

test "a page's setup outlasts a correction" {
  with_server(() => {
    (writer, ann) = set_up()
    _ = (ann.ask(), ann.report("passed"))
    expect ann.correct(each(`{"add":["docker"]}`, `{"add":["app"]}`)).status() == 200
    _ = publish(writer, "install", needs: "linux", creates: "app", text: "Better.")
    failure = ann.report("failed")
    expect failure.text_at("verdict") == "inconclusive"
    expect failure.json_at("doubted_setup") == `["install"]`
  })
}

test "a correction doesn't hold a chain's pages for another day" {
  with_server(() => {
    (writer, ann) = set_up()
    _ = (ann.correct(`{"add":["docker"]}`), ann.ask(), publish(writer, "faq"))
    wait(25h)
    expect chain_in(ann.correct(each(`{"name":"desk"}`, `{"remove":["docker"]}`)))
      .contains("backup")
    expect Tester("bo").ask().contains("backup")
  })
}

test "a correction that's malformed, or isn't the owner's, changes nothing" {
  with_server(() => {
    (admin, ann) = set_up()
    _ = ann.ask()
    before = ann.machine().body
    malformed: List<Text> = [
      `{"name":""}`,
      `{"name":null}`,
      `{"name":"?"}`.replace("?", "n".repeat(201)),
      `{"name":"desk","add":["Docker"]}`,
      `{"remove":["Docker"]}`,
      `{"add":null}`,
      `{"add":["vpn"],"remove":["vpn"]}`,
      json.object().put("add", new_facts(201)).finish(),
      json.object().put("remove", new_facts(201)).finish(),
      `{"platform":"mac"}`,
      `{"name":"desk","facts":[]}`,
    ]

    for body in malformed { expect ann.correct(body).status() == 400 }

    (path, rename) = ("{ann.path}/corrections", `{"name":"desk"}`)
    for other in [sign_up("bo"), admin] { expect other.post(path, rename).status() == 404 }
    expect anonymous().post(path, rename).status() == 401
    expect ann.client.post("/machines/unknown/corrections", rename).status() == 404
    expect ann.machine().body == before
  })
}
