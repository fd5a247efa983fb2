// Scenes in which a volunteer corrects a machine without describing it again.
import server/scenarios { Reply, TestClient, anonymous, wait }
import /src/scenes { Tester, chain_in, log_in, publish, sign_up, status_of, with_server }

with scenarios

// Returns the manual's writer, and Ann, whose machine is named "laptop".
fn set_up() -> (TestClient, Tester) {
  (writer, ann) = (log_in("boss"), Tester("ann"))
  _ = publish(writer, "install", needs: "linux", creates: "app")
  _ = publish(writer, "backup", needs: "app")
  _ = publish(writer, "compose", needs: "app docker")
  ann.describe("linux vpn", "debian")
  (writer, ann)
}

// The chain in a reply, with each step's number.
fn steps_in(reply: Reply) -> Text {
  List
    .filled_by(reply.int_at("chain.size"), at => {
      "{reply.int_at("chain.{at}.step")}:{reply.text_at("chain.{at}.page")}"
    })
    .join(" ")
}

test "a machine is renamed partway through its chain" {
  with_server(() => {
    (_, ann) = set_up()
    _ = ann.ask()
    expect steps_in(ann.machine()) == "1:install 2:backup"

    reply = ann.correct(`{"name":"desk"}`)
    expect reply.status() == 200 and reply.body == ann.machine().body
    expect reply.text_at("name") == "desk" and reply.text_at("platform") == "debian"
    expect reply.json_at("facts") == `["linux","vpn"]` and steps_in(reply) == "1:install 2:backup"
    expect ann.send(1, "passed").text_at("verdict") == "passed"
  })
}

test "a correction that says nothing new leaves the machine as it was" {
  with_server(() => {
    (_, ann) = set_up()
    _ = ann.ask()
    before = ann.machine().body
    for body in [`{}`] {
      reply = ann.correct(body)
      expect reply.status() == 200 and reply.body == before and ann.machine().body == before
    }
  })
}

test "a page that was skipped still isn't offered after a correction" {
  with_server(() => {
    (_, ann) = set_up()
    _ = (ann.ask(), ann.report("skipped"))
    expect ann.correct(`{"name":"desk"}`).status() == 200 and ann.ask() == ""
    ann.describe("linux vpn", "debian")
    expect ann.ask() == "install backup"
  })
}

test "a machine's first failure outlasts a correction" {
  with_server(() => {
    (writer, ann) = set_up()
    _ = (ann.ask(), ann.report("failed"), publish(writer, "faq"))
    expect ann.correct(`{"name":"desk"}`).text_at("first_failure") == "install"
    expect ann.ask() == "faq" and ann.report("failed").text_at("verdict") == "inconclusive"
    expect status_of(writer, "install") == "failed"
  })
}

test "a correction doesn't hold a chain's pages for another day" {
  with_server(() => {
    (writer, ann) = set_up()
    _ = (ann.ask(), publish(writer, "faq"))
    wait(25h)
    expect ann.correct(`{"name":"desk"}`).status() == 200
    expect Tester("bo").ask().contains("backup")
  })
}

test "a correction that's malformed, or isn't the owner's, changes nothing" {
  with_server(() => {
    (admin, ann) = set_up()
    _ = ann.ask()
    before = ann.machine().body
    malformed: List<Text> = [
      `{"name":""}`,
      `{"name":null}`,
      `{"name":"?"}`.replace("?", "n".repeat(201)),
      `{"platform":"mac"}`,
      `{"name":"desk","facts":[]}`,
    ]

    for body in malformed { expect ann.correct(body).status() == 400 }

    (path, rename) = ("{ann.path}/corrections", `{"name":"desk"}`)
    for other in [sign_up("bo"), admin] { expect other.post(path, rename).status() == 404 }
    expect anonymous().post(path, rename).status() == 401
    expect ann.client.post("/machines/unknown/corrections", rename).status() == 404
    expect ann.machine().body == before
  })
}
