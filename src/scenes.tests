// Helpers for tests that run the real server on a simulated network, disk and clock.
import json
import server/scenarios { Reply, TestClient, anonymous, as_user }
import ./main

pub fn with_server(scene: fn()) {
  scenarios.run(main.main, settings: ["ADMIN_NAME=boss", "ADMIN_PASSWORD=boss password"], scene)
}

pub fn sign_up(name: Str) -> TestClient {
  as_user(name).with_login(anonymous().post("/join", "name={name}&password={name}+password", :form))
}

pub fn log_in(name: Str) -> TestClient {
  as_user(name)
    .with_login(anonymous().post("/login", "name={name}&password={name}+password", :form))
}

pub fn names(words: Str) -> List<Text> { words.words().map(word => copy word) }

// Each list of facts is written as words with spaces between them.
pub fn publish(
  writer: TestClient,
  slug: Str,
  needs: Str = "",
  creates: Str = "",
  destroys: Str = "",
  text: Str = "Follow these steps.",
) -> Reply {
  draft = json.object()
    .put("title", "How to {slug}")
    .put("text", text)
    .put("needs", names(needs))
    .put("creates", names(creates))
    .put("destroys", names(destroys))
  writer.put("/pages/{slug}", draft.finish())
}

pub fn set_views(writer: TestClient, slug: Str, views: Int) -> Reply {
  writer.put("/pages/{slug}/views", json.object().put("views", views).finish())
}

fn machine_form(name: Str, has: Str, platform: Str?) -> Text {
  form = json.object().put("name", name).put("facts", names(has))
  if platform is some(named) { form.put("platform", named).finish() } else { form.finish() }
}

// Returns the machine's path.
pub fn new_machine(volunteer: TestClient, has: Str, platform: Str? = none) -> Text {
  form = machine_form("{volunteer.name}'s laptop", has, platform)
  "/machines/{volunteer.post("/machines", form).text_at("id")}"
}

// Publishes a manual in which restoring needs everything else, and returns its writer.
pub fn publish_backup_manual() -> TestClient {
  writer = log_in("boss")
  _ = publish(writer, "install", needs: "linux", creates: "installed")
  _ = publish(writer, "load", needs: "installed", creates: "data")
  _ = publish(writer, "backup", needs: "installed data", creates: "backup")
  _ = publish(writer, "restore", needs: "installed backup", creates: "data", destroys: "data")
  _ = set_views(writer, "restore", 900)
  writer
}

// The manual of a server that's stopped and started, upgraded and added to. Each page has its slug,
// needs, creates and destroys. From a fresh machine, `audit` takes twelve pages, and one of them is
// `upgrade`.
pub const server_manual: List<(Text, Text, Text, Text)> = [
  ("install", "fresh", "installed v2 stopped", "fresh"),
  ("install-old", "fresh", "installed v1 stopped packaged", "fresh"),
  ("upgrade", "installed v1 stopped backup", "v2", "v1"),
  ("start", "installed stopped", "running", "stopped"),
  ("stop", "running", "stopped", "running"),
  ("load", "running", "data", ""),
  ("backup", "running data", "backup", ""),
  ("add-users", "installed running", "users", ""),
  ("add-tls", "installed stopped packaged", "tls", ""),
  ("add-search", "installed running v2", "search", ""),
  ("add-logs", "installed packaged", "logs running", "stopped"),
  ("add-sso", "installed stopped users v2", "sso", ""),
  ("add-metrics", "installed v2", "metrics running", "stopped"),
  ("add-ftp", "installed v1", "ftp running", "stopped"),
  ("audit", "running sso tls ftp search data", "", ""),
]

// Returns its writer.
pub fn publish_server_manual() -> TestClient {
  writer = log_in("boss")
  for (slug, needs, creates, destroys) in server_manual {
    _ = publish(writer, slug, needs, creates, destroys)
  }

  _ = set_views(writer, "audit", 900)
  writer
}

// The pages of the chain in a reply that shows a machine.
pub fn chain_in(reply: Reply) -> Text {
  List.filled_by(reply.int_at("chain.size"), at => reply.text_at("chain.{at}.page")).join(" ")
}

pub data Tester { client: TestClient, path: Text }

pub fn Tester.new(name: Str, has: Str = "linux", platform: Str? = none) -> Tester {
  client = sign_up(name)
  Tester { path: new_machine(client, has, platform), client }
}

pub fn Tester.ask(self) -> Text { chain_in(@client.post("{@path}/work", "")) }

// Asks for as long as the server says that it's still searching.
pub fn Tester.keep_asking(self) -> Text {
  for _ in 0..100 {
    reply = @client.post("{@path}/work", "")
    if reply.json_at("is_searching") == "false" { return chain_in(reply) }
  }

  panic("the search never ended")
}

pub fn Tester.machine(self) -> Reply { @client.get(@path) }

pub fn Tester.describe(self, has: Str, platform: Str? = none) {
  expect @client.put(@path, machine_form("laptop", has, platform)).status() == 200
}

pub fn Tester.correct(self, body: Str) -> Reply { @client.post("{@path}/corrections", body) }

pub fn Tester.send(self, step: Int, outcome: Str, note: Str = "") -> Reply {
  form = json.object().put("step", step).put("outcome", outcome).put("note", note)
  @client.post("{@path}/results", form.finish())
}

// Reports on the next step.
pub fn Tester.report(self, outcome: Str, note: Str = "") -> Reply {
  reply = @send(@machine().int_at("chain.0.step"), outcome, note)
  expect reply.status() == 200
  reply
}

pub fn status_of(member: TestClient, slug: Str) -> Text {
  member.get("/pages/{slug}").text_at("status")
}

// Withdraws by one of the page's results, counting from the newest.
pub fn withdraw_by(admin: TestClient, slug: Str, at: Int = 0) -> Reply {
  id = admin.get("/pages/{slug}/results").text_at("items.{at}.id")
  admin.post("/withdrawals", json.object().put("page", slug).put("result", id).finish())
}
