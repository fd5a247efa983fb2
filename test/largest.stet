// Runs the built server on the largest manual that it allows: 5,000 pages, each with 32 of the
// longest facts in every list. They form ladders as tall as the longest chain, on one shared root.
import exec
import json { Json }
import settings
import tasks
import unix
import web

data Login is Json { name: Text, password: Text }
data Session is Json { token: Text }
data Step is Json { step: Int, page: Text }
data Machine is Json { id: Text, chain: List<Step> }
data Work is Json { is_searching: Bool, chain: List<Step> }
data Failure is Json { page: Text, blocks: List<Text> }
data Saved is Json { id: Text }
data Results is Json { items: List<Saved> }
data Line is Json { page: Text }
data Report is Json { failed: List<Failure>, waiting: List<Line> }

const page_count = 5_000
const password = "a long password"

// Starts the server, and waits until it says that it's ready.
fn start() -> exec.Child {
  program = settings.program("PROGRAM") else panic("PROGRAM isn't set")
  options = exec.Start {
    output: :pipe,
    env: [
      exec.Variable { name: "ADMIN_NAME", value: "boss" },
      exec.Variable { name: "ADMIN_PASSWORD", value: password },
    ],
    overrides: exec.any_environment(),
  }

  :started(server) = exec.start(program, options) else panic("the server didn't start")
  if Exec.stream(server, :output)?.next() is none { panic("the server didn't start") }
  server
}

fn sign_in(path: Url, name: Str) -> web.Client {
  url = settings.url("URL") else panic("URL isn't set")
  var api = web.Client { site: web.site(url) }
  token = api.post_json<Session>(path, json.encode(Login { name, password })).token
  api.auth = web.bearer_from_secret(copy token, url)
  api
}

fn long_facts(prefix: Str, count: Size = 32) -> List<Text> {
  List.filled_by(count, i => "{prefix}-{i}-".pad_end(64, 'x'))
}

fn publish(writer: web.Client, number: Int) {
  below = if number % 23 == 1 { 0 } else { number - 1 }
  draft = json.object()
    .put("title", "t".repeat(200))
    .put("text", if number == 0 { "\u{1}".repeat(100_000) } else { "Follow these steps." })
    .put("needs", long_facts(if number == 0 { "base" } else { "made-{below}" }))
    .put("creates", long_facts("made-{number}"))
    .put("destroys", long_facts("gone-{number}"))
  put(writer, "/pages/p{number}", draft.finish())
}

fn put(client: web.Client, path: Url, body: Str) {
  _ = client.request(path, web.Request { method: "PUT", body: :json(body) })
}

// Rewrites some pages, so that all that a bare machine can test is behind 100 that are too hard to
// search.
fn crowd_the_queue(writer: web.Client) {
  parts = long_facts("part", 131)
  for at, part in parts {
    draft = json.object().put("title", "t").put("text", "t").put("creates", [part])
    put(writer, "/pages/p{1_000 + at}", draft.finish())
  }

  for at in 0..100 {
    draft = json.object().put("title", "t").put("text", "t").put("needs", parts[at..at + 32])
    put(writer, "/pages/p{2_000 + at}", draft.finish())
    put(writer, "/pages/p{2_000 + at}/views", `{"views":9}`)
  }
}

// Lists eight platforms for every page. The root then fails on one, which blocks nothing elsewhere.
fn fail_on_one_platform(writer: web.Client, tester: web.Client) {
  platforms = long_facts("platform", 8)
  list = json.object().put("platforms", platforms).finish()
  _ = tasks.map_index(
    8,
    first => for number in first..page_count by 8 {
      put(writer, "/pages/p{number}/platforms", list)
    },
  )

  ids = platforms.map(platform => {
    form = json.object()
      .put("name", "laptop")
      .put("facts", long_facts("base", 200))
      .put("platform", platform)
    tester.post_json<Machine>("/machines", form.finish()).id
  })

  _ = tester.post_json<Work>("/machines/{ids[0]}/work", `{}`)
  _ = tester.post_json<Machine>("/machines/{ids[0]}/results", `{"step":1,"outcome":"failed"}`)
  if tester.post_json<Work>("/machines/{ids[1]}/work", `{}`).chain.size != 24 {
    panic("another platform should get the whole chain")
  }

  if writer.get_json<Report>("/report").waiting.size != page_count - 1 {
    panic("the rest should be waiting")
  }

  [root] =
    writer.get_json<Report>("/report?platform={platforms[0]}").failed else panic("it failed there")
  if root.blocks.size != page_count - 1 { panic("the rest should be blocked there") }

  _ = tasks.map_index(
    8,
    first => for number in first..page_count by 8 {
      put(writer, "/pages/p{number}/platforms", `{"platforms":[]}`)
    },
  )

  _ = writer.request("/pages/p0/failure?platform={platforms[0]}", web.Request { method: "DELETE" })
}

// Sends the largest correction. It trades the facts that the root needs for those that it creates,
// so the machine's chain is rerouted to start one page further on.
fn trade_all_facts(tester: web.Client) {
  base = long_facts("base", 200)
  form = json.object().put("name", "laptop").put("facts", base)
  id = tester.post_json<Machine>("/machines", form.finish()).id
  _ = tester.post_json<Work>("/machines/{id}/work", `{}`)

  correction = json.object()
    .put("name", "n".repeat(200))
    .put("add", long_facts("made-0", 200))
    .put("remove", base)
  chain = tester.post_json<Machine>("/machines/{id}/corrections", correction.finish()).chain
  if chain.map(step => step.page) != List.filled_by(23, i => "p{i + 1}") {
    panic("the detour is wrong")
  }

  _ = tester.request("/machines/{id}", web.Request { method: "DELETE" })
}

fn main() {
  var server = start()
  (writer, ann) = (sign_in("/login", "boss"), sign_in("/join", "ann"))
  _ = tasks.map_index(8, first => for number in first..page_count by 8 { publish(writer, number) })
  put(writer, "/pages/p23/views", `{"views":9}`)
  trade_all_facts(ann)

  form = json.object().put("name", "laptop").put("facts", long_facts("base", 200))
  id = ann.post_json<Machine>("/machines", form.finish()).id
  chain = ann.post_json<Machine>("/machines/{id}/work", `{}`).chain
  if chain.map(step => step.page) != List.filled_by(24, i => "p{i}") { panic("the chain is wrong") }

  failure = json.object().put("step", 1).put("outcome", "failed").put("note", "n".repeat(4_000))
  rerouted = ann.post_json<Machine>("/machines/{id}/results", failure.finish()).chain
  if not rerouted.is_empty() { panic("there's no way around the root") }

  // It's all really on the disk.
  _ = exec.stop(server, :kill, 0s)
  server = start()
  [root] = writer.get_json<Report>("/report").failed else panic("one page should have failed")
  if root.page != "p0" or root.blocks.size != page_count - 1 { panic("the rest should be blocked") }

  [saved] = writer.get_json<Results>("/pages/p0/results").items else panic("it has one result")
  withdrawal = json.object().put("page", "p0").put("result", saved.id)
  _ = writer.request("/withdrawals", web.Request {
    method: "POST",
    body: :json(withdrawal.finish()),
  })

  if not writer.get_json<Report>("/report").failed.is_empty() { panic("it was withdrawn") }

  fail_on_one_platform(writer, ann)

  // A search for work takes several requests, and a restart doesn't set it back.
  crowd_the_queue(writer)
  put(ann, "/machines/{id}", `{"name":"laptop","facts":[]}`)
  for is_last in [false, false, true] {
    _ = exec.stop(server, :kill, 0s)
    server = start()
    work = ann.post_json<Work>("/machines/{id}/work", `{}`)
    if work.is_searching == is_last or work.chain.is_empty() == is_last {
      panic("the search should end with a chain on the third request")
    }
  }

  // On Windows, :term is a kill.
  stopped = exec.stop(server, :term, 10s)
  if stopped is not :exited(0) and Process.system() is not :windows {
    panic("the server didn't stop cleanly")
  }
}
