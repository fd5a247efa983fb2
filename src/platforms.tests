// Scenes in which machines have platforms, and pages list them.
import server/scenarios
import ./scenes { Tester, log_in, publish, status_of, with_server }

with scenarios

test "a machine shows its platform, and a result shows the one that it had at the time" {
  with_server(() => {
    (writer, ann) = (log_in("boss"), Tester("ann", "", "mac"))
    _ = (publish(writer, "faq"), publish(writer, "on-a-mac", needs: "mac"))
    expect ann.machine().text_at("platform") == "mac"
    expect ann.ask() == "faq"  // A platform meets no need.
    expect ann.report("passed").text_at("platform") == "mac"

    _ = (publish(writer, "faq", text: "New."), ann.describe(""), ann.ask())
    expect not ann.report("passed").body.contains("platform")
    results = writer.get("/pages/faq/results")
    expect not results.json_at("items.0").contains("platform")
    expect results.text_at("items.1.platform") == "mac"
  })
}

test "a machine's platform is spelled like a fact" {
  with_server(() => {
    ann = Tester("ann")
    form = `{"name":"laptop","facts":[],"platform":"?"}`.replace("?", each("Mac", ""))
    expect ann.client.post("/machines", form).status() == 400
    expect ann.client.put(ann.path, form).status() == 400
  })
}

test "a dismissal for a platform covers just the failures that came from it" {
  with_server(() => {
    writer = log_in("boss")
    _ = publish(writer, "faq")
    (ann, bo) = (Tester("ann", "", "linux"), Tester("bo", "", "mac"))
    _ = (ann.ask(), bo.ask(), ann.report("failed"), bo.report("failed"))
    for (name, code) in [("", 400), ("Mac", 400), ("bsd", 204), ("linux", 204)] {
      expect writer.delete("/pages/faq/failure?platform={name}").status() == code
      expect status_of(writer, "faq") == "failed"
    }

    expect writer.delete("/pages/faq/failure?platform=mac").status() == 204
    expect status_of(writer, "faq") == "untested"
  })
}
