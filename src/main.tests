// Tests of the server as a whole. Each module in routes/ has the scenes for its own routes.
import server/access_test { Customer }
import server/request_search
import server/scenarios { anonymous, day, wait }
import server/two_worlds
import ./scenes {
  Tester, log_in, new_machine, publish, publish_backup_manual, sign_up, with_server,
}

with scenarios

// A customer is one volunteer. The next two tests find each route by themselves.
fn set_up_customer(name: Str) -> Customer {
  (owner, spare, admin) = (sign_up(name), log_in(name), log_in("boss"))
  _ = publish(admin, "install", needs: "linux", creates: "installed")
  _ = publish(admin, "use", needs: "installed")

  // The test may have listed any platform since the last customer was set up.
  for slug in ["install", "use"] {
    _ = admin.put("/pages/{slug}/platforms", `{"platforms":["x86"]}`)
  }

  _ = admin.get("/report?platform=x86")
  tester = Tester { client: owner, path: new_machine(owner, "linux", "x86") }
  _ = tester.ask()
  _ = tester.report("passed", "{name} was here")
  Customer {
    people: [owner],
    leavers: [(spare, spare.new_request("POST", "/logout", ""))],
    staff: [admin],
    staff_only: [
      "PUT DELETE /pages/*",
      "GET /pages/:slug/results",
      "GET /report",
      "/members/*",
      "POST /withdrawals",
    ],
  }
}

test "each route keeps volunteers apart" {
  set_time_limit(5m)
  access_test.run(with_server, set_up_customer, [
    :shared("GET /pages"),
    :shared("GET /platforms"),
    :shared("GET /pages/:slug"),
    :shared("GET /pages/:slug/revisions/*"),
  ])
}

test "another volunteer can't tell that Ann has a machine" {
  two_worlds.run(with_server, worlds => {
    _ = publish_backup_manual()
    (ann, bo) = (sign_up("ann"), Tester("bo"))
    _ = worlds.secretly(
      owner: ann,
      outsiders: [bo.client, anonymous()],
      () => ann.post("/machines", `{"name":"zebra","facts":["linux","installed"]}`),
    )
    _ = (bo.ask(), bo.report("failed"))
    for outsider in [bo.client, anonymous()] { _ = outsider.delete("/members/ann") }
  })
}

test "no sequence of requests breaks a rule" (seed: request_search.Seed) {
  request_search.run(with_server, seed, set_up_customer)
}

test "an old session needs the password to delete the account" {
  with_server(() => {
    ann = sign_up("ann")
    wait(day)
    expect ann.delete("/me").status() == 403
    expect ann.call("DELETE", "/me", `{"password":"ann password"}`).status() == 204
  })
}
