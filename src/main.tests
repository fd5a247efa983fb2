// Tests of the server as a whole. Each module in routes/ has the scenes for its own routes.
import server/access_test { Customer }
import server/request_search
import server/scenarios { day, wait }
import ./scenes { Tester, log_in, new_machine, publish, sign_up, with_server }

with scenarios

// A customer is one volunteer. The next two tests find each route by themselves.
fn set_up_customer(name: Str) -> Customer {
  (owner, spare, admin) = (sign_up(name), log_in(name), log_in("boss"))
  _ = publish(admin, "install", needs: "linux", creates: "installed")
  _ = publish(admin, "use", needs: "installed")
  tester = Tester { client: owner, path: new_machine(owner, "linux") }
  _ = tester.ask()
  _ = tester.report("passed", "{name} was here")
  Customer {
    people: [owner],
    leavers: [(spare, spare.new_request("POST", "/logout", ""))],
    staff: [admin],
    staff_only: ["PUT DELETE /pages/*", "GET /pages/:slug/results", "GET /report", "/members/*"],
  }
}

test "each route keeps volunteers apart" {
  set_time_limit(5m)
  access_test.run(with_server, set_up_customer, [
    :shared("GET /pages"),
    :shared("GET /pages/:slug"),
    :shared("GET /pages/:slug/revisions/*"),
  ])
}

test "no sequence of requests breaks a rule" (seed: request_search.Seed) {
  request_search.run(with_server, seed, set_up_customer)
}

test "an old session needs the password to delete the account" {
  with_server(() => {
    ann = sign_up("ann")
    wait(day)
    expect ann.delete("/me").status() == 403
    expect ann.call("DELETE", "/me", `{"password":"ann password"}`).status() == 204
  })
}
