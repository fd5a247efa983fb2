import json
import server/scenarios { anonymous, as_user, kill, start }
import /src/scenes { new_machine, publish, sign_up, with_server }

with scenarios

test "an admin appoints and dismisses a writer, who can't appoint anyone" {
  with_server(() => {
    (admin, ann, _) = (scenes.log_in("boss"), sign_up("ann"), sign_up("bo"))
    expect ann.put("/members/ann/role", `{"role":"writer"}`).status() == 403
    expect admin.put("/members/ann/role", `{"role":"writer"}`).status() == 204
    expect publish(ann, "install").status() == 201
    expect ann.put("/members/bo/role", `{"role":"writer"}`).status() == 403
    expect ann.delete("/members/bo").status() == 403

    expect admin.put("/members/ann/role", `{"role":"volunteer"}`).status() == 204
    expect publish(ann, "backup").status() == 403
  })
}

test "an admin removes a member" {
  with_server(() => {
    (admin, ann) = (scenes.log_in("boss"), sign_up("ann"))
    expect admin.delete("/members/ann").status() == 204
    expect ann.get("/pages").status() == 401
    expect admin.delete("/members/ann").status() == 404
  })
}

test "an admin can appoint and remove a member, whatever name they joined with" {
  with_server(() => {
    name = each("ann@example.com", "Ann@Home", "@ann", "Ann O'Neil", "Zoë", "50%?")
    form = json.object().put("name", name).put("password", "a long password")
    ann = as_user("ann").with_login(anonymous().post("/join", form.finish()))
    (admin, path) = (scenes.log_in("boss"), "/members/{name.percent_encode()}")

    expect admin.put("{path}/role", `{"role":"writer"}`).status() == 204
    expect publish(ann, "install").status() == 201
    expect admin.delete(path).status() == 204
    expect ann.get("/pages").status() == 401
  })
}

test "logging out ends one session and leaves the other, even after a restart" {
  with_server(() => {
    (first, second) = (sign_up("ann"), scenes.log_in("ann"))
    path = new_machine(first, "linux")
    expect first.post("/logout", "").status() == 204
    expect first.get(path).status() == 401 and second.get(path).status() == 200

    kill()
    start([])
    expect first.get(path).status() == 401 and second.get(path).status() == 200
  })
}

test "nobody can demote or remove an admin, who can only leave" {
  with_server(() => {
    (admin, wes) = (scenes.log_in("boss"), sign_up("wes"))
    expect admin.put("/members/wes/role", `{"role":"admin"}`).status() == 204
    for caller in [admin, wes] {
      demotion = caller.put("/members/wes/role", `{"role":"writer"}`)
      for refusal in [demotion, caller.delete("/members/wes")] {
        expect refusal.status() == 403 and refusal.contains("outranked")
      }
    }

    expect wes.get("/report").status() == 200
    expect wes.delete("/me").status() == 204
    expect wes.get("/report").status() == 401
  })
}
