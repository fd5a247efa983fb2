import json
import server/scenarios { anonymous, as_user }
import /src/scenes { publish, sign_up, with_server }

with scenarios

test "an admin appoints and dismisses a writer, who can't appoint anyone" {
  with_server(() => {
    (admin, ann, _) = (scenes.log_in("boss"), sign_up("ann"), sign_up("bo"))
    expect ann.put("/members/ann/role", `{"role":"writer"}`).status() == 403
    expect admin.put("/members/ann/role", `{"role":"writer"}`).status() == 204
    expect publish(ann, "install").status() == 201
    expect ann.put("/members/bo/role", `{"role":"writer"}`).status() == 403
    expect ann.delete("/members/bo").status() == 403

    expect admin.put("/members/ann/role", `{"role":"volunteer"}`).status() == 204
    expect publish(ann, "backup").status() == 403
  })
}

test "an admin removes a member" {
  with_server(() => {
    (admin, ann) = (scenes.log_in("boss"), sign_up("ann"))
    expect admin.delete("/members/ann").status() == 204
    expect ann.get("/pages").status() == 401
    expect admin.delete("/members/ann").status() == 404
  })
}

test "an admin can appoint and remove a member, whatever name they joined with" {
  with_server(() => {
    name = each("ann@example.com", "Ann@Home", "@ann", "Ann O'Neil", "Zoë", "50%?")
    form = json.object().put("name", name).put("password", "a long password")
    ann = as_user("ann").with_login(anonymous().post("/join", form.finish()))
    (admin, path) = (scenes.log_in("boss"), "/members/{name.percent_encode()}")

    expect admin.put("{path}/role", `{"role":"writer"}`).status() == 204
    expect publish(ann, "install").status() == 201
    expect admin.delete(path).status() == 204
    expect ann.get("/pages").status() == 401
  })
}
