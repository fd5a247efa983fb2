import server/scenarios
import /src/scenes { publish, sign_up, with_server }

with scenarios

test "an admin appoints and dismisses a writer, who can't appoint anyone" {
  with_server(() => {
    (admin, ann, _) = (scenes.log_in("boss"), sign_up("ann"), sign_up("bo"))
    expect ann.put("/members/ann/role", `{"role":"writer"}`).status() == 403
    expect admin.put("/members/ann/role", `{"role":"writer"}`).status() == 204
    expect publish(ann, "install").status() == 201
    expect ann.put("/members/bo/role", `{"role":"writer"}`).status() == 403
    expect ann.delete("/members/bo").status() == 403

    expect admin.put("/members/ann/role", `{"role":"volunteer"}`).status() == 204
    expect publish(ann, "backup").status() == 403
  })
}

test "an admin removes a member" {
  with_server(() => {
    (admin, ann) = (scenes.log_in("boss"), sign_up("ann"))
    expect admin.delete("/members/ann").status() == 204
    expect ann.get("/pages").status() == 401
    expect admin.delete("/members/ann").status() == 404
  })
}
