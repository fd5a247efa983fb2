import server/scenarios
import /src/scenes { new_machine, sign_up, with_server }

with scenarios

test "a volunteer describes, corrects and removes a machine" {
  with_server(() => {
    ann = sign_up("ann")
    path = new_machine(ann, "root linux root")
    expect ann.get(path).json_at("facts") == `["linux","root"]`
    expect ann.put(path, `{"name":"laptop","facts":["mac"]}`).status() == 200
    expect ann.get("/machines").json_at("items.0.facts") == `["mac"]`
    expect ann.delete(path).status() == 204
    expect ann.get(path).status() == 404
  })
}

test "someone else's machine looks as if it didn't exist" {
  with_server(() => {
    (path, bo) = (new_machine(sign_up("ann"), "linux"), sign_up("bo"))
    expect bo.get(path).status() == 404 and bo.delete(path).status() == 404
    expect bo.get("/machines").int_at("items.size") == 0
  })
}
