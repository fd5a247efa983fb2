import server/scenarios { anonymous, kill, start }
import /src/scenes { log_in, publish, sign_up, with_server }

with scenarios

test "each edit makes a new revision, which survives a crash" {
  with_server(() => {
    writer = log_in("boss")
    first = publish(writer, "install", needs: "linux", creates: "installed")
    expect first.status() == 201 and first.int_at("revision") == 1

    kill()
    start([])
    second = publish(writer, "install", needs: "root linux root", creates: "installed")
    expect second.status() == 200 and second.int_at("revision") == 2
    expect second.json_at("needs") == `["linux","root"]`
  })
}

test "only a writer may publish" {
  with_server(() => {
    expect publish(anonymous(), "install").status() == 401
    expect publish(sign_up("ann"), "install").status() == 403
  })
}

test "a misspelled fact or slug is refused" {
  with_server(() => {
    writer = log_in("boss")
    expect publish(writer, "install", needs: "Linux").status() == 400
    expect publish(writer, "Install").status() == 404
  })
}
