import server/scenarios { anonymous }
import ./scenes { hired, logged_in, new_person, with_server }

with scenarios

test "only a manager adds people, and never above their own role" {
  with_server(() => {
    manager = hired(logged_in("admin"), "mia", "manager")
    inspector = hired(manager, "ivo", "inspector")
    expect anonymous().post("/people", new_person("eve", "inspector")).status() == 401
    expect inspector.post("/people", new_person("eve", "inspector")).status() == 403
    expect manager.post("/people", new_person("eve", "admin")).status() == 403
    expect manager.post("/people", new_person("ivo", "inspector")).status() == 409

    people = manager.get("/people")
    expect people.int_at("items.size") == 3
    expect people.text_at("items.2.name") == "ivo" and people.text_at("items.2.role") == "inspector"
  })
}

test "someone who is removed loses access, and only a higher role removes them" {
  with_server(() => {
    admin = logged_in("admin")
    manager = hired(admin, "mia", "manager")
    people = admin.get("/people")
    expect manager.delete("/people/{people.text_at("items.0.id")}").status() == 403
    expect admin.delete("/people/{people.text_at("items.0.id")}").status() == 403
    expect admin.delete("/people/{people.text_at("items.1.id")}").status() == 204
    expect manager.get("/people").status() == 401
  })
}

test "a new password ends the old session" {
  with_server(() => {
    admin = logged_in("admin")
    guess = `{"old_password":"a wrong guess","new_password":"warp and weft"}`
    expect admin.put("/password", guess).status() == 403

    changed = admin.put("/password", guess.replace("a wrong guess", "admin password"))
    expect admin.get("/people").status() == 401
    expect anonymous().with_login(changed).get("/people").status() == 200
  })
}
