import tasks
import server/scenarios { anonymous, kill, move_clock, start, TestClient }
import ./scenes { fault_at, finished_cloth, hired, logged_in, new_person, open_mill, with_server }

with scenarios

test "only a manager adds people, and never above their own role" {
  with_server(() => {
    manager = hired(logged_in("admin"), "mia", "manager")
    inspector = hired(manager, "ivo", "inspector")
    expect anonymous().post("/people", new_person("eve", "inspector")).status() == 401
    expect inspector.post("/people", new_person("eve", "inspector")).status() == 403
    expect manager.post("/people", new_person("eve", "admin")).status() == 403
    expect manager.post("/people", new_person("ivo", "inspector")).status() == 409

    people = manager.get("/people")
    expect people.int_at("items.size") == 3
    expect people.text_at("items.2.name") == "ivo" and people.text_at("items.2.role") == "inspector"
  })
}

test "someone who is removed loses access, and nobody removes themselves or a higher role" {
  with_server(() => {
    admin = logged_in("admin")
    manager = hired(admin, "mia", "manager")
    people = admin.get("/people")
    expect manager.delete("/people/{people.text_at("items.0.id")}").status() == 403
    expect admin.delete("/people/{people.text_at("items.0.id")}").status() == 403
    expect admin.delete("/people/{people.text_at("items.1.id")}").status() == 204
    expect manager.get("/people").status() == 401
  })
}

// The path by which the person with this name is removed.
fn path_of(name: Str, staff: TestClient) -> Text {
  listed = json.decode<List<PersonView>>(staff.get("/people").json_at("items"))
  "/people/{listed.first_where(it => it.name == name)?.id else panic("nobody has that name")}"
}

fn login_status(name: Str) -> Int {
  anonymous().post("/login", "name={name}&password={name}+password", :form).status()
}

test "a removed manager's faults and loom key remain, and don't pass to someone with their name" {
  with_server(() => {
    mill = open_mill()  // Mia, its manager, issues the loom's key.
    finished_cloth(mill, "C1", "R1", finished_mm: 100_000)
    spot = mill.manager.post("/rolls/R1/faults", fault_at("oil", 5, 1)).text_at("id")
    admin = logged_in("admin")
    expect admin.delete(path_of("mia", admin)).status() == 204

    expect mill.manager.get("/looms").status() == 401
    expect mill.loom.post("/cloths", `{"id":"C2"}`).status() == 201
    expect admin.get("/reports/rolls/R1").int_at("points") == 1
    expect hired(admin, "mia", "inspector").delete("/rolls/R1/faults/{spot}").status() == 403
  })
}

test "an admin removes another, who then can't get in, even after a restart" {
  with_server(() => {
    admin = logged_in("admin")
    ada = hired(admin, "ada", "admin")
    manager = hired(admin, "mia", "manager")
    for (name, own) in [("admin", admin), ("ada", ada)] {
      expect manager.delete(path_of(name, admin)).status() == 403
      expect own.delete(path_of(name, admin)).status() == 403
    }

    // The first admin isn't added back, though the server is started with their name again.
    (stays, leaves, name) = if each(false, true) {
      (ada, admin, "admin")
    } else {
      (admin, ada, "ada")
    }

    expect stays.delete(path_of(name, stays)).status() == 204
    expect leaves.get("/people").status() == 401 and login_status(name) == 401

    kill()
    start([])
    expect leaves.get("/people").status() == 401 and login_status(name) == 401
    expect stays.get("/people").int_at("items.size") == 2
  })
}

test "eleven minutes after logging in, an admin has to log in again to remove another" {
  with_server(() => {
    admin = logged_in("admin")
    _ = hired(admin, "ada", "admin")
    _ = hired(admin, "mia", "manager")
    move_clock(11m)
    refusal = admin.delete(path_of("ada", admin))
    expect refusal.status() == 403 and refusal.text_at("error") == "log_in_again"
    expect admin.delete(path_of("mia", admin)).status() == 204

    // The new session is recent, but the old one still isn't.
    again = logged_in("admin")
    expect admin.delete(path_of("ada", admin)).status() == 403
    expect again.delete(path_of("ada", admin)).status() == 204
  })
}

test "an admin's old session can add another, and a new password lets them remove one" {
  with_server(() => {
    admin = logged_in("admin")
    _ = hired(admin, "ada", "admin")
    ada = path_of("ada", admin)
    move_clock(11m)
    refusal = admin.delete(ada)
    expect refusal.status() == 403 and refusal.text_at("error") == "log_in_again"
    expect admin.post("/people", new_person("abe", "admin")).status() == 201

    passwords = `{"old_password":"admin password","new_password":"warp and weft"}`
    expect anonymous().with_login(admin.put("/password", passwords)).delete(ada).status() == 204
  })
}

test "anyone can be removed, by just those who may, however long ago they logged in" {
  with_server(() => {
    first = logged_in("admin")
    (own_role, other_role) = (each(Role.all), each(Role.all))
    other = hired(first, "otto", other_role.name)
    remover = hired(first, "rita", own_role.name)

    // Using a session doesn't make its login any more recent, and nor does a restart.
    is_late = each(false, true)
    move_clock(590s)
    expect remover.get("/looms").status() == 200
    if is_late { move_clock(20s) }
    kill()
    start([])

    may_remove = match own_role {
      :inspector => false
      :manager => other_role is :inspector
      :admin => other_role is not :admin or not is_late
    }

    expect remover.delete(path_of("rita", first)).status() == 403
    expect remover.delete(path_of("otto", first)).status() == if may_remove { 204 } else { 403 }
    expect other.get("/looms").status() == if may_remove { 401 } else { 200 }
    expect remover.get("/looms").status() == 200
  })
}

test "if the only two admins remove each other at once, one of them remains" {
  with_server(() => {
    admin = logged_in("admin")
    admins = [admin, hired(admin, "ada", "admin")]
    others = [path_of("ada", admin), path_of("admin", admin)]
    statuses =
      simulate(only: [], () => tasks.map_index(2, i => admins[i].delete(others[i]).status()))

    // The loser gets 403 if their request had begun, and 401 if it hadn't.
    expect statuses.sorted() == [204, 401] or statuses.sorted() == [204, 403]
    people = admins[if statuses[0] == 204 { 0 } else { 1 }].get("/people")
    expect people.int_at("items.size") == 1 and people.text_at("items.0.role") == "admin"
  })
}

test "a new password ends the old session" {
  with_server(() => {
    admin = logged_in("admin")
    guess = `{"old_password":"a wrong guess","new_password":"warp and weft"}`
    expect admin.put("/password", guess).status() == 403

    changed = admin.put("/password", guess.replace("a wrong guess", "admin password"))
    expect admin.get("/people").status() == 401
    expect anonymous().with_login(changed).get("/people").status() == 200
  })
}
