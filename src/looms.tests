import server/scenarios { anonymous, wait }
import ./scenes { hired, logged_in, loom_with_key, Mill, open_mill, with_server }

with scenarios

test "a manager sets up a loom, and a stranger can't" {
  with_server(() => {
    setup = `{"rollers":[{"name":"take-up","circumference_mm":500}]}`
    expect anonymous().put("/looms/L1", setup).status() == 401
    expect logged_in("admin").put("/looms/L1", setup).int_at("rollers.0.circumference_mm") == 500
  })
}

test "a roller needs a size, and a name of its own" {
  with_server(() => {
    admin = logged_in("admin")
    flat = `{"rollers":[{"name":"a","circumference_mm":0}]}`
    twins = `{"rollers":[{"name":"a","circumference_mm":1},{"name":"a","circumference_mm":2}]}`
    expect admin.put("/looms/L1", flat).status() == 400
    expect admin.put("/looms/L1", twins).status() == 400
  })
}

test "an inspector can page through the looms, but can't change one" {
  with_server(() => {
    admin = logged_in("admin")
    inspector = hired(admin, "ivo", "inspector")
    for id in ["L1", "L2"] { _ = admin.put("/looms/{id}", `{"rollers":[]}`) }
    expect inspector.put("/looms/L1", `{"rollers":[]}`).status() == 403

    first = inspector.get("/looms?limit=1")
    second = inspector.get("/looms?limit=1&cursor={first.text_at("next")}")
    expect first.text_at("items.0.id") == "L1" and second.text_at("items.0.id") == "L2"
    expect second.json_at("next") == "null"
  })
}

test "a loom's key works until it's replaced or revoked" {
  with_server(() => {
    Mill { manager, loom, .. } = open_mill()
    expect loom.post("/cloths", `{"id":"C1"}`).status() == 201

    renewed = loom_with_key(manager, "L1")
    expect loom.post("/cloths", `{"id":"C2"}`).status() == 401
    expect renewed.post("/cloths", `{"id":"C2"}`).status() == 201

    expect manager.delete("/looms/L1/key").status() == 204
    expect renewed.post("/cloths", `{"id":"C3"}`).status() == 401
  })
}

test "a key takes a loom that exists, and a manager who has just logged in or sends a password" {
  with_server(() => {
    Mill { manager, inspector, .. } = open_mill()
    expect manager.post("/looms/L9/key", "").status() == 404
    expect inspector.post("/looms/L1/key", "").status() == 403

    wait(11m)
    expect manager.post("/looms/L1/key", "").status() == 403
    expect manager.post("/looms/L1/key", `{"password":"mia password"}`).status() == 201
  })
}
