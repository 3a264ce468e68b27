import server/scenarios { anonymous }
import ./scenes { hired, logged_in, with_server }

with scenarios

test "a manager sets up a loom, and a stranger can't" {
  with_server(() => {
    setup = `{"rollers":[{"name":"take-up","circumference_mm":500}]}`
    expect anonymous().put("/looms/L1", setup).status() == 401
    expect logged_in("admin").put("/looms/L1", setup).int_at("rollers.0.circumference_mm") == 500
  })
}

test "a roller needs a size, and a name of its own" {
  with_server(() => {
    admin = logged_in("admin")
    flat = `{"rollers":[{"name":"a","circumference_mm":0}]}`
    twins = `{"rollers":[{"name":"a","circumference_mm":1},{"name":"a","circumference_mm":2}]}`
    expect admin.put("/looms/L1", flat).status() == 400
    expect admin.put("/looms/L1", twins).status() == 400
  })
}

test "an inspector can page through the looms, but can't change one" {
  with_server(() => {
    admin = logged_in("admin")
    inspector = hired(admin, "ivo", "inspector")
    for id in ["L1", "L2"] { _ = admin.put("/looms/{id}", `{"rollers":[]}`) }
    expect inspector.put("/looms/L1", `{"rollers":[]}`).status() == 403

    first = inspector.get("/looms?limit=1")
    second = inspector.get("/looms?limit=1&cursor={first.text_at("next")}")
    expect first.text_at("items.0.id") == "L1" and second.text_at("items.0.id") == "L2"
    expect second.json_at("next") == "null"
  })
}
