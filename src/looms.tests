import server/scenarios { anonymous }
import ./scenes { log_in, with_server }

with scenarios

test "a manager sets up a loom, and a stranger can't" {
  with_server(() => {
    setup = `{"rollers":[{"name":"take-up","circumference_mm":500}]}`
    expect anonymous().put("/looms/L1", setup).status() == 401
    expect log_in("admin").put("/looms/L1", setup).int_at("rollers.0.circumference_mm") == 500
  })
}

test "a roller needs a size, and a name of its own" {
  with_server(() => {
    admin = log_in("admin")
    flat = `{"rollers":[{"name":"a","circumference_mm":0}]}`
    twins = `{"rollers":[{"name":"a","circumference_mm":1},{"name":"a","circumference_mm":2}]}`
    expect admin.put("/looms/L1", flat).status() == 400
    expect admin.put("/looms/L1", twins).status() == 400
  })
}
