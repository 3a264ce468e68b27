import tasks
import server/scenarios { anonymous, kill, start, TestClient, wait }
import ./scenes { hired, logged_in, loom_with_key, Mill, open_mill, with_server }

with scenarios

test "a manager sets up a loom, and a stranger can't" {
  with_server(() => {
    setup = `{"rollers":[{"name":"take-up","circumference_mm":500}]}`
    expect anonymous().put("/looms/L1", setup).status() == 401
    expect logged_in("admin").put("/looms/L1", setup).int_at("rollers.0.circumference_mm") == 500
  })
}

test "a roller needs a size, and a name of its own" {
  with_server(() => {
    admin = logged_in("admin")
    flat = `{"rollers":[{"name":"a","circumference_mm":0}]}`
    twins = `{"rollers":[{"name":"a","circumference_mm":1},{"name":"a","circumference_mm":2}]}`
    expect admin.put("/looms/L1", flat).status() == 400
    expect admin.put("/looms/L1", twins).status() == 400
  })
}

test "an inspector can page through the looms, but can't change one" {
  with_server(() => {
    admin = logged_in("admin")
    inspector = hired(admin, "ivo", "inspector")
    for id in ["L1", "L2"] { _ = admin.put("/looms/{id}", `{"rollers":[]}`) }
    expect inspector.put("/looms/L1", `{"rollers":[]}`).status() == 403

    first = inspector.get("/looms?limit=1")
    second = inspector.get("/looms?limit=1&cursor={first.text_at("next")}")
    expect first.text_at("items.0.id") == "L1" and second.text_at("items.0.id") == "L2"
    expect second.json_at("next") == "null"
  })
}

test "a loom's key works until it's replaced or revoked" {
  with_server(() => {
    Mill { manager, loom, .. } = open_mill()
    expect loom.post("/cloths", `{"id":"C1"}`).status() == 201

    renewed = loom_with_key(manager, "L1")
    expect loom.post("/cloths", `{"id":"C2"}`).status() == 401
    expect renewed.post("/cloths", `{"id":"C2"}`).status() == 201

    expect manager.delete("/looms/L1/key").status() == 204
    expect renewed.post("/cloths", `{"id":"C3"}`).status() == 401
  })
}

test "a key takes a loom that exists, and a manager who has just logged in or sends a password" {
  with_server(() => {
    Mill { manager, inspector, .. } = open_mill()
    expect manager.post("/looms/L9/key", "").status() == 404
    expect inspector.post("/looms/L1/key", "").status() == 403

    wait(11m)
    expect manager.post("/looms/L1/key", "").status() == 403
    expect manager.post("/looms/L1/key", `{"password":"mia password"}`).status() == 201
  })
}

fn start_first_cloth(loom: TestClient) -> Int {
  loom.with_header("idempotency-key", "1").post("/cloths", `{"id":"C1"}`).status()
}

type KeyStep = issue | issue_as_admin | revoke | restart
type KeySteps = List<KeyStep> where it.size <= 8

// If the retry were taken for a new request, it would get 409, since the label is in use.
test "whatever became of a loom's keys, only the last works, and it can retry what the first sent" (
  steps: KeySteps,
) {
  set_time_limit(5m)
  with_server(() => {
    Mill { manager, loom, .. } = open_mill()
    expect start_first_cloth(loom) == 201

    var ended: List<TestClient> = [loom]
    for step in steps {
      match step {
        :issue => ended.push(loom_with_key(manager, "L1"))
        :issue_as_admin => ended.push(loom_with_key(logged_in("admin"), "L1"))
        :revoke => {
          expect manager.delete("/looms/L1/key").status() == 204
          for key in ended { expect start_first_cloth(key) == 401 }
        }
        :restart => {
          kill()
          start([])
        }
      }
    }

    expect start_first_cloth(loom_with_key(manager, "L1")) == 201
    for key in ended { expect start_first_cloth(key) == 401 }
  })
}

// The library lists at most 100 of a loom's keys, including those that have ended.
test "a loom can be given any number of keys, one after another" {
  with_server(() => {
    Mill { manager, loom, .. } = open_mill()
    expect start_first_cloth(loom) == 201
    is_revoked_first = each(false, true)
    for _ in 0..110 {
      if is_revoked_first { expect manager.delete("/looms/L1/key").status() == 204 }
      expect start_first_cloth(loom_with_key(manager, "L1")) == 201
    }
  })
}

test "when two managers issue a loom's key at once, it's left with one" {
  with_server(() => {
    managers = [logged_in("admin"), open_mill().manager]
    _ = managers[0].put("/looms/L2", `{"rollers":[]}`)
    id = each("L1", "L2")  // Only L1 has had a key.
    replies =
      simulate(only: [], () => tasks.map_index(2, i => managers[i].post("/looms/{id}/key", "")))

    var statuses = List<Int>()
    for reply in replies {
      if reply.status() != 201 {
        expect reply.text_at("error") == "already_replaced"
        continue
      }

      loom = anonymous().with_header("authorization", "Bearer {reply.text_at("key")}")
      statuses.push(start_first_cloth(loom))
    }

    expect statuses.filter(status => status != 401) == [201]
  })
}
