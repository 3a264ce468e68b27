// Tests of the server as a whole. The first two find every route by themselves, including new ones.
import json
import tasks
import server/access_test { Customer }
import server/request_search
import server/scenarios { Reply, TestClient, kill, start }
import server/verbs { Verbs }
import ./geometry { Shrinkage }
import ./state { Cloth, Event, State, Tag }
import ./scenes {
  cut_at, fault_at, finished_cloth, hired, logged_in, loom_with_key, Mill, open_mill, tag_at,
  with_server,
}

with scenarios

// The mill's people share everything, so a "customer" is just one shift, with its own loom.
fn set_up_shift(name: Str) -> Customer {
  admin = logged_in("admin")
  manager = hired(admin, "{name}-manager", "manager")
  inspector = hired(manager, "{name}-inspector", "inspector")
  loom = loom_with_key(manager, "{name}-loom")
  finished_cloth(Mill { manager, inspector, loom }, "{name}-cloth", "{name}-roll")
  _ = loom.post("/cloths/{name}-cloth/events", `{"kind":"stop","at_mm":10}`)
  _ = loom.post("/cloths/{name}-cloth/tags", tag_at("{name}-tag", 20))
  _ = inspector.post("/rolls/{name}-roll/faults", fault_at("slub", 5, 10, extra_points: 2))
  _ = inspector.put("/rolls/{name}-roll/tags/{name}-tag", `{"at_mm":79988,"winding":"backward"}`)
  _ = inspector.delete("/rolls/{name}-roll/tags/{name}-tag")
  _ = inspector.put("/rolls/{name}-roll/tags/{name}-tag", `{"at_mm":10}`)
  _ = inspector.post("/rolls/{name}-roll/cut", cut_at(10, "{name}-head", "{name}-tail"))
  _ = inspector.put("/rolls/{name}-tail/winding", `{"winding":"backward"}`)
  _ = manager.put("/standard", manager.get("/standard").body)

  finished_cloth(Mill { manager, inspector, loom }, "{name}-redone", "{name}-undone")
  _ = loom.post("/cloths/{name}-redone/tags", tag_at("{name}-tag", 20))
  _ = inspector.put("/rolls/{name}-undone/tags/{name}-tag", `{"at_mm":10}`)
  _ = inspector.delete("/cloths/{name}-redone/finishing")

  deputy = hired(admin, "{name}-deputy", "admin")
  passwords =
    json.object().put("old_password", "{name}-deputy password").put("new_password", "warp and weft")
  renewed = deputy.with_login(deputy.put("/password", passwords.finish()))

  leaver = hired(manager, "{name}-leaver", "inspector")
  people = manager.get("/people")
  leaver_id = people.text_at("items.{people.int_at("items.size") - 1}.id")
  expect manager.delete("/people/{leaver_id}").status() == 204
  Customer {
    people: [renewed, manager, inspector, loom],
    refused: [
      (inspector, "/reports/*"),
      (inspector, "/people/*"),
      (inspector, "POST PUT DELETE /looms/*"),
      (inspector, "PUT /standard"),
      (inspector, "POST DELETE /cloths/:id/events/*"),
      (inspector, "POST DELETE /cloths/:id/tags/*"),
      (manager, "POST /cloths/:id/tags"),
      (loom, "GET /* except /healthz"),
      (loom, "/rolls/*"),
      (loom, "/people/*"),
      (loom, "/looms/*"),
      (loom, "/standard"),
      (loom, "/cloths/:id/finishing"),
      (loom, "DELETE /cloths/*"),
      (leaver, "/* except /login /healthz"),
    ],
  }
}

test "each route refuses strangers, and the roles that it isn't for" {
  set_time_limit(5m)
  access_test.run(with_server, set_up_shift, [:shared("/*")])
}

test "no sequence of requests breaks a rule or causes a panic" (seed: request_search.Seed) {
  set_time_limit(5m)
  request_search.run(with_server, seed, set_up_shift)
}

test "a report is the same after a crash" {
  with_server(() => {
    mill = open_mill()
    finished_cloth(mill, "C1", "R1")
    _ = mill.loom.post("/cloths/C1/events", `{"kind":"stop","at_mm":500}`)
    for at in [0, 400, 800, 1_200] {
      _ = mill.inspector.post("/rolls/R1/faults", fault_at("oil", at, 90))
    }

    _ = mill.inspector.put("/rolls/R1/winding", `{"winding":"backward"}`)
    stricter = mill.manager.get("/standard").body.replace(`"first":20`, `"first":1`)
    _ = mill.manager.put("/standard", stricter)
    report = mill.manager.get("/reports/rolls/R1")
    expect report.text_at("grade") == "second" and report.int_at("repeats.size") == 1

    kill()
    start([])
    expect mill.manager.get("/reports/rolls/R1").body == report.body
  })
}

// Two faults and a cut, each with an idempotency key of its own.
fn inspect(inspector: TestClient, step: Int) -> Reply {
  client = inspector.with_header("idempotency-key", "key-{step}")
  if step == 1 {
    return client.post("/rolls/R1/cut", cut_at(40_000, "A", "B"))
  }

  client.post("/rolls/R1/faults", fault_at("slub", step * 30_000, 1))
}

// This runs many times, with a crash, a power loss, a full disk or a failed sync at each point.
test "whatever fails, what's acknowledged is kept, and a retry doesn't do it twice" {
  set_time_limit(5m)
  with_server(() => {
    mill = open_mill()
    finished_cloth(mill, "C1", "R1")
    replies = simulate(() => tasks.map_index(3, step => inspect(mill.inspector, step)))

    saved = mill.inspector.get("/rolls/R1/faults")
    for reply in [replies[0], replies[2]] {
      if reply.end is :status(201) { expect saved.contains(reply.text_at("id")) }
    }

    roll_count = mill.inspector.get("/cloths/C1/rolls").int_at("items.size")
    if replies[1].end is :status(201) { expect roll_count == 2 }

    expect tasks.map_index(3, step => inspect(mill.inspector, step).status()) == [201, 201, 201]
    for roll in ["A", "B"] {
      expect mill.inspector.get("/rolls/{roll}/faults").int_at("items.size") == 1
    }
  })
}

type Slip =
  | start_a_cloth
  | give_length
  | post_event
  | place_tag
  | finish
  | remeasure
  | find_tag
  | rewind
  | withdraw_faults

// Each of these is a write about L1's cloths. C1 is finished, and C2 is only woven.
fn make_slip(edit state: State, slip: Slip) {
  match slip {
    :start_a_cloth =>
      state.cloths.put("C3", Cloth { loom: "L1", started_at: Moment.epoch(), stage: :weaving })
    :give_length => _ = state.cloths.update("C2", cloth => { cloth.stage = :woven(99) })
    :post_event => state.events.put(("C1", "e1"), Event { kind: :stop, at_mm: 5, note: "" })
    :place_tag => state.tags.put(("C1", "T2"), Tag { woven_mm: 5 })
    :finish => _ = state.cloths.update("C2", cloth => {
      cloth.stage = :finished(Shrinkage { woven_mm: 100, finished_mm: 80 })
    })
    :remeasure => _ = state.cloths.update("C1", cloth => {
      cloth.stage = :finished(Shrinkage { woven_mm: 100_001, finished_mm: 80_000 })
    })
    :find_tag => _ = state.tags.update(("C1", "T1"), tag => { tag.finished_mm = 0 })
    :rewind => _ = state.rolls.update("R1", roll => { roll.piece.winding = :backward })
    :withdraw_faults => for key in state.faults.all().keys() { state.faults.remove(key) }
  }
}

// A route for looms that has forgotten to ask whose cloth it is.
fn careless_write(key: http.SignedIn<Text>, request: http.Request, name: Str) -> http.Response {
  database.write(request, key, (state, tx) => {
    tx.skip_proof()
    make_slip(edit state, Slip.from_name(name) else panic("an unknown slip"))
    http.empty(204)
  })
}

fn add_careless_routes(edit router: http.Router<Text>) {
  add_routes(edit router)
  router.with(
    http.Options { caller_kinds: ["team_key"] },
    group => group.write("POST /slips/:name", careless_write),
  )
}

fn serve_carelessly() {
  with saved_state.Store = database.open() {
    members.add_admin_from_env("ADMIN_NAME", "ADMIN_PASSWORD", database, role: Role.admin.rank)
    http_config = http.Config { staff_role: Role.manager.rank }
    http.serve(
      "127.0.0.1",
      8090,
      http_config,
      sign_in,
      http.coded_errors,
      add_careless_routes,
      store: database.upkeep(),
    )
  }
}

fn careless_main() -> u8 {
  serve_carelessly() catch e { panic("the server didn't start: {e}") }
  0
}

test "the rules keep a loom to its own cloth, even if a route forgets to" {
  scenarios.run(careless_main, settings: scenes.first_admin, () => {
    mill = open_mill()
    other = loom_with_key(mill.manager, "L10")
    finished_cloth(mill, "C1", "R1")
    _ = mill.inspector.post("/rolls/R1/faults", fault_at("slub", 5, 1))
    _ = mill.loom.post("/cloths/C1/tags", tag_at("T1", 0))
    _ = mill.loom.post("/cloths", `{"id":"C2"}`)
    _ = mill.loom.put("/cloths/C2/woven", `{"woven_mm":100}`)

    slip = each(Slip.all)
    is_weaving = slip is :start_a_cloth | :give_length | :post_event | :place_tag
    expect other.post("/slips/{slip.name}", "").status() == 500
    expect mill.loom.post("/slips/{slip.name}", "").status() == if is_weaving { 204 } else { 500 }
  })
}
