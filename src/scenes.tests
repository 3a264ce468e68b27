// Steps for the tests that run the real server on a simulated network, disk and clock.
import json
import server/scenarios { TestClient, anonymous, as_user }
import ./main

pub const first_admin: List<Text> = ["ADMIN_NAME=admin", "ADMIN_PASSWORD=admin password"]

pub fn with_server(scene: fn()) { scenarios.run(main.main, settings: first_admin, scene) }

pub fn logged_in(name: Str) -> TestClient {
  as_user(name)
    .with_login(anonymous().post("/login", "name={name}&password={name}+password", :form))
}

pub fn new_person(name: Str, role: Str) -> Text {
  json.object().put("name", name).put("password", "{name} password").put("role", role).finish()
}

pub fn hired(boss: TestClient, name: Str, role: Str) -> TestClient {
  expect boss.post("/people", new_person(name, role)).status() == 201
  logged_in(name)
}

pub fn loom_with_key(manager: TestClient, id: Str) -> TestClient {
  rollers = `{"rollers":[{"name":"take-up","circumference_mm":500}]}`
  expect manager.put("/looms/{id}", rollers).status() == 200
  key = manager.post("/looms/{id}/key", "").text_at("key")
  as_user(id).with_header("authorization", "Bearer {key}")
}

// A manager, an inspector and the loom L1, whose take-up roller is 500 mm around.
pub data Mill { manager: TestClient, inspector: TestClient, loom: TestClient }

pub fn open_mill() -> Mill {
  manager = hired(logged_in("admin"), "mia", "manager")
  Mill {
    manager,
    inspector: hired(manager, "ivo", "inspector"),
    loom: loom_with_key(manager, "L1"),
  }
}

// Weaves a cloth, which becomes one roll that's wound forward.
pub fn finished_cloth(
  mill: Mill,
  cloth: Str,
  roll: Str,
  finished_mm: Int = 80_000,
  woven_mm: Int = 100_000,
) {
  _ = mill.loom.post("/cloths", json.object().put("id", cloth).finish())
  _ = mill.loom.put("/cloths/{cloth}/woven", json.object().put("woven_mm", woven_mm).finish())
  sent = json.object().put("finished_mm", finished_mm).put("roll", roll).put("winding", "forward")
  expect mill.inspector.post("/cloths/{cloth}/finishing", sent.finish()).status() == 201
}

pub fn cut_at(at_mm: Int, head: Str, tail: Str) -> Text {
  json.object().put("at_mm", at_mm).put("head", head).put("tail", tail).finish()
}

pub fn fault_at(kind: Str, at_mm: Int, length_mm: Int) -> Text {
  json.object().put("kind", kind).put("at_mm", at_mm).put("length_mm", length_mm).finish()
}

pub fn glaring_fault_at(kind: Str, at_mm: Int, length_mm: Int, extra_points: Int) -> Text {
  place = json.object().put("at_mm", at_mm).put("length_mm", length_mm)
  place.put("kind", kind).put("extra_points", extra_points).finish()
}

pub fn tag_at(id: Str, woven_mm: Int) -> Text {
  json.object().put("id", id).put("woven_mm", woven_mm).finish()
}
