// Steps for the tests that run the real server on a simulated network, disk and clock.
import json
import server/scenarios { TestClient, anonymous, as_user }
import ./main
import ./state { Roller }
import ./units { Label, Length }

pub const first_admin: List<Text> = ["ADMIN_NAME=admin", "ADMIN_PASSWORD=admin password"]

pub fn with_server(scene: fn()) { scenarios.run(main.main, settings: first_admin, scene) }

pub fn logged_in(name: Str) -> TestClient {
  as_user(name)
    .with_login(anonymous().post("/login", "name={name}&password={name}+password", :form))
}

pub fn new_person(name: Str, role: Str) -> Text {
  json.object().put("name", name).put("password", "{name} password").put("role", role).finish()
}

pub fn hired(boss: TestClient, name: Str, role: Str) -> TestClient {
  expect boss.post("/people", new_person(name, role)).status() == 201
  logged_in(name)
}

pub fn roller(name: Label, circumference_mm: Length) -> Roller { Roller { name, circumference_mm } }

// Every other mark of the first looks just like the marks of the second.
pub const half_and_whole: List<Roller> = [roller("half", 500), roller("whole", 1_000)]

pub fn set_rollers(manager: TestClient, loom: Str, rollers: [Roller]) {
  listed = rollers.map(it => {
    json.object().put("name", it.name).put("circumference_mm", it.circumference_mm).finish()
  })

  expect manager.put("/looms/{loom}", "\{\"rollers\":[{listed.join(",")}]}").status() == 200
}

pub fn loom_with_key(manager: TestClient, id: Str) -> TestClient {
  set_rollers(manager, id, [roller("take-up", 500)])
  key = manager.post("/looms/{id}/key", "").text_at("key")
  as_user(id).with_header("authorization", "Bearer {key}")
}

// A manager, an inspector and the loom L1, whose take-up roller is 500 mm around.
pub data Mill { manager: TestClient, inspector: TestClient, loom: TestClient }

pub fn open_mill() -> Mill {
  manager = hired(logged_in("admin"), "mia", "manager")
  Mill {
    manager,
    inspector: hired(manager, "ivo", "inspector"),
    loom: loom_with_key(manager, "L1"),
  }
}

// Weaves a cloth, which becomes one roll.
pub fn finished_cloth(
  mill: Mill,
  cloth: Str,
  roll: Str,
  finished_mm: Int = 80_000,
  woven_mm: Int = 100_000,
  winding: Str = "forward",
) {
  _ = mill.loom.post("/cloths", json.object().put("id", cloth).finish())
  finish_started_cloth(mill, cloth, roll, finished_mm, woven_mm, winding)
}

pub fn finish_started_cloth(
  mill: Mill,
  cloth: Str,
  roll: Str,
  finished_mm: Int,
  woven_mm: Int,
  winding: Str,
) {
  _ = mill.loom.put("/cloths/{cloth}/woven", json.object().put("woven_mm", woven_mm).finish())
  sent = json.object().put("finished_mm", finished_mm).put("roll", roll).put("winding", winding)
  expect mill.inspector.post("/cloths/{cloth}/finishing", sent.finish()).status() == 201
}

pub fn post_faults(mill: Mill, roll: Str, faults: [Text]) {
  for fault in faults {
    expect mill.inspector.post("/rolls/{roll}/faults", fault).status() == 201
  }
}

// R1 gets two holes that share a meter, and a fault that runs for 4.1 m.
pub fn faulty_roll(mill: Mill) {
  finished_cloth(mill, "C1", "R1")
  post_faults(mill, "R1", [
    fault_at("missing_end", 50_000, 4_100),
    fault_at("hole", 9_900, 30),
    fault_at("hole", 10_100, 30),
  ])
}

// Replaces one setting of the mill's standard.
pub fn change_standard(mill: Mill, setting: Str, from: Int, to: Int) {
  standard = mill.manager.get("/standard").body
  changed = standard.replace("\"{setting}\":{from}", "\"{setting}\":{to}")
  expect changed != standard and mill.manager.put("/standard", changed).status() == 200
}

// R1's points in its own report, in the list of grades and in its loom's total.
pub fn points_in_each_report(mill: Mill) -> List<Int> {
  [
    mill.manager.get("/reports/rolls/R1").int_at("points"),
    mill.manager.get("/reports/rolls").int_at("items.0.points"),
    mill.manager.get("/reports/looms").int_at("items.0.points"),
  ]
}

// The rest are the bodies of requests. An argument that's none leaves its field out.

fn measured_at(at_mm: Int, winding: Str?) -> json.Writer {
  place = json.object().put("at_mm", at_mm)
  if winding is some(named) { place.put("winding", named) } else { place }
}

pub fn cut_at(at_mm: Int, head: Str, tail: Str, winding: Str? = none) -> Text {
  measured_at(at_mm, winding).put("head", head).put("tail", tail).finish()
}

pub fn fault_at(
  kind: Str,
  at_mm: Int,
  length_mm: Int,
  extra_points: Int? = none,
  winding: Str? = none,
) -> Text {
  var fault = measured_at(at_mm, winding).put("kind", kind).put("length_mm", length_mm)
  if extra_points is some(points) { fault = fault.put("extra_points", points) }
  fault.finish()
}

pub fn reading_at(at_mm: Int, winding: Str? = none) -> Text { measured_at(at_mm, winding).finish() }

pub fn tag_at(id: Str, woven_mm: Int) -> Text {
  json.object().put("id", id).put("woven_mm", woven_mm).finish()
}
