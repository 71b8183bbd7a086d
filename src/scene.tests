// Helpers for the tests that run the real server on a simulated network, disk and clock.
import json
import server/scenarios { Reply, TestClient, anonymous, as_user, checkpoint }
import ./main
import ./week { at, brief }

// The server starts on Monday 2027-03-01, just after 09:00 UTC. Its manager is Meg.
pub fn with_server(scene: fn()) {
  scenarios.run(
    main.main,
    settings: [
      "MANAGER_NAME=meg",
      "MANAGER_PASSWORD=meg password",
      "ALARM_PANELS=door:{panel_token}",
    ],
    scene,
  )
}

const panel_token = "0123456789abcdef0123456789abcdef"

pub fn panel() -> TestClient {
  as_user("panel").with_header("authorization", "Bearer {panel_token}")
}

pub fn log_in(name: Str) -> TestClient {
  as_user(name)
    .with_login(anonymous().post("/login", "name={name}&password={name}+password", :form))
}

// Chooses a password with the invitation in this reply.
pub fn join(name: Str, invited: Reply) -> Reply {
  body = json.object().put("invitation", invited.text_at("invitation"))
  anonymous().post("/join", body.put("password", "{name} password").finish())
}

// Returns the new person, logged in.
pub fn hire(manager: TestClient, name: Str, trusted: Bool = true) -> TestClient {
  body = json.object().put("name", name).put("trusted", trusted).finish()
  expect join(name, manager.post("/people", body)).status() == 204
  log_in(name)
}

pub fn confirm(receiver: TestClient, label: Str, from: Str) -> Reply {
  receiver.post("/keys/{label}/handovers", json.object().put("from", from).finish())
}

pub fn keep(manager: TestClient, label: Str, kept: Bool = true) -> Reply {
  manager.put("/keys/{label}/kept", json.object().put("kept", kept).finish())
}

pub fn add_key(manager: TestClient, label: Str) -> Reply {
  manager.post("/keys", json.object().put("label", label).finish())
}

pub fn give_new_key(meg: TestClient, person: TestClient, label: Str) {
  _ = add_key(meg, label)
  expect confirm(person, label, from: "meg").status() < 300
}

// Returns the new person, logged in and holding a new key.
pub fn hire_with_key(meg: TestClient, name: Str, label: Str) -> TestClient {
  person = hire(meg, name)
  give_new_key(meg, person, label)
  person
}

data ListedKey is json.Json { label: Text, holder: Text }

pub fn holder_of(asker: TestClient, label: Str) -> Text {
  keys = json.decode<List<ListedKey>>(asker.get("/keys").json_at("keys"))
  keys.first_where(key => key.label == label)?.holder else panic("there's no such key")
}

data SentShift is json.Json { person: Text, starts: Moment, ends: Moment }

// Enters shifts such as "ann tue 08:00 16:00", or "ann tue 22:00 wed 06:00".
pub fn enter(manager: TestClient, lines: [Str]) -> Reply {
  shifts = lines.map(line => match line.words().list() {
    [person, day, starts, ends] => SentShift {
      person,
      starts: at("{day} {starts}"),
      ends: at("{day} {ends}"),
    }
    [person, day, starts, last_day, ends] => SentShift {
      person,
      starts: at("{day} {starts}"),
      ends: at("{last_day} {ends}"),
    }
    else => panic("that isn't a shift")
  })

  manager.post("/shifts", json.object().put("shifts", shifts).finish())
}

data SeenDuty is json.Json { duty: Text, at: Moment, uncovered: Bool, person: Text?, key: Text? }

// The plan's duties, each as a line.
pub fn duties(asker: TestClient) -> List<Text> {
  json.decode<List<SeenDuty>>(asker.get("/plan").json_at("duties")).map(seen => {
    if seen.uncovered { return "{brief(seen.at)} UNCOVERED {seen.duty}" }

    verb = if seen.duty == "opening" { "opens" } else { "closes" }
    "{brief(seen.at)} {seen.person else "nobody"} {verb} with {seen.key else "nothing"}"
  })
}

data SeenHandover is json.Json { key: Text, from: Text, to: Text, earliest: Moment, latest: Moment }

// The plan's handovers, each as a line.
pub fn handovers(asker: TestClient) -> List<Text> {
  json.decode<List<SeenHandover>>(asker.get("/plan").json_at("handovers")).map(seen => {
    "{brief(seen.earliest)}-{brief(seen.latest)[4..]} {seen.from} gives {seen.key} to {seen.to}"
  })
}

pub fn uncovered(asker: TestClient) -> Int { asker.get("/plan").int_at("uncovered") }

// The plan's keys to collect, as JSON.
pub fn to_collect(asker: TestClient) -> Text { asker.get("/plan").json_at("to_collect") }

pub fn new_code(person: TestClient) -> Text { person.post("/me/alarm", "").text_at("code") }

pub fn works(code: Str) -> Bool {
  panel().post("/alarm/check", json.object().put("code", code).finish()).json_at("active") == "true"
}

data SeenWindow is json.Json { from: Moment, until: Moment }

// The times at which this person's code will work, each as a line.
pub fn alarm_times(person: TestClient) -> List<Text> {
  windows = json.decode<List<SeenWindow>>(person.get("/me/alarm").json_at("windows"))
  windows.map(seen => "{brief(seen.from)}-{brief(seen.until)[4..]}")
}

// Sets the server's clock to a time such as "tue 08:00".
pub fn skip_to(time: Str) {
  scenarios.move_clock(at(time) - Moment.from_ms(checkpoint().at))
}

pub fn call_in_sick(manager: TestClient, name: Str, from: Str, until: Str) -> Reply {
  body = json.object().put("person", name).put("from", "{at(from)}").put("until", "{at(until)}")
  manager.post("/absences", body.finish())
}

// Unless `more_shifts` is true, it's left out.
pub fn resign(manager: TestClient, name: Str, time: Str, more_shifts: Bool = false) -> Reply {
  var body = json.object().put("leaves_at", "{at(time)}")
  if more_shifts { body = body.put("more_shifts", true) }
  manager.put("/people/{name}/resignation", body.finish())
}

pub fn distrust(manager: TestClient, name: Str) -> Reply {
  manager.put("/people/{name}/trust", `{"trusted":false}`)
}

// Books a call-out such as "ann opening tue 08:00".
pub fn book(manager: TestClient, line: Str) -> Reply {
  [person, duty, day, clock] = line.words().list() else panic("that isn't a call-out")
  body = json.object().put("person", person).put("duty", duty).put("at", "{at("{day} {clock}")}")
  manager.post("/callouts", body.finish())
}

// Ann opens on Tuesday, and is to give the only key to Bo, who closes. Returns Meg, Ann and Bo.
pub fn set_up_tuesday() -> (TestClient, TestClient, TestClient) {
  meg = log_in("meg")
  (ann, bo) = (hire_with_key(meg, "ann", "red"), hire(meg, "bo"))
  _ = enter(meg, ["ann tue 08:00 16:00", "bo tue 12:00 22:00"])
  (meg, ann, bo)
}

// Ann has the only key and no shifts, and Bo works on Thursday. Returns Meg, Ann and Bo.
pub fn set_up_thursday() -> (TestClient, TestClient, TestClient) {
  meg = log_in("meg")
  (ann, bo) = (hire_with_key(meg, "ann", "red"), hire(meg, "bo"))
  _ = enter(meg, ["bo thu 08:00 16:00"])
  (meg, ann, bo)
}

// Meg has red, the only key. On Thursday she opens, and Ann locks up. Returns Meg and Ann.
pub fn set_up_overlap() -> (TestClient, TestClient) {
  meg = log_in("meg")
  ann = hire(meg, "ann")
  _ = add_key(meg, "red")
  _ = enter(meg, ["meg thu 08:00 16:00", "ann thu 14:00 23:00"])
  (meg, ann)
}
