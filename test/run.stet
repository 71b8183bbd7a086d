// Fills the built server to its quotas, times the plan and the alarm check, and checks that the
// plan survives a kill. This starts in an empty folder, with the program's path in PROGRAM, a free
// port in PORT, and its address in URL.
import exec
import json { Json }
import settings
import tasks
import web

data Login is Json { name: Text, password: Text }
data Session is Json { token: Text }
data NewPerson is Json { name: Text, trusted: Bool }
data Invited is Json { invitation: Text }
data Joining is Json { invitation: Text, password: Text }
data Code is Json { code: Text }
data NewKey is Json { label: Text }
data Shift is Json { person: Text, starts: Moment, ends: Moment }
data NewShifts is Json { shifts: List<Shift> }
data Absence is Json { person: Text, from: Moment, until: Moment }
data Resignation is Json { leaves_at: Moment }
data Added is Json { shifts: List<AddedShift> }
data AddedShift is Json { id: Text }

const manager = Login { name: "meg", password: "a long password" }
const panel_token: Literal = "0123456789abcdef0123456789abcdef"

// All that any member of staff can ask for.
const staff_reads: [Url] = [
  "/me", "/keys", "/keys/key-0/handovers", "/shifts", "/me/alarm", "/plan",
]

// Starts the server, and waits until it says that it's ready.
fn start() -> exec.Child {
  program = settings.program("PROGRAM") else panic("PROGRAM isn't set")
  options = exec.Start {
    output: :pipe,
    error: :inherit,
    overrides: exec.any_environment(),
    settings: [
      exec.EnvVar { name: "MANAGER_NAME", value: "meg" },
      exec.EnvVar { name: "MANAGER_PASSWORD", value: "a long password" },
      exec.EnvVar { name: "ALARM_PANELS", value: "door:{panel_token}" },
    ],
  }

  :started(server) = exec.start(program, options) else panic("the server didn't start")
  if Exec.stream(server, :output)?.next() is none { panic("the server didn't start") }
  server
}

fn post<T: Json>(api: web.Client, list: Str, body: T) {
  _ = api.post_json<json.RawJson>("/{list}", json.encode(body))
}

// The first 30 people are trusted.
fn name_of(n: Int) -> Text {
  if n == 0 { "meg" } else { "person-{n}" }
}

// Each day has `per_day` shifts, and each shift overlaps the next. The staff take turns.
fn rota(begins: Moment, per_day: Int, staff: Int = 30, apart: Duration = 10m) -> List<Shift> {
  List.filled_by(1_000, n => {
    starts = begins + 24h * (n / per_day) + apart * (n % per_day)
    Shift { person: name_of(n * 7 % staff), starts, ends: starts + 4h }
  })
}

// One person's shifts, each an hour long.
fn alone(person: Int, begins: Moment, apart: Duration) -> List<Shift> {
  List.filled_by(1_000, n => {
    Shift { person: name_of(person), starts: begins + apart * n, ends: begins + apart * n + 1h }
  })
}

fn timed<E>(what: Str, call: fn() fails E) -> Duration {
  began = Clock.monotonic()
  call()
  took = Clock.monotonic() - began
  Console.print("{what}: {took}")
  took
}

fn get_plan(api: web.Client) -> json.RawJson { api.get_json<json.RawJson>("/plan") }

// Enters these shifts, times their plan, and removes them again.
fn time_to_plan(api: web.Client, what: Str, shifts: List<Shift>) -> Duration {
  added = api.post_json<Added>("/shifts", json.encode(NewShifts { shifts }))
  took = timed(what, () => { _ = get_plan(api) })
  for shift in added.shifts {
    _ = api.request("/shifts/{shift.id}", web.Request { method: "DELETE" })
  }

  took
}

fn client(token: Str? = none) -> web.Client {
  url = settings.url("URL") else panic("URL isn't set")
  var api = web.Client { site: web.site(url), timeout: 60s }
  if token is some(bearer) { api.auth = web.bearer_from_secret(copy bearer, url) }
  api
}

fn log_in(login: Login) -> web.Client {
  client(client().post_json<Session>("/login", json.encode(login)).token)
}

fn join(api: web.Client, name: Str) -> web.Client {
  invitation = api.post_json<Invited>("/people/{name}/invitation", "\{}").invitation
  password = "a long password"
  _ = client().post("/join", :json(json.encode(Joining { invitation, password })))
  log_in(Login { name, password })
}

// How long the panel waits for an answer while each of `staff` asks for `path` 100 times at once.
fn time_to_check(code: Code, staff: [web.Client], path: Url) -> Duration {
  // It has to work when it's asked for once. In the rush, it may be refused.
  _ = staff[0].get(path)
  (took, _) = tasks.race(
    () => {
      _ = tasks.sleep(500ms)
      timed("an alarm check, with {staff.size} asking for {Str(path)}", () => {
        _ = client(panel_token).post("/alarm/check", :json(json.encode(code)))
      }) catch e {
        panic("the panel got no answer: {e}")
      }
    },
    () => {
      tasks.each_index(staff.size * 100, n => {
        _ = staff[n % staff.size].get(path) catch _ {}
      })

      _ = tasks.sleep(forever)
    },
  )

  took
}

fn main() {
  var server = start()
  api = log_in(manager)

  for n in 1..2_000 {
    post(api, "people", NewPerson { name: name_of(n), trusted: n < 30 })
  }

  for n in 0..12 { post(api, "keys", NewKey { label: "key-{n}" }) }

  begins = Clock.now() + 24h
  for n in 0..200 {
    from = begins + 24h * (n / 7) + 1h
    post(api, "absences", Absence { person: name_of(n % 30), from, until: from + 1h })
  }

  // Many small days and a few crowded ones are slow in different ways.
  var slowest = 0s
  for per_day in [1, 2, 30] {
    slowest = max(slowest, time_to_plan(api, "{per_day} a day", rota(begins, per_day)))
  }

  // Machines differ, so the times below are held to that one.
  for staff in [30, 100, 300, 1_000] {
    for (what, shifts) in [
      ("in pairs", rota(begins, 2, staff)),
      ("all at once", rota(begins, staff, staff, apart: 10s)),
      ("never closed", rota(begins, 1_000, staff)),
    ] {
      if time_to_plan(api, "{staff} people, {what}", shifts) > slowest * 3 {
        panic("a rota within the quotas is slow to plan")
      }
    }
  }

  // A plan looks back through a stretch until it finds someone who worked. Nobody has here.
  leaving = Resignation { leaves_at: begins - 10_000h }
  _ = api.request("/people/{name_of(29)}/resignation", web.Request {
    method: "PUT",
    body: :json(json.encode(leaving)),
  })

  for batch in 1..=5 {
    post(api, "shifts", NewShifts { shifts: alone(29, begins - 26h - 1_000h * batch, 1h) })
  }

  for (what, shifts) in [
    ("nobody left, never closed", alone(29, begins - 26h, 1h)),
    ("nobody left, 1,000 days", alone(29, begins, 24h)),
  ] {
    if time_to_plan(api, what, shifts) > slowest * 3 {
      panic("days that nobody works are slow to plan")
    }
  }

  _ = api.request("/people/{name_of(29)}/resignation", web.Request { method: "DELETE" })
  post(api, "shifts", NewShifts { shifts: rota(begins, 2) })
  code = api.post_json<Code>("/me/alarm", "\{}")
  staff = [join(api, name_of(1)), join(api, name_of(30)), join(api, name_of(31))]
  for path in staff_reads {
    if time_to_check(code, staff, path) > slowest * 5 {
      panic("staff can keep the alarm panel waiting")
    }
  }

  plan = get_plan(api)

  _ = exec.stop(server, :kill, 0s)
  server = start()
  if get_plan(api) != plan { panic("the plan has changed") }
  if exec.stop(server, :term, 10s) is not :exited(0) { panic("the server didn't stop cleanly") }
}
