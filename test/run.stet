// Fills the built server to its quotas, times the plan, and checks that it survives a kill. This
// starts in an empty folder, with the program's path in PROGRAM, a free port in PORT, and its
// address in URL.
import exec
import json { Json }
import settings
import web

data Login is Json { name: Text, password: Text }
data Session is Json { token: Text }
data NewPerson is Json { name: Text, trusted: Bool = true }
data NewKey is Json { label: Text }
data Shift is Json { person: Text, starts: Moment, ends: Moment }
data NewShifts is Json { shifts: List<Shift> }
data Absence is Json { person: Text, from: Moment, until: Moment }
data Added is Json { shifts: List<AddedShift> }
data AddedShift is Json { id: Text }

const manager = Login { name: "meg", password: "a long password" }

// Starts the server, and waits until it says that it's ready.
fn start() -> exec.Child {
  program = settings.program("PROGRAM") else panic("PROGRAM isn't set")
  options = exec.Start {
    output: :pipe,
    error: :inherit,
    overrides: exec.any_environment(),
    settings: [
      exec.EnvVar { name: "MANAGER_NAME", value: "meg" },
      exec.EnvVar { name: "MANAGER_PASSWORD", value: "a long password" },
    ],
  }

  :started(server) = exec.start(program, options) else panic("the server didn't start")
  if Exec.stream(server, :output)?.next() is none { panic("the server didn't start") }
  server
}

fn post<T: Json>(api: web.Client, list: Str, body: T) {
  _ = api.post_json<json.RawJson>("/{list}", json.encode(body))
}

fn name_of(n: Int) -> Text {
  if n % 30 == 0 { "meg" } else { "person-{n % 30}" }
}

// Each day has `per_day` shifts, and each shift overlaps the next. The staff take turns.
fn rota(begins: Moment, per_day: Int) -> List<Shift> {
  List.filled_by(1_000, n => {
    starts = begins + 24h * (n / per_day) + 10m * (n % per_day)
    Shift { person: name_of(n * 7), starts, ends: starts + 4h }
  })
}

fn timed_plan(api: web.Client, what: Str) -> json.RawJson {
  began = Clock.monotonic()
  plan = api.get_json<json.RawJson>("/plan")
  Console.print("{what}: planned in {Clock.monotonic() - began}")
  plan
}

fn main() {
  url = settings.url("URL") else panic("URL isn't set")
  var api = web.Client { site: web.site(url), timeout: 60s }, server = start()
  token = api.post_json<Session>("/login", json.encode(manager)).token
  api.auth = web.bearer_from_secret(copy token, url)

  for n in 1..30 { post(api, "people", NewPerson { name: name_of(n) }) }
  for n in 0..12 { post(api, "keys", NewKey { label: "key-{n}" }) }

  begins = Clock.now() + 24h
  for n in 0..200 {
    from = begins + 24h * (n / 7) + 1h
    post(api, "absences", Absence { person: name_of(n), from, until: from + 1h })
  }

  // Many small days and a few crowded ones are slow in different ways.
  for per_day in [1, 2, 30] {
    added =
      api.post_json<Added>("/shifts", json.encode(NewShifts { shifts: rota(begins, per_day) }))
    _ = timed_plan(api, "{per_day} a day")
    for shift in added.shifts {
      _ = api.request("/shifts/{shift.id}", web.Request { method: "DELETE" })
    }
  }

  post(api, "shifts", NewShifts { shifts: rota(begins, 1_000) })
  plan = timed_plan(api, "never closed")

  _ = exec.stop(server, :kill, 0s)
  server = start()
  if timed_plan(api, "after a kill") != plan { panic("the plan has changed") }
  if exec.stop(server, :term, 10s) is not :exited(0) { panic("the server didn't stop cleanly") }
}
