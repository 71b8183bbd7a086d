// What the scripts use to start the built server, and fill it. A script starts in an empty folder,
// with the program's path in PROGRAM, a free port in PORT, and its address in URL.
import exec
import json { Json }
import settings
import web

pub data Login is Json { name: Text, password: Text }
pub data Session is Json { token: Text }
pub data NewPerson is Json { name: Text, trusted: Bool }
pub data Code is Json { code: Text }
pub data NewKey is Json { label: Text }
pub data Shift is Json { person: Text, starts: Moment, ends: Moment }
pub data NewShifts is Json { shifts: List<Shift> }
pub data Absence is Json { person: Text, from: Moment, until: Moment }
data NewCallout is Json { person: Text, duty: Text, at: Moment }
data Suggestion is Json { person: Text }
data Suggestions is Json { people: List<Suggestion> }

pub const manager = Login { name: "meg", password: "a long password" }
pub const panel_token: Literal = "0123456789abcdef0123456789abcdef"

// Starts the server, and waits until it says that it's ready.
pub fn start() -> exec.Child {
  program = settings.program("PROGRAM") else panic("PROGRAM isn't set")
  options = exec.Start {
    output: :pipe,
    error: :inherit,
    overrides: exec.any_environment(),
    settings: [
      exec.EnvVar { name: "MANAGER_NAME", value: "meg" },
      exec.EnvVar { name: "MANAGER_PASSWORD", value: "a long password" },
      exec.EnvVar { name: "ALARM_PANELS", value: "door:{panel_token}" },
    ],
  }

  :started(server) = exec.start(program, options) else panic("the server didn't start")
  if Exec.stream(server, :output)?.next() is none { panic("the server didn't start") }
  server
}

pub fn post<T: Json>(api: web.Client, list: Str, body: T) {
  _ = api.post_json<json.RawJson>("/{list}", json.encode(body))
}

// The first 30 people are trusted.
pub fn name_of(n: Int) -> Text {
  if n == 0 { "meg" } else { "person-{n}" }
}

// Each day has `per_day` shifts, and each shift overlaps the next. The staff take turns.
pub fn rota(begins: Moment, per_day: Int, staff: Int = 30, apart: Duration = 10m) -> List<Shift> {
  List.filled_by(1_000, n => {
    starts = begins + 24h * (n / per_day) + apart * (n % per_day)
    Shift { person: name_of(n * 7 % staff), starts, ends: starts + 4h }
  })
}

pub fn timed<E>(what: Str, call: fn() fails E) -> Duration {
  began = Clock.monotonic()
  call()
  took = Clock.monotonic() - began
  Console.print("{what}: {took}")
  took
}

pub fn client(token: Str? = none) -> web.Client {
  url = settings.url("URL") else panic("URL isn't set")
  var api = web.Client { site: web.site(url), timeout: 60s }
  if token is some(bearer) { api.auth = web.bearer_from_secret(copy bearer, url) }
  api
}

pub fn log_in(login: Login) -> web.Client {
  client(client().post_json<Session>("/login", json.encode(login)).token)
}

// Adds as many people, keys and absences as there's room for.
pub fn fill_quotas(api: web.Client, begins: Moment) {
  for n in 1..2_000 {
    post(api, "people", NewPerson { name: name_of(n), trusted: n < 30 })
  }

  for n in 0..12 { post(api, "keys", NewKey { label: "key-{n}" }) }

  for n in 0..200 {
    from = begins + 24h * (n / 7) + 1h
    post(api, "absences", Absence { person: name_of(n % 30), from, until: from + 1h })
  }
}

// Books someone for each of this many daily openings, which come after `fill_quotas`'s absences.
pub fn book_openings(api: web.Client, begins: Moment, count: Int) {
  for n in 0..count {
    at = begins + 24h * (30 + n)
    post(api, "callouts", NewCallout { person: name_of(n * 11 % 30), duty: "opening", at })
  }
}

pub fn suggestions_path(at: Moment) -> Url {
  time: Text = "{at}"
  "/callouts/suggestions?at={time}"
}

pub fn who_to_ring(api: web.Client, at: Moment) -> List<Text> {
  api.get_json<Suggestions>(suggestions_path(at)).people.map(it => copy it.person)
}
