// Fills the built server to its quotas, times the plan and the alarm check, and checks that the
// plan and a new password survive a kill.
import exec
import json { Json }
import tasks
import web
import ./driver {
  book_openings, client, Code, fill_quotas, log_in, Login, manager, name_of, NewShifts, panel_token,
  post, rota, Session, Shift, start, suggestions_path, timed,
}

data Invited is Json { invitation: Text }
data Joining is Json { invitation: Text, password: Text }
data NewPassword is Json { old_password: Text, password: Text }
data Resignation is Json { leaves_at: Moment }
data Marking is Json { kept: Bool }
data Handovers is Json { handovers: List<Handover> }
data Handover is Json { key: Text }
data Added is Json { shifts: List<AddedShift> }
data AddedShift is Json { id: Text }

// All that any member of staff can ask for.
const staff_reads: [Url] = [
  "/me", "/keys", "/keys/key-0/handovers", "/shifts", "/me/alarm", "/plan",
]

// One person's shifts, each an hour long.
fn alone(person: Int, begins: Moment, apart: Duration) -> List<Shift> {
  List.filled_by(1_000, n => {
    Shift { person: name_of(person), starts: begins + apart * n, ends: begins + apart * n + 1h }
  })
}

fn get_plan(api: web.Client) -> json.RawJson { api.get_json<json.RawJson>("/plan") }

// Enters these shifts, times their plan, and removes them again.
fn time_to_plan(api: web.Client, what: Str, shifts: List<Shift>) -> Duration {
  added = api.post_json<Added>("/shifts", json.encode(NewShifts { shifts }))
  took = timed(what, () => { _ = get_plan(api) })
  for shift in added.shifts {
    _ = api.request("/shifts/{shift.id}", web.Request { method: "DELETE" })
  }

  took
}

// Marks the key of the plan's first handover as kept, and checks that it's no longer handed over.
fn check_kept_key(api: web.Client) {
  label = copy api.get_json<Handovers>("/plan").handovers[0].key
  _ = api.request("/keys/{label}/kept", web.Request {
    method: "PUT",
    body: :json(json.encode(Marking { kept: true })),
  })

  _ = timed("a plan with a kept key", () => {
    asked = api.get_json<Handovers>("/plan").handovers
    if asked.any(it => it.key == label) { panic("a kept key is to be handed over") }
  })
}

fn join(api: web.Client, name: Str) -> web.Client {
  invitation = api.post_json<Invited>("/people/{name}/invitation", "\{}").invitation
  password = "a long password"
  _ = client().post("/join", :json(json.encode(Joining { invitation, password })))
  log_in(Login { name, password })
}

// How long the panel waits for an answer while each of `staff` asks for `path` 100 times at once.
fn time_to_check(code: Code, staff: [web.Client], path: Url) -> Duration {
  (took, _) = tasks.race(
    () => {
      _ = tasks.sleep(500ms)
      timed("an alarm check, with {staff.size} asking for {Str(path)}", () => {
        _ = client(panel_token).post("/alarm/check", :json(json.encode(code)))
      }) catch e {
        panic("the panel got no answer: {e}")
      }
    },
    () => {
      tasks.each_index(staff.size * 100, n => {
        _ = staff[n % staff.size].get(path) catch _ {}
      })

      _ = tasks.sleep(forever)
    },
  )

  took
}

// Many small days and a few crowded ones are slow in different ways. Machines differ, so the other
// times are held to the slowest of these.
fn time_usual_plans(api: web.Client, begins: Moment) -> Duration {
  var slowest = 0s
  for per_day in [1, 2, 30] {
    slowest = max(slowest, time_to_plan(api, "{per_day} a day", rota(begins, per_day)))
  }

  slowest
}

fn check_plans_for_any_staff(api: web.Client, begins: Moment, limit: Duration) {
  for staff in [30, 100, 300, 1_000] {
    for (what, shifts) in [
      ("in pairs", rota(begins, 2, staff)),
      ("all at once", rota(begins, staff, staff, apart: 10s)),
      ("never closed", rota(begins, 1_000, staff)),
    ] {
      if time_to_plan(api, "{staff} people, {what}", shifts) > limit {
        panic("a rota within the quotas is slow to plan")
      }
    }
  }
}

// A plan looks back through a stretch until it finds someone who worked. Nobody has here.
fn check_plans_with_nobody_left(api: web.Client, begins: Moment, limit: Duration) {
  leaving = Resignation { leaves_at: begins - 10_000h }
  _ = api.request("/people/{name_of(29)}/resignation", web.Request {
    method: "PUT",
    body: :json(json.encode(leaving)),
  })

  for batch in 1..=5 {
    post(api, "shifts", NewShifts { shifts: alone(29, begins - 26h - 1_000h * batch, 1h) })
  }

  for (what, shifts) in [
    ("nobody left, never closed", alone(29, begins - 26h, 1h)),
    ("nobody left, 1,000 days", alone(29, begins, 24h)),
  ] {
    if time_to_plan(api, what, shifts) > limit { panic("days that nobody works are slow to plan") }
  }

  _ = api.request("/people/{name_of(29)}/resignation", web.Request { method: "DELETE" })
}

fn check_panel_during_staff_reads(api: web.Client, code: Code, limit: Duration) {
  staff = [join(api, name_of(1)), join(api, name_of(30)), join(api, name_of(31))]
  for path in staff_reads {
    // It has to work when it's asked for once. In the rush, it may be refused.
    _ = staff[0].get(path)
    if time_to_check(code, staff, path) > limit { panic("staff can keep the alarm panel waiting") }
  }
}

fn check_panel_during_suggestions(api: web.Client, begins: Moment, code: Code, limit: Duration) {
  // The last place is left free, or nobody would be tried. slow/suggestions.stet waits for the
  // answer.
  book_openings(api, begins, 199)
  _ = timed("the list of call-outs", () => { _ = api.get("/callouts") })
  if time_to_check(code, [log_in(manager)], suggestions_path(begins + 24h * 400)) > limit {
    panic("suggestions can keep the alarm panel waiting")
  }
}

// Retires a key and changes the manager's password, and then kills the server. Returns the new one.
fn check_restart(api: web.Client, take server: exec.Child) -> exec.Child {
  _ = api.request("/keys/key-11", web.Request { method: "DELETE" })
  plan = get_plan(api)

  // The scenes use quick hashes, so this is the one change of password with real ones.
  change = NewPassword { old_password: manager.password, password: "the longest one ".repeat(256) }
  _ = api.post_json<Session>("/me/password", json.encode(change))

  _ = exec.stop(server, :kill, 0s)
  restarted = start()
  again = log_in(Login { ..manager, password: change.password })
  if get_plan(again) != plan { panic("the plan has changed") }
  restarted
}

fn main() {
  var server = start()
  api = log_in(manager)
  begins = Clock.now() + 24h
  fill_quotas(api, begins)

  slowest = time_usual_plans(api, begins)
  check_plans_for_any_staff(api, begins, limit: slowest * 3)
  check_plans_with_nobody_left(api, begins, limit: slowest * 3)

  // The rest use one full rota.
  post(api, "shifts", NewShifts { shifts: rota(begins, 2) })
  code = api.post_json<Code>("/me/alarm", "\{}")
  check_panel_during_staff_reads(api, code, limit: slowest * 5)
  check_panel_during_suggestions(api, begins, code, limit: slowest * 5)
  check_kept_key(api)
  server = check_restart(api, server)
  if exec.stop(server, :term, 10s) is not :exited(0) { panic("the server didn't stop cleanly") }
}
