// The routes by which a person gets an alarm code, and the alarm panel asks about one. Nothing is
// switched on or off in the panel, so no delay or outage can leave a code working.
import codec
import json { Json }
import sha256
import server/http { Request, Response }
import server/rate
import server/verbs { Verbs }
import ./access { Panel, Worker }
import ./alarm
import ./plan
import ./plan_routes
import ./state { AlarmCode, database, State }
import ./stored_facts { facts_at }

pub fn add_routes(edit router: http.Router<Text>) {
  router.read("GET /me/alarm", show_windows)
  router.write("POST /me/alarm", issue_code)
  router.with(http.Options { caller_kinds: [access.panel_kind], sensitive: true }, group => {
    group.read("POST /alarm/check", check_code)
  })
}

pub data WindowView is Json { from: Moment, until: Moment }
pub data AlarmView is Json { has_code: Bool, windows: List<WindowView> }

fn show_windows(caller: Worker, request: Request) -> AlarmView {
  plan_routes.in_turn(now => database.read(request, state => own_alarm(state, caller.id, now)))
}

pub fn own_alarm(state: State, viewer: Str, now: Moment) -> AlarmView {
  facts = facts_at(state, now)
  windows = alarm.windows(facts, plan.make(facts), viewer)
  AlarmView {
    has_code: state.alarm_codes.has(viewer),
    windows: windows.map(window => WindowView { from: window.from, until: window.until }),
  }
}

data Code is Json { code: Text }

fn hash_of(code: Str) -> Text { codec.hex(sha256.sha256(code)) }

// A new code is never one that's in use, so someone who could draw millions would learn everyone
// else's from those that never came up.
const new_codes = rate.Rate { name: "new_codes", n: 100, per: 1h, burst: 100 }

// The code is shown once, and replaces the caller's old one. People don't choose their own, since
// being told that one is taken would give away someone else's.
fn issue_code(caller: Worker, request: Request) -> Response {
  rate.enforce(new_codes, caller.id)
  database.write(request, caller, (state, tx) => {
    loop {
      code = Random.below(1_000_000).zero_pad(6)
      hash = hash_of(code)
      if state.alarm_codes.find(it => it.hash, hash) is not none { continue }

      state.alarm_codes.put(tx.user_id, AlarmCode { hash })
      tx.mark_response_secret()
      return http.json_of(201, Code { code })
    }
  })
}

data Verdict is Json { active: Bool, person: Text? = none }

fn check_code(_: Panel, request: Request, typed: Code) -> Verdict {
  now = Clock.now()
  database.read(request, state => verdict(state, typed.code, now))
}

fn verdict(state: State, code: Str, now: Moment) -> Verdict {
  // The panel is told yes only for a code whose owner's is active, and is told who that is.
  claim if result.active {
    any id: Text {
      state.alarm_codes.row(id)?.hash == hash_of(code)
        and alarm.is_active(facts_at(state, now), id)
        and result.person == state.people.row(id)?.name
    }
  }

  claim every id: Text {
    if state.alarm_codes.row(id)?.hash == hash_of(code) {
      result.active == alarm.is_active(facts_at(state, now), id)
    }
  }

  // A code that's out of its hours gets the same answer as a wrong one.
  claim result.active or result.person is none

  owner = state.alarm_codes.find(it => it.hash, hash_of(code))
  if owner is some((id, _)) and alarm.is_active(facts_at(state, now), id) {
    return Verdict { active: true, person: state.person(id).name }
  }

  Verdict { active: false }
}
