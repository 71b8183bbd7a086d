// The routes for booking someone to come just to open or lock up. Only a manager uses them.
import error
import json { Json }
import server/http { Request, Response }
import server/verbs { Verbs }
import ./access { Manager }
import ./callout { Outlook }
import ./rota { Duty, DutyKind }
import ./state { Callout, database, max_callouts, State }

pub fn add_routes(edit router: http.Router<Text>) {
  router.read("GET /callouts", list)
  router.write("POST /callouts", add)
  router.write("DELETE /callouts/:id", cancel)
}

pub data CalloutView is Json { id: Text, person: Text, duty: DutyKind, at: Moment, lapsed: Bool }
pub data CalloutsView is Json { callouts: List<CalloutView> }

fn view(state: State, id: Str, booked: Callout, lapsed: Bool) -> CalloutView {
  Callout { person, duty } = booked
  CalloutView { id, person: state.person(person).name, duty: duty.kind, at: duty.at, lapsed }
}

fn list(_: Manager, request: Request) -> CalloutsView {
  now = Clock.now()
  database.read(request, state => listing(state, now))
}

pub fn listing(state: State, now: Moment) -> CalloutsView {
  outlook = callout.outlook_at(state, now)
  CalloutsView {
    callouts: state.current_callouts(now).map(((id, booked)) => {
      view(state, id, booked, lapsed: outlook.counted(booked) is none)
    }),
  }
}

data NewCallout is Json { person: Text, duty: DutyKind, at: Moment }

fn add(manager: Manager, request: Request, new: NewCallout) -> Response {
  database.write(request, manager, (state, tx) => {
    (person, _) = state.person_named(new.person)
    booked = Callout { person, duty: Duty { kind: new.duty, at: new.at } }
    if refusal(state, callout.outlook_at(state, tx.now), booked) is some(reason) { fail reason }

    id = tx.new_id()
    state.callouts.insert(id, booked)
    http.json_of(201, view(state, id, booked, lapsed: false))
  })
}

// Returns none if the call-out can be booked.
pub fn refusal(state: State, outlook: Outlook, booked: Callout) -> error.Error? {
  if outlook.counted(booked) is none {
    error.conflict("that call-out wouldn't count", code: "would_lapse")
  } else if state.has_callout(booked) {
    error.conflict("that person is already called out for that duty", code: "already_booked")
  } else if state.current_callouts(outlook.now).size >= max_callouts {
    error.conflict("no more call-outs can be booked ahead", code: "too_many")
  } else {
    none
  }
}

fn cancel(manager: Manager, request: Request, id: Str) -> Response {
  database.write(request, manager, (state, _) => {
    if not state.callouts.has(id) { fail error.not_found() }

    state.callouts.remove(id)
    http.empty(204)
  })
}
