// The routes for sick calls. Only a manager sees them.
import error
import json { Json }
import server/http { Request, Response }
import server/verbs { Verbs }
import ./absence { Absence }
import ./access { Manager }
import ./look_back
import ./state { database, State }

pub fn add_routes(edit router: http.Router<Text>) {
  router.read("GET /absences", list)
  router.write("POST /absences", add)
  router.write("DELETE /absences/:id", withdraw)
}

pub data AbsenceView is Json { id: Text, person: Text, from: Moment, until: Moment }
pub data AbsencesView is Json { absences: List<AbsenceView> }

fn view(state: State, id: Str, away: Absence) -> AbsenceView {
  AbsenceView { id, person: state.person(away.person).name, from: away.from, until: away.until }
}

fn list(_: Manager, request: Request) -> AbsencesView {
  now = Clock.now()
  database.read(request, state => listing(state, now))
}

pub fn listing(state: State, now: Moment) -> AbsencesView {
  current = state.absences_ending_from(now - look_back.for_current_rows)
  AbsencesView { absences: current.map(((id, away)) => view(state, id, away)) }
}

// `from` has no default, since "now" would say that someone who never came had opened up.
data NewAbsence is Json { person: Text, from: Moment, until: Moment }
  where from < until, "must end after it starts"

fn add(manager: Manager, request: Request, new: NewAbsence) -> Response {
  database.write(request, manager, (state, tx) => {
    (person, _) = state.person_named(new.person)
    (id, away) = (tx.new_id(), Absence { person, from: new.from, until: new.until })
    state.absences.insert(id, away)
    http.json_of(201, view(state, id, away))
  })
}

fn withdraw(manager: Manager, request: Request, id: Str) -> Response {
  database.write(request, manager, (state, _) => {
    if not state.absences.has(id) { fail error.not_found() }

    state.absences.remove(id)
    http.empty(204)
  })
}
