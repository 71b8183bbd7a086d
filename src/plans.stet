// The route that shows the plan.
import json { Json }
import server/http { Request }
import server/verbs { Verbs }
import ./access { Worker }
import ./plan { Assignment, Facts, KeyPlace }
import ./rota { DutyKind, Rota }
import ./state { database, State }

pub fn add_routes(edit router: http.Router<Text>) { router.read("GET /plan", show) }

pub fn facts_at(state: State, now: Moment) -> Facts {
  var trusted = Set<Text>()
  for row in state.people.all() {
    if row.value().is_trusted { trusted.add(row.key()) }
  }

  shifts = state.current_shifts(now).map(((_, shift)) => shift)
  keys = state.keys.all().to_list().map(((label, key)) => KeyPlace { label, holder: key.holder })
  Facts { now, rota: Rota { shifts, trusted }, keys }
}

data DutyView { duty: DutyKind, at: Moment, uncovered: Bool, person: Text?, key: Text? }
DutyView is Json { writes_null = true }

data PlanView is Json { uncovered: Int, duties: List<DutyView> }

fn show(_: Worker, request: Request) -> PlanView {
  now = Clock.now()
  database.read(request, state => {
    made = plan.make(facts_at(state, now))
    duties = made.assignments.map(assignment => duty_view(state, assignment))
    PlanView { uncovered: duties.count(duty => duty.uncovered), duties }
  })
}

fn duty_view(state: State, assignment: Assignment) -> DutyView {
  claim result.uncovered == (result.key is none)

  DutyView {
    duty: assignment.duty.kind,
    at: assignment.duty.at,
    uncovered: assignment.cover is none,
    person: assignment.cover.map(cover => state.person(cover.person).name),
    key: assignment.cover?.key,
  }
}
