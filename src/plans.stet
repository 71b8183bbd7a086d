// The route that shows the plan.
import json { Json }
import server/http { Request }
import server/verbs { Verbs }
import ./absence { Absence }
import ./access { Worker }
import ./plan { Assignment, Facts, KeyPlace, Plan, RecentHolder }
import ./rota { DutyKind, leeway, Rota }
import ./state { database, State }

pub fn add_routes(edit router: http.Router<Text>) { router.read("GET /plan", show) }

pub fn facts_at(state: State, now: Moment) -> Facts {
  keys = state.keys.all().to_list().map(((label, key)) => KeyPlace { label, holder: key.holder })
  receipts = state.receipts.all_by(it => it.at).from(now - leeway).through(now).to_list()
  recent_holders = receipts.map((((key, _), receipt)) => {
    RecentHolder { person: receipt.giver, key, until: receipt.at }
  })

  Facts { now, rota: rota_at(state, now), keys, recent_holders }
}

fn rota_at(state: State, now: Moment) -> Rota {
  var trusted = Set<Text>(), leaving = Set<Text>()
  var absences = state.current_absences(now).map(((_, away)) => away)
  for (id, person) in state.people.all().to_list() {
    if person.may_carry_key(now) { trusted.add(id) }
    if person.leaves_at is some(time) {
      leaving.add(id)
      absences.push(Absence { person: id, from: time, until: absence.for_good })
    }
  }

  entered = state.current_shifts(now).map(((_, shift)) => shift)
  Rota { shifts: absence.attended(entered, absences), trusted, leaving }
}

pub data DutyView { duty: DutyKind, at: Moment, uncovered: Bool, person: Text?, key: Text? }
DutyView is Json { writes_null = true }

pub data HandoverView is Json { key: Text, from: Text, to: Text, earliest: Moment, latest: Moment }
pub data RecallView is Json { key: Text, from: Text, by: Moment }

pub data PlanView is Json {
  uncovered: Int,
  to_collect: List<RecallView>,
  handovers: List<HandoverView>,
  duties: List<DutyView>,
}

fn show(_: Worker, request: Request) -> PlanView {
  now = Clock.now()
  database.read(request, state => current_plan(state, now))
}

pub fn current_plan(state: State, now: Moment) -> PlanView {
  view(state, plan.make(facts_at(state, now)))
}

fn view(state: State, made: Plan) -> PlanView {
  handovers = made.journeys.flat_map(journey => journey.handovers.map(handover => HandoverView {
    key: journey.key,
    from: state.person(handover.giver).name,
    to: state.person(handover.receiver).name,
    earliest: handover.earliest,
    latest: handover.latest,
  }))

  duties = made.assignments.map(assignment => duty_view(state, assignment))
  PlanView {
    uncovered: duties.count(duty => duty.uncovered),
    to_collect: made.recalls.map(recall => {
      RecallView { key: recall.key, from: state.person(recall.holder).name, by: recall.by }
    }),
    handovers: handovers.sorted_by(handover => handover.earliest),
    duties,
  }
}

fn duty_view(state: State, assignment: Assignment) -> DutyView {
  claim result.uncovered == (result.key is none)

  DutyView {
    duty: assignment.duty.kind,
    at: assignment.duty.at,
    uncovered: assignment.cover is none,
    person: assignment.cover.map(cover => state.person(cover.person).name),
    key: assignment.cover?.key,
  }
}
