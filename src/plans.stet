// The route that shows the plan.
import json { Json }
import server/http { Request }
import server/verbs { Verbs }
import ./absence
import ./access { Worker }
import ./plan { Assignment, Facts, KeyPlace, Plan, RecentHolder }
import ./rota { DutyKind, leeway, Rota, Shift }
import ./state { database, State }

pub fn add_routes(edit router: http.Router<Text>) { router.read("GET /plan", show) }

pub fn facts_at(state: State, now: Moment) -> Facts {
  keys = state.keys.all().to_list().map(((label, key)) => KeyPlace { label, holder: key.holder })
  receipts = state.receipts.all_by(it => it.at).from(now - leeway).through(now).to_list()
  recent_holders = receipts.map((((key, _), receipt)) => {
    RecentHolder { person: receipt.giver, key, until: receipt.at }
  })

  Facts { now, rota: rota_at(state, now), keys, recent_holders }
}

fn rota_at(state: State, now: Moment) -> Rota {
  var trusted = Set<Text>(), leaving = Set<Text>()
  for (id, person) in state.people.all().to_list() {
    if person.may_carry_key(now) { trusted.add(id) }
    if person.leaves_at is not none { leaving.add(id) }
  }

  entered = state.current_shifts(now).filter_map(((_, shift)) => before_leaving(state, shift))
  absences = state.current_absences(now).map(((_, away)) => away)
  Rota { shifts: absence.attended(entered, absences), trusted, leaving }
}

// The part of a shift that comes before its person's resignation takes effect.
fn before_leaving(state: State, shift: Shift) -> Shift? {
  leaves_at = state.person(shift.person).leaves_at else return shift
  if shift.starts < leaves_at { Shift { ..shift, ends: min(shift.ends, leaves_at) } } else { none }
}

pub data DutyView { duty: DutyKind, at: Moment, uncovered: Bool, person: Text?, key: Text? }
DutyView is Json { writes_null = true }

pub data HandoverView is Json { key: Text, from: Text, to: Text, earliest: Moment, latest: Moment }
pub data RecallView is Json { key: Text, from: Text, by: Moment }

pub data PlanView is Json {
  uncovered: Int,
  to_collect: List<RecallView>,
  handovers: List<HandoverView>,
  duties: List<DutyView>,
}

fn show(_: Worker, request: Request) -> PlanView {
  now = Clock.now()
  database.read(request, state => current_plan(state, now))
}

pub fn current_plan(state: State, now: Moment) -> PlanView {
  view(state, plan.make(facts_at(state, now)))
}

fn view(state: State, made: Plan) -> PlanView {
  handovers = made.journeys.flat_map(journey => journey.handovers.map(handover => HandoverView {
    key: journey.key,
    from: state.person(handover.giver).name,
    to: state.person(handover.receiver).name,
    earliest: handover.earliest,
    latest: handover.latest,
  }))

  duties = made.assignments.map(assignment => duty_view(state, assignment))
  PlanView {
    uncovered: duties.count(duty => duty.uncovered),
    to_collect: made.recalls.map(recall => {
      RecallView { key: recall.key, from: state.person(recall.holder).name, by: recall.by }
    }),
    handovers: handovers.sorted_by(handover => handover.earliest),
    duties,
  }
}

fn duty_view(state: State, assignment: Assignment) -> DutyView {
  claim result.uncovered == (result.key is none)

  DutyView {
    duty: assignment.duty.kind,
    at: assignment.duty.at,
    uncovered: assignment.cover is none,
    person: assignment.cover.map(cover => state.person(cover.person).name),
    key: assignment.cover?.key,
  }
}
