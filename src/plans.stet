// The route that shows the plan.
import error
import json { Json }
import server/http { Request }
import server/slots
import server/verbs { Verbs }
import ./absence { is_missed, is_part_of, is_within }
import ./access { Worker }
import ./callout
import ./deserted { is_deserted_day }
import ./journey { Handover }
import ./plan { Assignment, Facts, KeyPlace, Plan, RecentHolder }
import ./rota { DutyKind, leeway, longest_shift, Rota, Shift, Visit }
import ./state { database, State }

pub fn add_routes(edit router: http.Router<Text>) { router.read("GET /plan", show) }

pub fn facts_at(state: State, now: Moment) -> Facts {
  claim result.now == now
  claim identical(result.rota, Rota {
    ..rota_at(state, now, since: now),
    visits: callout.visits(state, now),
  })

  claim result.deserted == deserted.duties(state, now)

  // Each key is there once, with its recorded holder and whether it's kept.
  claim result.keys.size == state.keys.entries().size
  claim every i, (label, key) in state.keys.entries() {
    result.keys[i].label == label
      and result.keys[i].holder == key.holder
      and result.keys[i].is_kept == key.is_kept
  }

  claim result.recent_holders == recent_givers(state, now) + recently_retired(state, now)

  keys = state.keys.all()
    .to_list()
    .map(((label, key)) => KeyPlace { label, holder: key.holder, is_kept: key.is_kept })

  Facts {
    now,
    rota: Rota { ..rota_at(state, now, since: now), visits: callout.visits(state, now) },
    keys,
    recent_holders: recent_givers(state, now) + recently_retired(state, now),
    deserted: deserted.duties(state, now),
  }
}

// The givers in the handovers that are dated within half an hour of now. None of them is taken to
// have the key any later than now.
fn recent_givers(state: State, now: Moment) -> List<RecentHolder> {
  claim every recent in result {
    now - 30m <= recent.until <= now and any ((label, _), receipt) in state.receipts.entries() {
      had_key_until(recent, label, receipt.giver, receipt.at, now)
    }
  }

  claim every id: (Text, Text) {
    if state.receipts.row(id) is some(receipt) and now - 30m <= receipt.at <= now + 30m {
      any recent in result { had_key_until(recent, id.0, receipt.giver, receipt.at, now) }
    }
  }

  // A handover may be dated after `now`, if it was confirmed since or the clock has been set back.
  receipts = state.receipts.all_by(it => it.at).from(now - leeway).through(now + leeway).to_list()
  prove every id: (Text, Text) {
    if state.receipts.row(id) is some(receipt) and now - 30m <= receipt.at <= now + 30m {
      receipts.has((id, receipt))
    }
  }

  givers = receipts.map((((key, _), receipt)) => {
    RecentHolder { person: receipt.giver, key, until: min(receipt.at, now) }
  })

  prove every i, ((label, _), receipt) in receipts {
    had_key_until(givers[i], label, receipt.giver, receipt.at, now)
  }

  prove every recent in givers { now - 30m <= recent.until <= now }
  givers
}

// Likewise for the last holders of the keys that were retired.
fn recently_retired(state: State, now: Moment) -> List<RecentHolder> {
  claim every recent in result {
    now - 30m <= recent.until <= now and any ((label, _), retired) in state.retirements.entries() {
      had_key_until(recent, label, retired.holder, retired.at, now)
    }
  }

  claim every id: (Text, Text) {
    if state.retirements.row(id) is some(retired) and now - 30m <= retired.at <= now + 30m {
      any recent in result { had_key_until(recent, id.0, retired.holder, retired.at, now) }
    }
  }

  rows = state.retirements.all_by(it => it.at).from(now - leeway).through(now + leeway).to_list()
  prove every id: (Text, Text) {
    if state.retirements.row(id) is some(retired) and now - 30m <= retired.at <= now + 30m {
      rows.has((id, retired))
    }
  }

  holders = rows.map((((key, _), retired)) => {
    RecentHolder { person: retired.holder, key, until: min(retired.at, now) }
  })

  prove every i, ((label, _), retired) in rows {
    had_key_until(holders[i], label, retired.holder, retired.at, now)
  }

  prove every recent in holders { now - 30m <= recent.until <= now }
  holders
}

spec fn had_key_until(
  recent: RecentHolder,
  label: Str,
  person: Str,
  at: Moment,
  now: Moment,
) -> Bool {
  recent.key == label
    and recent.person == person
    and recent.until == min(at, now)
    and at <= now + 30m
}

// It has the shifts that were current at `since`, and no call-outs.
pub fn rota_at(state: State, now: Moment, since: Moment) -> Rota {
  claim every id: Text {
    result.trusted.has(id) == (state.people.row(id) is some(person) and person.may_carry_key(now))
      and result.leaving.has(id) == is_last_shift_final(state, now, id)
  }

  // The shifts are the entered ones, less absences and any time after a resignation.
  claim every part in result.shifts { will_be_worked(state, since, part) }
  claim every stretch: Shift {
    if will_be_worked(state, since, stretch) { is_within(stretch, result.shifts) }
  }

  horizon = horizon_at(state, now)
  var trusted = Set<Text>(), leaving = Set<Text>()
  for (id, person) in state.people.all().to_list() {
    if person.may_carry_key(now) { trusted.add(id) }
    if person.has_final_shift(horizon) { leaving.add(id) }
  }

  entered = state.current_shifts(since).filter_map(((_, shift)) => state.before_leaving(shift))

  // An absence that's long over still says when its person came in, which decides between plans.
  absences = state.current_absences(since - longest_shift).map(((_, away)) => away)
  Rota { shifts: absence.attended(entered, absences), trusted, leaving }
}

// The end of anyone's last entered shift, or now if that's later.
fn horizon_at(state: State, now: Moment) -> Moment {
  claim now <= result
  claim every id: Text {
    if state.shifts.row(id) is some(shift) { shift.ends <= result }
  }

  claim result == now or any id: Text { state.shifts.row(id)?.ends == result }

  var horizon = now
  for (_, shift) in state.current_shifts(now) { horizon = max(horizon, shift.ends) }

  horizon
}

// They've resigned, and either weren't promised more shifts, or leave seven days or less after now
// or after the end of anyone's entered shift.
spec fn is_last_shift_final(state: State, now: Moment, id: Str) -> Bool {
  person = state.people.row(id) else return false
  leaves_at = person.leaves_at else return false
  not person.more_shifts or leaves_at <= now + 24h * 7 or any shift_id: Text {
    state.shifts.row(shift_id) is some(shift) and leaves_at <= shift.ends + 24h * 7
  }
}

spec fn will_be_worked(state: State, since: Moment, stretch: Shift) -> Bool {
  is_entered = any (_, shift) in state.current_shifts(since) { is_part_of(stretch, shift) }
  is_absent = any (_, away) in state.current_absences(since - 24h) { is_missed(stretch, away) }
  has_left = state.people.row(stretch.person)?.leaves_at is some(time) and time < stretch.ends
  is_entered and not is_absent and not has_left
}

pub data DutyView { duty: DutyKind, at: Moment, uncovered: Bool, person: Text?, key: Text? }
DutyView is Json { writes_null = true }

pub data HandoverView is Json { key: Text, from: Text, to: Text, earliest: Moment, latest: Moment }
pub data RecallView is Json { key: Text, from: Text, by: Moment }
pub data VisitView is Json { person: Text, duty: DutyKind, at: Moment, from: Moment, until: Moment }

pub data PlanView is Json {
  uncovered: Int,
  to_collect: List<RecallView>,
  handovers: List<HandoverView>,
  duties: List<DutyView>,
  callouts: List<VisitView>,
}

// A plan at the quotas takes a second and 100 MB, so staff take turns at having one made. The alarm
// panel doesn't, and so never waits behind them.
pub fn in_turn<T>(read_plan: fn(Moment) -> T fails error.Error) -> T {
  slots.run_when_free("plans", () => 2, 25s, max_per_tenant: 1, () => read_plan(Clock.now()))
    else fail error.new(429, "too many plans are being asked for", code: "busy")
}

fn show(_: Worker, request: Request) -> PlanView {
  in_turn(now => database.read(request, state => current_plan(state, now)))
}

pub fn current_plan(state: State, now: Moment) -> PlanView {
  claim result == view(state, plan.make(facts_at(state, now)), callout.visits(state, now))

  // A day that was entered never leaves the plan unflagged because nobody is left to work it.
  claim every opens: Moment {
    every closes: Moment {
      if is_deserted_day(state, opens, closes) {
        (opens < now - 30m or result.flags(:opening, opens))
          and (closes < now - 30m or result.flags(:closing, closes))
      }
    }
  }

  // No handover of a kept key is asked for.
  claim every asked in result.handovers { state.keys.row(asked.key)?.is_kept == false }

  // Keeping a key doesn't let it go missing with someone who is leaving or isn't trusted.
  claim every (label, key) in state.keys.entries() {
    is_trusted = state.people.row(key.holder) is some(person) and person.may_carry_key(now)
    if key.is_kept and (not is_trusted or is_last_shift_final(state, now, key.holder)) {
      any listed in result.to_collect { listed.key == label }
    }
  }

  facts = facts_at(state, now)
  made = plan.make(facts)
  shown = view(state, made, facts.rota.visits)

  // A step for the claims about kept keys, whose proofs are slow without it.
  prove every i, (label, key) in state.keys.entries() {
    made.journeys[i].key == label and (not key.is_kept or made.journeys[i].handovers.is_empty())
  }

  // Likewise for the claim about days that nobody works.
  prove every duty in deserted.duties(state, now) {
    if duty.at >= now - 30m { shown.flags(duty.kind, duty.at) }
  }

  shown
}

spec fn PlanView.flags(self, kind: DutyKind, at: Moment) -> Bool {
  any shown in @duties { shown.duty == kind and shown.at == at and shown.uncovered }
}

fn view(state: State, made: Plan, visits: [Visit]) -> PlanView {
  // The reply shows all of the plan, and nothing else.
  claim result.duties.size == made.assignments.size
  claim every i, listed in made.assignments { shows_duty(state, result.duties[i], listed) }
  claim result.uncovered == made.assignments.count(listed => listed.covers.is_empty())

  claim result.to_collect.size == made.recalls.size
  claim every i, recall in made.recalls {
    shown = result.to_collect[i]
    shown.key == recall.key
      and shown.from == name_of(state, recall.holder)
      and shown.by == recall.by
  }

  claim every journey in made.journeys {
    every step in journey.handovers {
      any shown in result.handovers { shows_handover(state, shown, journey.key, step) }
    }
  }

  claim every shown in result.handovers {
    any journey in made.journeys {
      any step in journey.handovers { shows_handover(state, shown, journey.key, step) }
    }
  }

  claim every i in 0..result.handovers.size {
    every j in 0..i { result.handovers[j].earliest <= result.handovers[i].earliest }
  }

  claim result.callouts.size == visits.size
  claim every i, visit in visits { shows_visit(state, result.callouts[i], visit) }

  handovers = made.journeys.flat_map(journey => journey.handovers.map(handover => HandoverView {
    key: journey.key,
    from: state.person(handover.giver).name,
    to: state.person(handover.receiver).name,
    earliest: handover.earliest,
    latest: handover.latest,
  }))

  duties = made.assignments.map(assignment => duty_view(state, assignment))
  PlanView {
    uncovered: duties.count(duty => duty.uncovered),
    to_collect: made.recalls.map(recall => {
      RecallView { key: recall.key, from: state.person(recall.holder).name, by: recall.by }
    }),
    handovers: handovers.sorted_by(handover => handover.earliest),
    duties,
    callouts: visits.map(visit => VisitView {
      person: state.person(visit.hours.person).name,
      duty: visit.duty.kind,
      at: visit.duty.at,
      from: visit.hours.starts,
      until: visit.hours.ends,
    }),
  }
}

fn duty_view(state: State, assignment: Assignment) -> DutyView {
  claim result.uncovered == (result.key is none)
  claim shows_duty(state, result, assignment)

  named = assignment.covers.first()
  DutyView {
    duty: assignment.duty.kind,
    at: assignment.duty.at,
    uncovered: named is none,
    person: named.map(cover => state.person(cover.person).name),
    key: named?.key,
  }
}

spec fn shows_duty(state: State, shown: DutyView, listed: Assignment) -> Bool {
  shown.duty == listed.duty.kind and shown.at == listed.duty.at and match listed.covers.first() {
    some(cover) => not shown.uncovered
      and shown.person == name_of(state, cover.person)
      and shown.key == cover.key
    none => shown.uncovered and shown.person is none and shown.key is none
  }
}

spec fn shows_handover(state: State, shown: HandoverView, key: Str, step: Handover) -> Bool {
  shown.key == key
    and shown.from == name_of(state, step.giver)
    and shown.to == name_of(state, step.receiver)
    and shown.earliest == step.earliest
    and shown.latest == step.latest
}

spec fn shows_visit(state: State, shown: VisitView, visit: Visit) -> Bool {
  shown.person == name_of(state, visit.hours.person)
    and shown.duty == visit.duty.kind
    and shown.at == visit.duty.at
    and shown.from == visit.hours.starts
    and shown.until == visit.hours.ends
}

spec fn name_of(state: State, id: Str) -> Text? { state.people.row(id)?.name }
