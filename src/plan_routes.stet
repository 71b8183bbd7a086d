// The route that shows the plan.
import error
import json { Json }
import server/http { Request }
import server/slots
import server/verbs { Verbs }
import ./access { Worker }
import ./callout
import ./deserted { is_deserted_day }
import ./journey { Handover }
import ./plan { Assignment, Plan }
import ./rota { CountedCallout, DutyKind }
import ./state { database, State }
import ./stored_facts { facts_at }
import ./stored_rota { is_last_shift_final }

pub fn add_routes(edit router: http.Router<Text>) { router.read("GET /plan", show) }

pub data DutyView { duty: DutyKind, at: Moment, uncovered: Bool, person: Text?, key: Text? }
DutyView is Json { writes_null = true }

pub data HandoverView is Json { key: Text, from: Text, to: Text, earliest: Moment, latest: Moment }
pub data KeyToCollectView is Json { key: Text, from: Text, by: Moment }

pub data CountedCalloutView is Json {
  person: Text,
  duty: DutyKind,
  at: Moment,
  from: Moment,
  until: Moment,
}

pub data PlanView is Json {
  uncovered: Int,
  to_collect: List<KeyToCollectView>,
  handovers: List<HandoverView>,
  duties: List<DutyView>,
  callouts: List<CountedCalloutView>,
}

// A plan at the quotas takes a second and 100 MB, so staff take turns at having one made. The alarm
// panel doesn't, and so never waits behind them.
pub fn in_turn<T>(read_plan: fn(Moment) -> T fails error.Error) -> T {
  slots.run_when_free("plans", () => 2, 25s, max_per_tenant: 1, () => read_plan(Clock.now()))
    else fail error.new(429, "too many plans are being asked for", code: "busy")
}

fn show(_: Worker, request: Request) -> PlanView {
  in_turn(now => database.read(request, state => current_plan(state, now)))
}

pub fn current_plan(state: State, now: Moment) -> PlanView {
  claim result == view(state, plan.make(facts_at(state, now)), callout.all_counted(state, now))

  // A day that was entered never leaves the plan unflagged because nobody is left to work it.
  claim every opens: Moment {
    every closes: Moment {
      if is_deserted_day(state, opens, closes) {
        (opens < now - 30m or result.flags(:opening, opens))
          and (closes < now - 30m or result.flags(:closing, closes))
      }
    }
  }

  // No handover of a kept key is asked for.
  claim every asked in result.handovers { state.keys.row(asked.key)?.is_kept == false }

  // Keeping a key doesn't let it go missing with someone who is leaving or isn't trusted.
  claim every (label, key) in state.keys.entries() {
    is_trusted = state.people.row(key.holder) is some(person) and person.may_carry_key(now)
    if key.is_kept and (not is_trusted or is_last_shift_final(state, now, key.holder)) {
      any listed in result.to_collect { listed.key == label }
    }
  }

  facts = facts_at(state, now)
  made = plan.make(facts)
  shown = view(state, made, facts.rota.callouts)

  // A step for the claims about kept keys, whose proofs are slow without it.
  prove every i, (label, key) in state.keys.entries() {
    made.journeys[i].key.label == label
      and (not key.is_kept or made.journeys[i].handovers.is_empty())
  }

  // Likewise for the claim about days that nobody works.
  prove every duty in deserted.duties(state, now) {
    if duty.at >= now - 30m { shown.flags(duty.kind, duty.at) }
  }

  shown
}

spec fn PlanView.flags(self, kind: DutyKind, at: Moment) -> Bool {
  any shown in @duties { shown.duty == kind and shown.at == at and shown.uncovered }
}

fn view(state: State, made: Plan, callouts: [CountedCallout]) -> PlanView {
  // The reply shows all of the plan, and nothing else.
  claim result.duties.size == made.assignments.size
  claim every i, listed in made.assignments { shows_duty(state, result.duties[i], listed) }
  claim result.uncovered == made.assignments.count(listed => listed.covers.is_empty())

  claim result.to_collect.size == made.to_collect.size
  claim every i, wanted in made.to_collect {
    shown = result.to_collect[i]
    shown.key == wanted.key
      and shown.from == name_of(state, wanted.holder)
      and shown.by == wanted.by
  }

  claim every journey in made.journeys {
    every step in journey.handovers {
      any shown in result.handovers { shows_handover(state, shown, journey.key.label, step) }
    }
  }

  claim every shown in result.handovers {
    any journey in made.journeys {
      any step in journey.handovers { shows_handover(state, shown, journey.key.label, step) }
    }
  }

  claim every i in 0..result.handovers.size {
    every j in 0..i { result.handovers[j].earliest <= result.handovers[i].earliest }
  }

  claim result.callouts.size == callouts.size
  claim every i, counted in callouts { shows_callout(state, result.callouts[i], counted) }

  handovers = made.journeys.flat_map(journey => journey.handovers.map(handover => HandoverView {
    key: journey.key.label,
    from: state.person(handover.giver).name,
    to: state.person(handover.receiver).name,
    earliest: handover.earliest,
    latest: handover.latest,
  }))

  duties = made.assignments.map(assignment => duty_view(state, assignment))
  PlanView {
    uncovered: duties.count(duty => duty.uncovered),
    to_collect: made.to_collect.map(wanted => {
      KeyToCollectView { key: wanted.key, from: state.person(wanted.holder).name, by: wanted.by }
    }),
    handovers: handovers.sorted_by(handover => handover.earliest),
    duties,
    callouts: callouts.map(counted => CountedCalloutView {
      person: state.person(counted.hours.person).name,
      duty: counted.duty.kind,
      at: counted.duty.at,
      from: counted.hours.starts,
      until: counted.hours.ends,
    }),
  }
}

fn duty_view(state: State, assignment: Assignment) -> DutyView {
  claim shows_duty(state, result, assignment)

  named = assignment.covers.first()
  DutyView {
    duty: assignment.duty.kind,
    at: assignment.duty.at,
    uncovered: named is none,
    person: named.map(cover => state.person(cover.person).name),
    key: named?.key,
  }
}

spec fn shows_duty(state: State, shown: DutyView, listed: Assignment) -> Bool {
  shown.duty == listed.duty.kind and shown.at == listed.duty.at and match listed.covers.first() {
    some(cover) => not shown.uncovered
      and shown.person == name_of(state, cover.person)
      and shown.key == cover.key
    none => shown.uncovered and shown.person is none and shown.key is none
  }
}

spec fn shows_handover(state: State, shown: HandoverView, key: Str, step: Handover) -> Bool {
  shown.key == key
    and shown.from == name_of(state, step.giver)
    and shown.to == name_of(state, step.receiver)
    and shown.earliest == step.earliest
    and shown.latest == step.latest
}

spec fn shows_callout(state: State, shown: CountedCalloutView, counted: CountedCallout) -> Bool {
  shown.person == name_of(state, counted.hours.person)
    and shown.duty == counted.duty.kind
    and shown.at == counted.duty.at
    and shown.from == counted.hours.starts
    and shown.until == counted.hours.ends
}

spec fn name_of(state: State, id: Str) -> Text? { state.people.row(id)?.name }
