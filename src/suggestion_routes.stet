// The route that says who to ring for a duty. Each person is tried by booking them in a copy of the
// stored data and asking for its plan, so what's promised is what a real booking gives.
import error
import json { Json }
import unicode
import server/http { Request }
import server/slots
import server/verbs { Verbs }
import ./access { Manager }
import ./callout { Outlook }
import ./callout_routes
import ./key_routes { KeyView }
import ./plan
import ./plan_routes { PlanView }
import ./rota { Duty }
import ./state { Callout, database, State }
import ./stored_facts { facts_at }

pub fn add_routes(edit router: http.Router<Text>) {
  // At the quotas, this makes 31 plans. Other requests are served during `database.read`, so there
  // it may use 40 times its `cpu`.
  router.with(http.Options { time_limit: 3m, cpu: 5s }, group => {
    group.read("GET /callouts/suggestions", show)
  })
}

pub data Suggestion { person: Text, uncovered: Int, handovers: Int, otherwise_at: Moment? }
Suggestion is Json { writes_null = true }

pub data SuggestionsView is Json { keys: List<KeyView>, people: List<Suggestion> }

data Asked is http.Query { at: Moment }

// Suggestions take turns among themselves, so they use up none of the staff's turns for a plan.
fn show(_: Manager, request: Request, asked: Asked) -> SuggestionsView {
  slots.run_when_free("suggestions", () => 1, 25s, () => {
    now = Clock.now()
    database.read(request, state => for_duty_at(state, now, asked.at))
  }) else fail error.new(429, "too many suggestions are being asked for", code: "busy")
}

pub fn for_duty_at(state: State, now: Moment, at: Moment) -> SuggestionsView {
  claim if succeeds {
    if plan_routes.current_plan(state, now) returns shown {
      every listed in shown.duties {
        duty = Duty { kind: listed.duty, at: listed.at }
        if helpers(state, callout.outlook_at(state, now), duty, shown.uncovered) returns found {
          every offered in result.people { duty.at != at or found.has(offered) }
        }
      }
    }
  }

  present = plan.make(facts_at(state, now))
  duty = present.assignments.first_where(listed => listed.duty.at == at)?.duty
    else fail error.new(404, "the plan has no duty at that time", code: "no_such_duty")

  uncovered = present.assignments.count(listed => listed.covers.is_empty())
  SuggestionsView {
    keys: present.journeys.map(journey => {
      KeyView {
        label: journey.key.label,
        holder: state.person(journey.holder_for(duty)).name,
        kept: journey.key.is_kept,
      }
    }),
    people: best_first(helpers(state, callout.outlook_at(state, now), duty, uncovered), at),
  }
}

fn best_first(people: [Suggestion], at: Moment) -> List<Suggestion> {
  claim every offered in result { people.has(offered) }

  people.sorted_by(it => {
    distance = it.otherwise_at.map(time => max(time - at, at - time))
    (it.uncovered, distance is none, distance else 0s, it.handovers, unicode.name_key(it.person))
  })
}

fn helpers(state: State, outlook: Outlook, duty: Duty, uncovered: Int) -> List<Suggestion> {
  // Each is someone who can be booked, and says what the plan would then be.
  claim every offered in result {
    offered.uncovered < uncovered and any person: Text {
      callout_routes.refusal(state, outlook, Callout { person, duty }) is none
        and offered.person == state.people.row(person)?.name
        and keeps_promise(plan_with(state, outlook.now, Callout { person, duty }), duty.at, offered)
    }
  }

  state.people.all().keys().filter_map(person => {
    suggestion(state, outlook, Callout { person, duty }, uncovered)
  })
}

spec fn keeps_promise(shown: PlanView, at: Moment, offered: Suggestion) -> Bool {
  shown.uncovered == offered.uncovered
    and shown.handovers.size == offered.handovers
    and any listed in shown.duties { listed.at == at and not listed.uncovered }
}

// Returns none unless this can be booked, covers its duty, and leaves fewer than `uncovered`.
fn suggestion(state: State, outlook: Outlook, booked: Callout, uncovered: Int) -> Suggestion? {
  claim if result is some(offered) {
    callout_routes.refusal(state, outlook, booked) is none
      and offered.person == state.people.row(booked.person)?.name
      and keeps_promise(plan_with(state, outlook.now, booked), booked.duty.at, offered)
      and offered.uncovered < uncovered
  }

  if callout_routes.refusal(state, outlook, booked) is not none { return none }

  shown = plan_with(state, outlook.now, booked)
  is_covered = shown.duties.any(listed => listed.at == booked.duty.at and not listed.uncovered)
  if not is_covered or shown.uncovered >= uncovered { return none }

  Suggestion {
    person: state.person(booked.person).name,
    uncovered: shown.uncovered,
    handovers: shown.handovers.size,
    otherwise_at: otherwise_at(outlook, booked),
  }
}

fn plan_with(state: State, now: Moment, booked: Callout) -> PlanView {
  // Every table is named, so that a new one can't be forgotten. A plan is proved not to depend on
  // the alarm codes, and leaving them out shows that suggestions don't either.
  State {
    people,
    keys,
    history,
    retirements,
    shifts,
    absences,
    callouts: booked_already,
    alarm_codes: _,
  } = state

  var trial = State {
    people: copy people,
    keys: copy keys,
    history: copy history,
    retirements: copy retirements,
    shifts: copy shifts,
    absences: copy absences,
    callouts: copy booked_already,
  }

  // allow(lost-edit): this booking is only a trial
  trial.callouts.insert("trial", booked)
  plan_routes.current_plan(trial, now)
}

// Nothing calls this. It proves that the copy gives the plan that the stored data would.
pub fn trial_is_faithful(edit state: State, now: Moment, booked: Callout) -> ProofOnly<Bool> {
  claim result

  promised = plan_with(state, now, booked)
  state.callouts.insert("trial", booked)
  proof_only(identical(promised, plan_routes.current_plan(state, now)))
}

// Their next arrival on the day of an opening, or their last departure on the day of a closing.
fn otherwise_at(outlook: Outlook, booked: Callout) -> Moment? {
  (opens, closes) = outlook.day_of(booked.duty)

  // Someone comes and goes just when a restaurant with only their shifts would open and close.
  own = rota.duties(outlook.rota.shifts.filter(shift => shift.person == booked.person))
  times = own
    .filter(it => it.kind == booked.duty.kind and max(opens, outlook.now) <= it.at <= closes)
    .map(it => it.at)
  if booked.duty.kind is :opening { times.min() } else { times.max() }
}
