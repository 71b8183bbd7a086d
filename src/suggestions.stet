// The route that says who to ring for a duty. Each person is tried by booking them in a copy of the
// stored data and asking for its plan, so what's promised is what a real booking gives.
import error
import json { Json }
import unicode
import server/http { Request }
import server/slots
import server/verbs { Verbs }
import ./access { Manager }
import ./callout { Outlook }
import ./callouts
import ./keys { KeyView }
import ./plan
import ./plans { PlanView }
import ./rota { Duty }
import ./state { Callout, database, State }

pub fn add_routes(edit router: http.Router<Text>) {
  // At the quotas, this makes 31 plans. Other requests are served during `database.read`, so there
  // it may use 40 times its `cpu`.
  router.with(http.Options { time_limit: 3m, cpu: 5s }, group => {
    group.read("GET /callouts/suggestions", show)
  })
}

pub data Suggestion { person: Text, uncovered: Int, handovers: Int, otherwise_at: Moment? }
Suggestion is Json { writes_null = true }

pub data SuggestionsView is Json { keys: List<KeyView>, people: List<Suggestion> }

data Asked is http.Query { at: Moment }

// Suggestions take turns among themselves, so they use up none of the staff's turns for a plan.
fn show(_: Manager, request: Request, asked: Asked) -> SuggestionsView {
  slots.run_when_free("suggestions", () => 1, 25s, () => {
    now = Clock.now()
    database.read(request, state => for_duty_at(state, now, asked.at))
  }) else fail error.new(429, "too many suggestions are being asked for", code: "busy")
}

pub fn for_duty_at(state: State, now: Moment, at: Moment) -> SuggestionsView {
  present = plan.make(plans.facts_at(state, now))
  duty = present.assignments.first_where(listed => listed.duty.at == at)?.duty
    else fail error.new(404, "the plan has no duty at that time", code: "no_such_duty")

  uncovered = present.assignments.count(listed => listed.covers.is_empty())
  outlook = callout.outlook_at(state, now)
  people = state.people.all().keys().filter_map(person => {
    suggestion(state, outlook, Callout { person, duty }, uncovered)
  })

  SuggestionsView {
    keys: present.journeys.map(journey => {
      KeyView { label: journey.key, holder: state.person(journey.holder_for(duty)).name }
    }),
    people: people.sorted_by(
      it => (
        it.uncovered,
        it.otherwise_at is none,
        it.otherwise_at.map(time => max(time - at, at - time)) else 0s,
        it.handovers,
        unicode.name_key(it.person),
      )
    ),
  }
}

// Returns none unless this can be booked, covers its duty, and leaves fewer than `uncovered` in
// all.
fn suggestion(state: State, outlook: Outlook, booked: Callout, uncovered: Int) -> Suggestion? {
  if callouts.refusal(state, outlook, booked) is not none { return none }

  shown = plan_with(state, outlook.now, booked)
  is_covered = shown.duties.any(listed => listed.at == booked.duty.at and not listed.uncovered)
  if not is_covered or shown.uncovered >= uncovered { return none }

  Suggestion {
    person: state.person(booked.person).name,
    uncovered: shown.uncovered,
    handovers: shown.handovers.size,
    otherwise_at: otherwise_at(outlook, booked),
  }
}

fn plan_with(state: State, now: Moment, booked: Callout) -> PlanView {
  var trial = copy state

  // allow(lost-edit): this booking is only a trial
  trial.callouts.insert("trial", booked)
  plans.current_plan(trial, now)
}

// Their next arrival on the day of an opening, or their last departure on the day of a closing.
fn otherwise_at(outlook: Outlook, booked: Callout) -> Moment? {
  (opens, closes) = outlook.day_of(booked.duty)

  // Someone comes and goes just when a restaurant with only their shifts would open and close.
  own = rota.duties(outlook.rota.shifts.filter(shift => shift.person == booked.person))
  times = own
    .filter(it => it.kind == booked.duty.kind and max(opens, outlook.now) <= it.at <= closes)
    .map(it => it.at)
  if booked.duty.kind is :opening { times.min() } else { times.max() }
}
