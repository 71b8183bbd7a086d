// Proves that the replies to GETs don't depend on what their caller mustn't know. Nothing calls
// this code. Each GET's handler only passes its inputs to the function that's named here.
import error
import ./absence { Absence }
import ./absence_routes
import ./alarm_routes
import ./callout_routes
import ./key_routes
import ./people_routes
import ./plan_routes
import ./shift_routes
import ./state { AlarmCode, Person, State }
import ./suggestion_routes

// Every GET route that reads the stored data. Add a case for each new one.
pub type Get =
  | me
  | key_list
  | history(label: Text, cursor: Text)
  | shift_list
  | plan
  | own_alarm
  | staff_list
  | absence_list
  | callout_list
  | who_to_ring(at: Moment)

type Reply =
  | person(people_routes.PersonView)
  | key_list(key_routes.KeysView)
  | history(key_routes.HistoryView)
  | shift_list(shift_routes.ShiftsView)
  | plan(plan_routes.PlanView)
  | own_alarm(alarm_routes.AlarmView)
  | staff_list(people_routes.PeopleView)
  | absence_list(absence_routes.AbsencesView)
  | callout_list(callout_routes.CalloutsView)
  | who_to_ring(suggestion_routes.SuggestionsView)
  | refused(error.Error)

fn reply_to(state: State, viewer: Str, now: Moment, get: Get) -> Reply {
  match get {
    :me => :person(people_routes.own_entry(state, viewer))
    :key_list => :key_list(key_routes.listing(state))
    :history(label, cursor) => :history(
      key_routes.history_page(state, label, cursor) catch refusal { return :refused(refusal) }
    )
    :shift_list => :shift_list(shift_routes.listing(state, now))
    :plan => :plan(plan_routes.current_plan(state, now))
    :own_alarm => :own_alarm(alarm_routes.own_alarm(state, viewer, now))
    :staff_list => :staff_list(people_routes.listing(state))
    :absence_list => :absence_list(absence_routes.listing(state, now))
    :callout_list => :callout_list(callout_routes.listing(state, now))
    :who_to_ring(at) => :who_to_ring(suggestion_routes.for_duty_at(state, now, at) catch refusal {
      return :refused(refusal)
    })
  }
}

// Setting, changing or cancelling someone else's alarm code changes no reply, even a manager's.
pub fn alarm_code_changes_no_reply(
  edit state: State,
  viewer: Str,
  now: Moment,
  get: Get,
  owner: Str,
  new_code: AlarmCode?,
) -> ProofOnly<Bool> fails nothing {
  claim result

  if viewer == owner { return proof_only(true) }

  before = reply_to(state, viewer, now, get)
  if new_code is some(code) {
    state.alarm_codes.put(owner, code)
  } else {
    state.alarm_codes.remove(owner)
  }

  after = reply_to(state, viewer, now, get)
  proof_only(identical(before, after))
}

// An absence shows only in the plan, in the alarm times that follow from it, and in the manager's
// lists of absences, call-outs and who to ring.
pub fn absence_changes_no_other_reply(
  edit state: State,
  viewer: Str,
  now: Moment,
  get: Get,
  id: Str,
  new_absence: Absence?,
) -> ProofOnly<Bool> fails nothing {
  claim result

  if get is :plan | :own_alarm | :absence_list | :callout_list | :who_to_ring(_) {
    return proof_only(true)
  }

  before = reply_to(state, viewer, now, get)
  if new_absence is some(away) { state.absences.put(id, away) } else { state.absences.remove(id) }
  after = reply_to(state, viewer, now, get)
  proof_only(identical(before, after))
}

// Whether someone else is trusted or leaving shows only in the plan and the alarm times too, and in
// the manager's lists of staff, call-outs and who to ring.
pub fn standing_changes_no_other_reply(
  edit state: State,
  viewer: Str,
  now: Moment,
  get: Get,
  id: Str,
  is_trusted: Bool,
  leaves_at: Moment?,
  more_shifts: Bool,
) -> ProofOnly<Bool> fails nothing {
  claim result

  if viewer == id or get is :plan | :own_alarm | :staff_list | :callout_list | :who_to_ring(_) {
    return proof_only(true)
  }

  person = state.people.get(id) else return proof_only(true)
  before = reply_to(state, viewer, now, get)
  state.people.put(id, Person { ..person, is_trusted, leaves_at, more_shifts })
  after = reply_to(state, viewer, now, get)
  proof_only(identical(before, after))
}
