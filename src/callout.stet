// When a call-out counts, and how long it lasts. That's worked out from the facts whenever someone
// asks, so one that has lapsed counts again if they change back.
import ./absence { Absence }
import ./plans
import ./rota { Duty, leeway, Rota, Shift, Visit }
import ./state { Callout, State }

const length = 15m

// The booked call-outs that count, by time and then name.
pub fn visits(state: State, now: Moment) -> List<Visit> {
  current = state.current_callouts(now)
  if current.is_empty() { return [] }

  outlook = outlook_at(state, now)
  current.filter_map(((_, booked)) => outlook.visit(booked))
}

// What call-outs are judged by. `duties` are those of the rota's shifts.
pub data Outlook { now: Moment, rota: Rota, duties: List<Duty>, absences: List<Absence> }

// A call-out may begin before its duty, so this looks further back than a plan does. Otherwise one
// that an absence had made lapse could count again, once the plan had forgotten the absence.
pub fn outlook_at(state: State, now: Moment) -> Outlook {
  worked = plans.rota_at(state, now, since: now - length)
  Outlook {
    now,
    rota: worked,
    duties: rota.duties(worked.shifts),
    absences: state.current_absences(now - length).map(((_, away)) => away),
  }
}

// Returns none if the call-out has lapsed.
pub fn Outlook.visit(self, booked: Callout) -> Visit? {
  Callout { person, duty } = booked
  if duty.at < @now - leeway or not @duties.has(duty) { return none }
  if not @rota.trusted.has(person) { return none }

  (opens, closes) = @day_of(duty)
  hours = match duty.kind {
    :opening => Shift { person, starts: opens, ends: min(opens + length, closes) }
    :closing => Shift { person, starts: max(closes - length, opens), ends: closes }
  }

  is_absent = @absences.any(away => {
    away.person == person and away.from < hours.ends and hours.starts < away.until
  })

  if is_absent or @rota.has_finished_by(person, hours.ends) { none } else { Visit { duty, hours } }
}

// When the restaurant opens and closes on the day of one of its duties.
pub fn Outlook.day_of(self, duty: Duty) -> (Moment, Moment) {
  match duty.kind {
    :opening => (
      duty.at,
      @duties.first_where(next => next.at > duty.at)?.at else panic("a closing follows it"),
    )
    :closing => (
      @duties.last_where(last => last.at < duty.at)?.at else panic("it follows an opening"),
      duty.at,
    )
  }
}
