// When a call-out counts, and how long it lasts. That's worked out from the facts whenever someone
// asks, so one that has lapsed counts again if they change back.
import ./absence { Absence, is_missed }
import ./look_back
import ./rota { callout_length, CountedCallout, Duty, is_real_duty, leeway, Rota, Shift }
import ./state { Callout, State }
import ./stored_rota { rota_at }

// The booked call-outs that count, by time and then name.
pub fn all_counted(state: State, now: Moment) -> List<CountedCallout> {
  claim every counted in result {
    any id: Text {
      state.callouts.row(id) is some(booked) and outlook_at(state, now).counted(booked) == counted
    }
  }

  claim every id: Text {
    if state.callouts.row(id) is some(booked)
        and outlook_at(state, now).counted(booked) is some(counted) {
      result.has(counted)
    }
  }

  current = state.current_callouts(now)
  if current.is_empty() { return [] }

  outlook = outlook_at(state, now)
  current.filter_map(((_, booked)) => outlook.counted(booked))
}

// What call-outs are judged by.
pub type Outlook {
  pub readonly now: Moment,
  pub readonly rota: Rota,
  pub readonly duties: List<Duty>,
  pub readonly absences: List<Absence>,
}
  claim every duty: Duty { @duties.has(duty) == is_real_duty(@rota.shifts, duty) }
  claim every i in 0..@duties.size {
    every j in 0..i { @duties[j].at < @duties[i].at }
  }

pub fn outlook_at(state: State, now: Moment) -> Outlook {
  claim result.now == now and identical(result.rota, rota_at(state, now, look_back.for_callouts))

  // It has every absence that could overlap a call-out for one of the plan's duties.
  claim every away: Absence {
    result.absences.has(away)
      == (away.until >= now - 45m and any id: Text { state.absences.row(id) == away })
  }

  // No call-out that could count began any earlier.
  since = now - look_back.for_callouts.shifts
  worked = rota_at(state, now, look_back.for_callouts)
  Outlook {
    now,
    rota: worked,
    duties: rota.duties(worked.shifts),
    absences: state.absences_ending_from(since).map(((_, away)) => away),
  }
}

// Returns none if the call-out has lapsed.
pub fn Outlook.counted(self, booked: Callout) -> CountedCallout? {
  claim if result is some(counted) {
    counted.duty == booked.duty
      and are_its_hours(self, booked, counted.hours)
      and counts(self, booked.duty, counted.hours)
  }

  claim every hours: Shift {
    if are_its_hours(self, booked, hours) and counts(self, booked.duty, hours) {
      result is not none
    }
  }

  Callout { person, duty } = booked
  if duty.at < @now - leeway or not @duties.has(duty) { return none }
  if not @rota.trusted.has(person) { return none }

  (opens, closes) = @day_of(duty)
  hours = match duty.kind {
    :opening => Shift { person, starts: opens, ends: min(opens + callout_length, closes) }
    :closing => Shift { person, starts: max(closes - callout_length, opens), ends: closes }
  }

  is_absent = @absences.any(away => {
    away.person == person and away.from < hours.ends and hours.starts < away.until
  })

  if is_absent or @rota.has_finished_by(person, hours.ends) {
    none
  } else {
    CountedCallout { duty, hours }
  }
}

// They run inward from the duty for 15 minutes, or until the next duty if that's nearer.
spec fn are_its_hours(outlook: Outlook, booked: Callout, hours: Shift) -> Bool {
  (at_door, far_end) = if booked.duty.kind is :opening {
    (hours.starts, hours.ends)
  } else {
    (hours.ends, hours.starts)
  }

  hours.person == booked.person
    and at_door == booked.duty.at
    and hours.ends - hours.starts <= 15m
    and (hours.ends - hours.starts == 15m or any other in outlook.duties { other.at == far_end })
    and not any other in outlook.duties { hours.starts < other.at < hours.ends }
}

spec fn counts(outlook: Outlook, duty: Duty, hours: Shift) -> Bool {
  Rota { shifts, trusted, leaving, .. } = outlook.rota
  has_later_shift = any shift in shifts { shift.person == hours.person and hours.ends < shift.ends }
  is_real_duty(shifts, duty)
    and outlook.now <= duty.at + 30m
    and trusted.has(hours.person)
    and (not any away in outlook.absences { is_missed(hours, away) })
    and (has_later_shift or not leaving.has(hours.person))
}

// When the restaurant opens and closes on the day of one of its duties.
pub fn Outlook.day_of(self, duty: Duty) -> (Moment, Moment) {
  claim result.0 < result.1 and duty.at == if duty.kind is :opening { result.0 } else { result.1 }
  claim any other in @duties {
    other.at == if duty.kind is :opening { result.1 } else { result.0 }
  }

  claim every other in @duties { other.at <= result.0 or result.1 <= other.at }

  match duty.kind {
    :opening => (
      duty.at,
      @duties.first_where(next => next.at > duty.at)?.at else panic("a closing follows it"),
    )
    :closing => (
      @duties.last_where(last => last.at < duty.at)?.at else panic("it follows an opening"),
      duty.at,
    )
  }
}
