// The days that were entered, but that nobody is left to work. Entered shifts that overlap or touch
// make a *stretch*, which is *deserted* if nobody works any part of it.
import ./absence { is_missed, is_part_of }
import ./look_back
import ./rota { Duty, leeway, Shift }
import ./state { State }

// The openings and closings of the deserted stretches, until half an hour after each.
pub fn duties(state: State, now: Moment) -> List<Duty> {
  claim every opens: Moment {
    every closes: Moment {
      if is_deserted_day(state, opens, closes) { has_day(result, opens, closes, now) }
    }
  }

  entered = entered_duties(state, now)
  var found = List<Duty>()
  for index, duty in entered {
    invariant every opens: Moment {
      every closes: Moment {
        if is_deserted_day(state, opens, closes) {
          every done in entered[..index] {
            if now - 30m <= done.at and opens <= done.at <= closes { found.has(done) }
          }
        }
      }
    }

    if duty.at >= now - leeway and is_deserted(state, closing_of(entered, duty)) {
      found.push(duty)
    }
  }

  found
}

fn entered_duties(state: State, now: Moment) -> List<Duty> {
  claim every opens: Moment {
    every closes: Moment {
      if is_entered_day(state, opens, closes) { has_day(result, opens, closes, now) }
    }
  }

  claim every i in 0..result.size {
    every j in 0..i { result[j].at < result[i].at }
  }

  rota.duties(state.shifts_ending_from(now - look_back.for_plan.shifts).map(((_, shift)) => shift))
}

// When the stretch that has this duty closes.
fn closing_of(entered: [Duty], duty: Duty) -> Moment {
  proved require every i in 0..entered.size {
    every j in 0..i { entered[j].at < entered[i].at }
  }

  claim duty.at <= result
  claim every other in entered {
    if other.kind is :closing and duty.at <= other.at { result <= other.at }
  }

  entered.first_where(next => next.kind is :closing and next.at >= duty.at)?.at
    else panic("each opening is followed by a closing")
}

// A part that's over counts too, so this reads back from the stretch's closing through the stored
// shifts. It stops at the first that's worked, since a restaurant may never have closed.
fn is_deserted(state: State, closes: Moment) -> Bool {
  claim every from: Moment {
    if from <= closes and is_shut_before(state, from) and nobody_works(state, from, closes) {
      result
    }
  }

  var opens = closes
  for row in state.shifts.all_by(it => it.end).through(closes).reversed() {
    invariant every from: Moment {
      if from <= closes and is_shut_before(state, from) { from <= opens }
    }

    shift = row.value()
    if shift.ends < opens { break }
    if is_partly_worked(state, shift) { return false }
    opens = min(opens, shift.starts)
  }

  true
}

fn is_partly_worked(state: State, entered: Shift) -> Bool {
  claim if result {
    any part: Shift { is_part_of(part, entered) and is_free_for(state, part) }
  }

  shift = state.before_leaving(entered) else return false
  own = state.absences.all_by(it => it.person_and_end).under(shift.person)
  absences = own.after((shift.person, shift.starts)).values()
  prove every id: Text {
    if state.absences.row(id) is some(away)
        and away.person == shift.person
        and shift.starts < away.until {
      absences.has(away)
    }
  }

  parts = absence.attended([shift], absences)
  prove if parts.first() is some(part) { is_part_of(part, entered) and is_free_for(state, part) }
  not parts.is_empty()
}

spec fn has_day(listed: [Duty], opens: Moment, closes: Moment, now: Moment) -> Bool {
  (opens < now - 30m or listed.has(Duty { kind: :opening, at: opens }))
    and (closes < now - 30m or listed.has(Duty { kind: :closing, at: closes }))
}

pub spec fn is_deserted_day(state: State, opens: Moment, closes: Moment) -> Bool {
  is_entered_day(state, opens, closes) and nobody_works(state, opens, closes)
}

// By the shifts as they were entered, the restaurant opens and closes at these times.
spec fn is_entered_day(state: State, opens: Moment, closes: Moment) -> Bool {
  opens < closes
    and is_shut_before(state, opens)
    and is_shut_after(state, closes)
    and (any id: Text { state.shifts.row(id)?.starts == opens })
    and (any id: Text { state.shifts.row(id)?.ends == closes })
}

spec fn is_shut_before(state: State, time: Moment) -> Bool {
  every id: Text {
    if state.shifts.row(id) is some(shift) { not (shift.starts < time <= shift.ends) }
  }
}

spec fn is_shut_after(state: State, time: Moment) -> Bool {
  every id: Text {
    if state.shifts.row(id) is some(shift) { not (shift.starts <= time < shift.ends) }
  }
}

// For each part of each shift between these times, its person is absent or has left.
spec fn nobody_works(state: State, from: Moment, until: Moment) -> Bool {
  every id: Text {
    if state.shifts.row(id) is some(shift) and from <= shift.starts and shift.ends <= until {
      every part: Shift {
        if is_part_of(part, shift) { not is_free_for(state, part) }
      }
    }
  }
}

spec fn is_free_for(state: State, part: Shift) -> Bool {
  is_absent = any id: Text {
    state.absences.row(id) is some(away) and is_missed(part, away)
  }

  has_left = state.people.row(part.person)?.leaves_at is some(time) and time < part.ends
  not is_absent and not has_left
}
