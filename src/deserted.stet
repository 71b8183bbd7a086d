// The days that were entered, but that nobody is left to work. Entered shifts that overlap or touch
// make a *stretch*, which is *deserted* if nobody works any part of it.
import ./absence
import ./rota { Duty, leeway, Shift }
import ./state { State }

// The openings and closings of the deserted stretches, until half an hour after each.
pub fn duties(state: State, now: Moment) -> List<Duty> {
  entered = rota.duties(state.current_shifts(now).map(((_, shift)) => shift))
  entered.filter(duty => {
    closing = entered.first_where(next => next.kind is :closing and next.at >= duty.at)
      else panic("each opening is followed by a closing")
    duty.at >= now - leeway and is_deserted(state, closing.at)
  })
}

// A part that's over counts too, so this reads back from the stretch's closing through the stored
// shifts. It stops at the first that's worked, since a restaurant may never have closed.
fn is_deserted(state: State, closes: Moment) -> Bool {
  var opens = closes
  for row in state.shifts.all_by(it => it.end).through(closes).reversed() {
    shift = row.value()
    if shift.ends < opens { break }
    if is_partly_worked(state, shift) { return false }
    opens = min(opens, shift.starts)
  }

  true
}

fn is_partly_worked(state: State, entered: Shift) -> Bool {
  shift = state.before_leaving(entered) else return false
  own = state.absences.all_by(it => it.person_and_end).under(shift.person)
  not absence.attended([shift], own.after((shift.person, shift.starts)).values()).is_empty()
}
