// Reads the rota from the stored rows: who will really work when, and who is trusted or leaving.
import ./absence { is_missed, is_part_of, is_within }
import ./look_back { LookBack }
import ./rota { Rota, Shift }
import ./state { State }

// It has no call-outs, since those are judged by it.
pub fn rota_at(state: State, now: Moment, back: LookBack) -> Rota {
  claim every id: Text {
    result.trusted.has(id) == (state.people.row(id) is some(person) and person.may_carry_key(now))
      and result.leaving.has(id) == is_last_shift_final(state, now, id)
  }

  // The shifts are the entered ones, less absences and any time after a resignation.
  claim every part in result.shifts { will_be_worked(state, now, back, part) }
  claim every stretch: Shift {
    if will_be_worked(state, now, back, stretch) { is_within(stretch, result.shifts) }
  }

  horizon = horizon_at(state, now)
  var trusted = Set<Text>(), leaving = Set<Text>()
  for (id, person) in state.people.all().to_list() {
    if person.may_carry_key(now) { trusted.add(id) }
    if person.has_final_shift(horizon) { leaving.add(id) }
  }

  entered = state.shifts_ending_from(now - back.shifts)
    .filter_map(((_, shift)) => state.before_leaving(shift))
  absences = state.absences_ending_from(now - back.absences).map(((_, away)) => away)
  Rota { shifts: absence.attended(entered, absences), trusted, leaving }
}

// The end of anyone's last entered shift, or now if that's later.
fn horizon_at(state: State, now: Moment) -> Moment {
  claim now <= result
  claim every id: Text {
    if state.shifts.row(id) is some(shift) { shift.ends <= result }
  }

  claim result == now or any id: Text { state.shifts.row(id)?.ends == result }

  var horizon = now
  for (_, shift) in state.shifts_ending_from(now) { horizon = max(horizon, shift.ends) }

  horizon
}

// They've resigned, and either weren't promised more shifts, or leave seven days or less after now
// or after the end of anyone's entered shift.
pub spec fn is_last_shift_final(state: State, now: Moment, id: Str) -> Bool {
  person = state.people.row(id) else return false
  leaves_at = person.leaves_at else return false
  not person.more_shifts or leaves_at <= now + 24h * 7 or any shift_id: Text {
    state.shifts.row(shift_id) is some(shift) and leaves_at <= shift.ends + 24h * 7
  }
}

spec fn will_be_worked(state: State, now: Moment, back: LookBack, stretch: Shift) -> Bool {
  is_entered = any (_, shift) in state.shifts_ending_from(now - back.shifts) {
    is_part_of(stretch, shift)
  }

  is_absent = any (_, away) in state.absences_ending_from(now - back.absences) {
    is_missed(stretch, away)
  }

  has_left = state.people.row(stretch.person)?.leaves_at is some(time) and time < stretch.ends
  is_entered and not is_absent and not has_left
}
