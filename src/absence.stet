// Sick calls. The shifts stay as they were entered, and absences are taken out of them when a plan
// is made. So a mistaken call can be withdrawn, and entering a shift again doesn't undo a real one.
import ./rota { Shift }

pub data Absence { person: Text, from: Moment, until: Moment } where from < until

// The parts of the shifts that will really be worked.
pub fn attended(shifts: [Shift], absences: [Absence]) -> List<Shift> {
  claim every part in result {
    every absence in absences { not is_missed(part, absence) }
  }

  // Nothing is added, and any stretch of a shift that no absence touches is kept in one piece.
  claim every part in result { is_within(part, shifts) }
  claim every stretch: Shift {
    if is_within(stretch, shifts)
        and every absence in absences { not is_missed(stretch, absence) } {
      is_within(stretch, result)
    }
  }

  var parts = copy shifts
  for absence in absences { parts = without(parts, absence) }

  parts
}

pub spec fn is_missed(shift: Shift, absence: Absence) -> Bool {
  shift.person == absence.person and absence.from < shift.ends and shift.starts < absence.until
}

pub spec fn is_within(part: Shift, shifts: [Shift]) -> Bool {
  any shift in shifts { is_part_of(part, shift) }
}

pub spec fn is_part_of(part: Shift, shift: Shift) -> Bool {
  part.person == shift.person and shift.starts <= part.starts and part.ends <= shift.ends
}

fn without(shifts: [Shift], absence: Absence) -> List<Shift> {
  claim every part in result { not is_missed(part, absence) and is_within(part, shifts) }

  claim every stretch: Shift {
    if is_within(stretch, shifts) and not is_missed(stretch, absence) { is_within(stretch, result) }
  }

  var parts = List<Shift>()
  for shift in shifts {
    if shift.person != absence.person {
      parts.push(shift)
      continue
    }

    if shift.starts < absence.from {
      parts.push(Shift { ..shift, ends: min(shift.ends, absence.from) })
    }

    if absence.until < shift.ends {
      parts.push(Shift { ..shift, starts: max(shift.starts, absence.until) })
    }
  }

  parts
}
