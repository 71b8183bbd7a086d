// Who is at work when.

// A shift includes its first and last moments, so two people meet if one arrives just as the other
// leaves.
pub data Shift { person: Text, starts: Moment, ends: Moment } where starts < ends

// How early or late someone may be for an opening or a closing.
pub const leeway = 30m

pub type DutyKind = opening | closing
pub data Duty { kind: DutyKind, at: Moment }

// Whoever is first in opens, and whoever is last out locks up. The duties are in order of time.
pub fn duties(shifts: [Shift]) -> List<Duty> {
  claim every shift in shifts {
    if finds_nobody_in(shifts, shift) { result.has(Duty { kind: :opening, at: shift.starts }) }
  }

  claim every shift in shifts {
    if leaves_nobody_in(shifts, shift) { result.has(Duty { kind: :closing, at: shift.ends }) }
  }

  claim every duty in result { is_real_duty(shifts, duty) }
  claim every i in 0..result.size {
    every j in 0..i { result[j].at < result[i].at }
  }

  var found = List<Duty>()
  for shift in shifts {
    invariant every duty in found { is_real_duty(shifts, duty) }
    invariant every i in 0..found.size {
      every j in 0..i { found[j].at != found[i].at }
    }

    if shifts.all(other => other.starts >= shift.starts or other.ends < shift.starts) {
      found.push_unique(Duty { kind: :opening, at: shift.starts })
    }

    if shifts.all(other => other.ends <= shift.ends or other.starts > shift.ends) {
      found.push_unique(Duty { kind: :closing, at: shift.ends })
    }
  }

  found.sorted_by(duty => duty.at)
}

pub spec fn finds_nobody_in(shifts: [Shift], shift: Shift) -> Bool {
  not any other in shifts { other.starts < shift.starts <= other.ends }
}

pub spec fn leaves_nobody_in(shifts: [Shift], shift: Shift) -> Bool {
  not any other in shifts { other.starts <= shift.ends < other.ends }
}

// Someone arrives at an empty restaurant just then, or leaves it empty.
pub spec fn is_real_duty(shifts: [Shift], duty: Duty) -> Bool {
  any shift in shifts {
    match duty.kind {
      :opening => shift.starts == duty.at and finds_nobody_in(shifts, shift)
      :closing => shift.ends == duty.at and leaves_nobody_in(shifts, shift)
    }
  }
}

// A call-out that counts. For its `hours`, its person is at work as far as handovers go.
pub data Visit { duty: Duty, hours: Shift }

// For those who are `leaving`, their last shift here is their final one. Someone who has resigned
// isn't among them while they can still expect more shifts.
pub data Rota { shifts: List<Shift>, trusted: Set<Text>, leaving: Set<Text> }

// Whether this person can do the duty, if they have a key. Whoever locks up takes the key home, so
// nobody can do that at the end of their final shift.
pub fn Rota.can_do(self, person: Str, duty: Duty) -> Bool {
  claim result
    == (@trusted.has(person)
      and is_at_door(@shifts, person, duty)
      and (duty.kind is :opening or not is_gone_for_good(self, person, duty.at)))

  if not @trusted.has(person) { return false }

  match duty.kind {
    :opening => @shifts.any(shift => shift.starts == duty.at and shift.person == person)
    :closing => @shifts.any(shift => shift.ends == duty.at and shift.person == person)
      and (not @leaving.has(person)
        or @shifts.any(shift => shift.starts > duty.at and shift.person == person))
  }
}

pub spec fn is_gone_for_good(rota: Rota, person: Str, after: Moment) -> Bool {
  rota.leaving.has(person) and every shift in rota.shifts {
    if shift.person == person { shift.starts <= after }
  }
}

pub spec fn is_at_door(shifts: [Shift], person: Str, duty: Duty) -> Bool {
  any shift in shifts {
    shift.person == person
      and duty.at == if duty.kind is :opening { shift.starts } else { shift.ends }
  }
}

pub fn Rota.is_empty_at(self, time: Moment) -> Bool {
  @shifts.all(shift => time < shift.starts or shift.ends < time)
}

pub fn Rota.is_at_work(self, person: Str, from: Moment, until: Moment) -> Bool {
  claim result == works_through(@shifts, person, from, until)

  @shifts.any(shift => shift.starts <= from and until <= shift.ends and shift.person == person)
}

pub spec fn works_through(shifts: [Shift], person: Str, from: Moment, until: Moment) -> Bool {
  any shift in shifts {
    shift.person == person and shift.starts <= from and until <= shift.ends
  }
}

// Whether a key may stay with this person after all of the shifts that have been entered.
pub fn Rota.may_keep_key(self, person: Str) -> Bool {
  @trusted.has(person) and not @leaving.has(person)
}
