// Who is at work when.

// A shift includes its first and last moments, so two people meet if one arrives just as the other
// leaves.
pub data Shift { person: Text, starts: Moment, ends: Moment } where starts < ends

pub const longest_shift = 24h
pub const callout_length = 15m

// How early or late someone may be for an opening or a closing.
pub const leeway = 30m

pub type DutyKind = opening | closing
pub data Duty { kind: DutyKind, at: Moment }

// Whoever is first in opens, and whoever is last out locks up. The duties are in order of time.
pub fn duties(shifts: [Shift]) -> List<Duty> {
  claim every shift in shifts {
    if finds_nobody_in(shifts, shift) { result.has(Duty { kind: :opening, at: shift.starts }) }
  }

  claim every shift in shifts {
    if leaves_nobody_in(shifts, shift) { result.has(Duty { kind: :closing, at: shift.ends }) }
  }

  claim every duty in result { is_real_duty(shifts, duty) }
  claim every i in 0..result.size {
    every j in 0..i { result[j].at < result[i].at }
  }

  var found = List<Duty>()
  for shift in shifts {
    invariant every duty in found { is_real_duty(shifts, duty) }
    invariant every i in 0..found.size {
      every j in 0..i { found[j].at != found[i].at }
    }

    if shifts.all(other => other.starts >= shift.starts or other.ends < shift.starts) {
      found.push_unique(Duty { kind: :opening, at: shift.starts })
    }

    if shifts.all(other => other.ends <= shift.ends or other.starts > shift.ends) {
      found.push_unique(Duty { kind: :closing, at: shift.ends })
    }
  }

  found.sorted_by(duty => duty.at)
}

pub spec fn finds_nobody_in(shifts: [Shift], shift: Shift) -> Bool {
  not any other in shifts { other.starts < shift.starts <= other.ends }
}

pub spec fn leaves_nobody_in(shifts: [Shift], shift: Shift) -> Bool {
  not any other in shifts { other.starts <= shift.ends < other.ends }
}

// Someone arrives at an empty restaurant just then, or leaves it empty.
pub spec fn is_real_duty(shifts: [Shift], duty: Duty) -> Bool {
  any shift in shifts {
    match duty.kind {
      :opening => shift.starts == duty.at and finds_nobody_in(shifts, shift)
      :closing => shift.ends == duty.at and leaves_nobody_in(shifts, shift)
    }
  }
}

// A call-out that counts, and so hasn't lapsed. For its `hours`, its person is at work as far as
// handovers go.
pub data CountedCallout { duty: Duty, hours: Shift }

// For those who are `leaving`, their last shift here is their final one. Someone who has resigned
// isn't among them while they can still expect more shifts.
pub data Rota {
  shifts: List<Shift>,
  trusted: Set<Text>,
  leaving: Set<Text>,
  callouts: List<CountedCallout> = [],  // These aren't among the shifts, so they make no duties.
}

// Whether this person can do the duty, if they have a key. Whoever locks up takes the key home, so
// nobody can do that at the end of their final shift.
pub fn Rota.can_do(self, person: Str, duty: Duty) -> Bool {
  claim result
    == (@trusted.has(person)
      and (is_at_door(@shifts, person, duty) or is_called_out(@callouts, person, duty))
      and (duty.kind is :opening or not is_gone_for_good(self, person, duty.at)))

  if not @trusted.has(person) { return false }

  is_called = @callouts.any(counted => counted.duty == duty and counted.hours.person == person)
  match duty.kind {
    :opening =>
      is_called or @shifts.any(shift => shift.starts == duty.at and shift.person == person)
    :closing => (is_called
        or @shifts.any(shift => shift.ends == duty.at and shift.person == person))
      and (not @leaving.has(person)
        or @shifts.any(shift => shift.starts > duty.at and shift.person == person))
  }
}

pub spec fn is_gone_for_good(rota: Rota, person: Str, after: Moment) -> Bool {
  rota.leaving.has(person) and every shift in rota.shifts {
    if shift.person == person { shift.starts <= after }
  }
}

pub spec fn is_at_door(shifts: [Shift], person: Str, duty: Duty) -> Bool {
  any shift in shifts {
    shift.person == person
      and duty.at == if duty.kind is :opening { shift.starts } else { shift.ends }
  }
}

pub spec fn is_called_out(callouts: [CountedCallout], person: Str, duty: Duty) -> Bool {
  any counted in callouts { counted.hours.person == person and counted.duty == duty }
}

pub fn Rota.is_empty_at(self, time: Moment) -> Bool {
  @shifts.all(shift => time < shift.starts or shift.ends < time)
}

pub fn Rota.is_at_work(self, person: Str, from: Moment, until: Moment) -> Bool {
  claim result == works_through(self, person, from, until)

  @shifts.any(shift => shift.includes(person, from, until))
    or (@callouts.any(counted => counted.hours.includes(person, from, until))
      and @stays_open(from, until))
}

fn Shift.includes(self, person: Str, from: Moment, until: Moment) -> Bool {
  @starts <= from and until <= @ends and @person == person
}

fn Rota.stays_open(self, from: Moment, until: Moment) -> Bool {
  claim result == has_no_duty_between(@shifts, from, until)

  @shifts.all(shift => {
    may_open = from < shift.starts <= until
    may_close = from <= shift.ends < until
    (not may_open or @shifts.any(other => other.starts < shift.starts <= other.ends))
      and (not may_close or @shifts.any(other => other.starts <= shift.ends < other.ends))
  })
}

// A shift keeps the restaurant open by itself, but a call-out doesn't.
pub spec fn works_through(rota: Rota, person: Str, from: Moment, until: Moment) -> Bool {
  has_shift = any shift in rota.shifts {
    shift.person == person and shift.starts <= from and until <= shift.ends
  }

  has_callout = any counted in rota.callouts {
    counted.hours.person == person and counted.hours.starts <= from and until <= counted.hours.ends
  }

  has_shift or (has_callout and has_no_duty_between(rota.shifts, from, until))
}

// The restaurant may open at `from` and close at `until`, but does neither in between.
pub spec fn has_no_duty_between(shifts: [Shift], from: Moment, until: Moment) -> Bool {
  every shift in shifts {
    not (from < shift.starts <= until and finds_nobody_in(shifts, shift))
      and not (from <= shift.ends < until and leaves_nobody_in(shifts, shift))
  }
}

// Whether this person has no shift that goes on after `time`, and can't expect any.
pub fn Rota.has_finished_by(self, person: Str, time: Moment) -> Bool {
  @leaving.has(person) and not @shifts.any(shift => shift.ends > time and shift.person == person)
}

// Whether a key may stay with this person after all of the shifts that have been entered.
pub fn Rota.may_keep_key(self, person: Str) -> Bool {
  @trusted.has(person) and not @leaving.has(person)
}
