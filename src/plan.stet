// The plan. It's never saved, but worked out from the facts whenever someone asks, so it can't be
// out of date. A handover that nobody confirms in time is simply not among the facts.
import ./journey { can_be_made, has_key_for, Journey, KeyPlace }
import ./search
import ./rota {
  Duty, finds_nobody_in, is_gone_for_good, is_real_duty, leaves_nobody_in, leeway, Rota,
}

// `person` had the key until it was handed over or retired, in the last few minutes.
pub data RecentHolder { person: Text, key: Text, until: Moment }

pub data Facts {
  now: Moment,
  rota: Rota,
  keys: List<KeyPlace>,
  recent_holders: List<RecentHolder> = [],
  deserted: List<Duty> = [],  // The duties of days that were entered, but that nobody works.
}
  where every duty in deserted { rota.is_empty_at(duty.at) },
    every counted in rota.callouts {
      not rota.is_empty_at(counted.duty.at)
        and not rota.has_finished_by(counted.hours.person, counted.hours.ends)
    },
    every i in 0..deserted.size {
      every j in 0..i { deserted[j].at < deserted[i].at }
    }

pub data Cover { person: Text, key: Text }

// A duty belongs to everyone who covers it. The plan names the first, or flags it if there's none.
pub data Assignment { duty: Duty, covers: List<Cover> }

pub fn Assignment.belongs_to(self, person: Str) -> Bool {
  @covers.any(cover => cover.person == person)
}

// A key that no handover can get back from someone who mustn't keep it. The manager has to collect
// it by the time given, which is now if it can't wait.
pub data KeyToCollect { key: Text, holder: Text, by: Moment }

pub data Plan {
  journeys: List<Journey>,
  assignments: List<Assignment>,
  to_collect: List<KeyToCollect>,
}

pub fn make(facts: Facts) -> Plan {
  // Each key has one journey, which starts from its recorded holder, and can really be made.
  claim result.journeys.size == facts.keys.size
  claim every i in 0..facts.keys.size {
    result.journeys[i].key == facts.keys[i]
      and can_be_made(result.journeys[i], facts.rota, facts.now)
  }

  // A kept key is never handed over.
  claim every i, key in facts.keys { not key.is_kept or result.journeys[i].handovers.is_empty() }

  // No opening or closing is left out, until half an hour after its time.
  claim every shift in facts.rota.shifts {
    if shift.starts >= facts.now - 30m and finds_nobody_in(facts.rota.shifts, shift) {
      any listed in result.assignments { listed.duty == Duty { kind: :opening, at: shift.starts } }
    }
  }

  claim every shift in facts.rota.shifts {
    if shift.ends >= facts.now - 30m and leaves_nobody_in(facts.rota.shifts, shift) {
      any listed in result.assignments { listed.duty == Duty { kind: :closing, at: shift.ends } }
    }
  }

  // Nor is one of a day that nobody works, and those are all flagged.
  claim every duty in facts.deserted {
    if duty.at >= facts.now - 30m {
      any listed in result.assignments { listed.duty == duty and listed.covers.is_empty() }
    }
  }

  // Nothing else is listed, and each is listed once, in order of time.
  claim every listed in result.assignments {
    (is_real_duty(facts.rota.shifts, listed.duty) or facts.deserted.has(listed.duty))
      and listed.duty.at >= facts.now - 30m
  }

  claim every i in 0..result.assignments.size {
    every j in 0..i {
      result.assignments[j].duty.at < result.assignments[i].duty.at
    }
  }

  // A duty belongs to everyone who can do it and has a key for it, and to nobody else.
  claim every listed in result.assignments {
    are_right_covers(facts, result.journeys, listed.duty, listed.covers)
  }

  // Once its time has passed, they have to really have a key, or have had one since.
  claim every listed in result.assignments {
    if listed.duty.at < facts.now { are_right_late_covers(facts, listed.duty, listed.covers) }
  }

  // No key ends up with a leaver or with someone who isn't trusted, unless it stays where it is and
  // is to be collected. No other key is to be collected.
  claim every journey in result.journeys {
    if journey.handovers.last() is some(last) {
      not must_give_up_keys(facts.rota, last.receiver)
    } else if must_give_up_keys(facts.rota, journey.key.holder) {
      any wanted in result.to_collect { is_to_collect(wanted, journey) }
    }
  }

  claim every wanted in result.to_collect {
    must_give_up_keys(facts.rota, wanted.holder)
      and is_deadline(facts, wanted.holder, wanted.by)
      and any journey in result.journeys { is_to_collect(wanted, journey) }
  }

  // A leaver has no key once their final shift is over, however late each handover is made. And
  // nobody locks up as they leave for good.
  claim every journey in result.journeys {
    every made in 0..=journey.handovers.size {
      holder = if made == 0 { journey.key.holder } else { journey.handovers[made - 1].receiver }
      every time: Moment {
        if facts.now < time and is_past_final_shift(facts.rota, holder, time) {
          if made < journey.handovers.size {
            journey.handovers[made].latest < time
          } else {
            any wanted in result.to_collect { is_to_collect(wanted, journey) and wanted.by < time }
          }
        }
      }
    }
  }

  claim every listed in result.assignments {
    if listed.duty.kind is :closing {
      every cover in listed.covers {
        not is_gone_for_good(facts.rota, cover.person, listed.duty.at)
      }
    }
  }

  journeys = checked_journeys(facts)

  // Someone may be running late, so a duty stays in the plan for a while after its time.
  duties = all_duties(facts).filter(duty => duty.at >= facts.now - leeway)
  var assignments = List<Assignment>()
  for index, duty in duties {
    invariant assignments.size == index
    invariant every i in 0..index { assignments[i].duty == duties[i] }
    invariant every listed in assignments {
      if listed.duty.at < facts.now { are_right_late_covers(facts, listed.duty, listed.covers) }
    }

    assignments.push(Assignment { duty, covers: covers_for(facts, journeys, duty) })
  }

  prove every listed in assignments {
    if facts.deserted.has(listed.duty) { listed.covers.first() is none }
  }

  stranded = journeys.filter(journey => not facts.rota.may_keep_key(journey.last_holder()))
  Plan {
    journeys,
    assignments,
    to_collect: stranded.map(journey => key_to_collect(facts, journey)),
  }
}

fn all_duties(facts: Facts) -> List<Duty> {
  claim every i in 0..result.size {
    every j in 0..i { result[j].at < result[i].at }
  }

  (rota.duties(facts.rota.shifts) + facts.deserted).sorted_by(duty => duty.at)
}

// A leaver who is still trusted can use the key until their final shift ends.
fn key_to_collect(facts: Facts, journey: Journey) -> KeyToCollect {
  claim result.key == journey.key.label and result.holder == journey.key.holder
  claim is_deadline(facts, journey.key.holder, result.by)

  KeyPlace { label, holder, .. } = journey.key
  var by = facts.now
  if facts.rota.trusted.has(holder) {
    for shift in facts.rota.shifts {
      if shift.person == holder { by = max(by, shift.ends) }
    }
  }

  KeyToCollect { key: label, holder, by }
}

// The end of the holder's last shift, or now if that's over or they aren't trusted.
spec fn is_deadline(facts: Facts, holder: Str, by: Moment) -> Bool {
  if not facts.rota.trusted.has(holder) { return by == facts.now }

  shifts = facts.rota.shifts
  facts.now <= by
    and (every shift in shifts {
      if shift.person == holder { shift.ends <= by }
    })
    and (by == facts.now or any shift in shifts { shift.person == holder and shift.ends == by })
}

spec fn is_to_collect(wanted: KeyToCollect, journey: Journey) -> Bool {
  wanted.key == journey.key.label
    and wanted.holder == journey.key.holder
    and journey.handovers.is_empty()
}

spec fn must_give_up_keys(rota: Rota, person: Str) -> Bool {
  rota.leaving.has(person) or not rota.trusted.has(person)
}

spec fn is_past_final_shift(rota: Rota, person: Str, time: Moment) -> Bool {
  rota.leaving.has(person) and every shift in rota.shifts {
    if shift.person == person { shift.ends < time }
  }
}

fn checked_journeys(facts: Facts) -> List<Journey> {
  claim result.size == facts.keys.size
  claim every i in 0..facts.keys.size {
    result[i].key == facts.keys[i]
      and can_be_made(result[i], facts.rota, facts.now)
      and (result[i].handovers.is_empty() or facts.rota.may_keep_key(result[i].last_holder()))
  }

  claim every i, key in facts.keys { not key.is_kept or result[i].handovers.is_empty() }

  proposed = search.best_journeys(facts.rota, facts.now, facts.keys)
  var journeys = List<Journey>()
  for index, key in facts.keys {
    journey = Journey { key, handovers: proposed[index].handovers }
    if not journey.is_sound(facts.rota, facts.now) { panic("the search broke a rule") }
    journeys.push(journey)
  }

  journeys
}

pub fn covers_for(facts: Facts, journeys: [Journey], duty: Duty) -> List<Cover> {
  proved require is_real_duty(facts.rota.shifts, duty) or facts.deserted.has(duty)
  proved require every journey in journeys { can_be_made(journey, facts.rota, facts.now) }
  proved require journeys.size == facts.keys.size
  proved require every i in 0..journeys.size { journeys[i].key.holder == facts.keys[i].holder }
  claim are_right_covers(facts, journeys, duty, result)
  claim if duty.at < facts.now { are_right_late_covers(facts, duty, result) }

  var covers = List<Cover>()
  for journey in journeys {
    person = journey.holder_for(duty)
    if facts.rota.can_do(person, duty) { covers.push(Cover { person, key: journey.key.label }) }
  }

  // An opening doesn't become uncovered because its key has since been passed on or retired.
  for recent in facts.recent_holders {
    if duty.at <= recent.until and facts.rota.can_do(recent.person, duty) {
      covers.push(Cover { person: recent.person, key: recent.key })
    }
  }

  covers
}

spec fn are_right_covers(facts: Facts, journeys: [Journey], duty: Duty, covers: [Cover]) -> Bool {
  every cover: Cover {
    covers.has(cover) == is_real_cover(facts, journeys, duty, cover)
  }
}

spec fn is_real_cover(facts: Facts, journeys: [Journey], duty: Duty, cover: Cover) -> Bool {
  will_have_key = any journey in journeys {
    journey.key.label == cover.key and has_key_for(journey, cover.person, duty)
  }

  had_key = any recent in facts.recent_holders {
    recent.key == cover.key and recent.person == cover.person and duty.at <= recent.until
  }

  facts.rota.can_do(cover.person, duty) and (will_have_key or had_key)
}

// This person could do the duty, and has a key for it.
pub spec fn is_own_duty(facts: Facts, journeys: [Journey], person: Str, duty: Duty) -> Bool {
  any cover: Cover {
    cover.person == person and is_real_cover(facts, journeys, duty, cover)
  }
}

spec fn are_right_late_covers(facts: Facts, duty: Duty, covers: [Cover]) -> Bool {
  every person: Text {
    covers.any(cover => cover.person == person)
      == (facts.rota.can_do(person, duty) and has_had_key(facts, person, duty.at))
  }
}

pub spec fn has_had_key(facts: Facts, person: Str, since: Moment) -> Bool {
  facts.keys.any(key => key.holder == person)
    or facts.recent_holders.any(recent => recent.person == person and since <= recent.until)
}
