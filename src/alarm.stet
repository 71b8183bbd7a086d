// When a person's alarm code works.
import ./plan { Facts, has_had_key, is_own_duty, Plan }
import ./rota { Duty, is_at_door, is_called_out, is_real_duty, leeway }

pub data Window { from: Moment, until: Moment }

// One for each duty that belongs to this person, whoever the plan names, or that they're about to
// do with a key in hand.
pub fn windows(facts: Facts, made: Plan, person: Str) -> List<Window> {
  claim every window in result {
    any listed in made.assignments { is_window_for(facts, listed, person, window) }
  }

  claim every listed in made.assignments {
    if listed.belongs_to(person) or has_key_in_hand(facts, person, listed.duty) {
      any window in result { is_window_for(facts, listed, person, window) }
    }
  }

  own = made.assignments.filter(listed => {
    listed.belongs_to(person) or has_key_in_hand(facts, person, listed.duty)
  })

  own.map(listed => Window { from: listed.duty.at - leeway, until: listed.duty.at + leeway })
}

spec fn is_window_for(facts: Facts, listed: plan.Assignment, person: Str, window: Window) -> Bool {
  (listed.belongs_to(person) or has_key_in_hand(facts, person, listed.duty))
    and window.from == listed.duty.at - 30m
    and window.until == listed.duty.at + 30m
}

// The plan supposes that its handovers get made. Until they are, the giver can still use the key.
fn has_key_in_hand(facts: Facts, person: Str, duty: Duty) -> Bool {
  duty.at - leeway <= facts.now <= duty.at
    and facts.keys.any(key => key.holder == person)
    and facts.rota.can_do(person, duty)
}

pub fn is_active(facts: Facts, person: Str) -> Bool {
  // A code works around a duty just when its owner could do it, and has a key for it or holds one.
  claim result == any duty: Duty {
    is_due(facts, duty)
      and (is_own_duty(facts, plan.make(facts).journeys, person, duty)
        or could_do_as_holder(facts, person, duty))
  }

  // Whatever the plan is, it works only for someone who is trusted, and who is first in, last out
  // or called out about now. Once that time has passed, a key that they were only planned to get
  // isn't enough.
  claim if result {
    facts.rota.trusted.has(person) and any duty: Duty {
      is_due(facts, duty)
        and (is_at_door(facts.rota.shifts, person, duty)
          or is_called_out(facts.rota.callouts, person, duty))
        and (facts.now <= duty.at or has_had_key(facts, person, duty.at))
    }
  }

  // Nobody who comes to the door with a key is refused, whatever the plan is.
  claim every duty: Duty {
    if is_due(facts, duty) and facts.rota.can_do(person, duty) {
      every key in facts.keys { key.holder != person or result }
    }
  }

  // Nobody who has just used their key is left with the alarm going off.
  claim every duty: Duty {
    if is_due(facts, duty) and duty.at < facts.now and has_had_key(facts, person, duty.at) {
      if facts.rota.can_do(person, duty) { result }
    }
  }

  made = plan.make(facts)

  // Nobody can do a duty of a day that nobody works.
  prove every listed in made.assignments {
    if facts.rota.can_do(person, listed.duty) { is_real_duty(facts.rota.shifts, listed.duty) }
  }

  prove every listed in made.assignments {
    if listed.belongs_to(person) {
      is_real_duty(facts.rota.shifts, listed.duty)
        and is_own_duty(facts, made.journeys, person, listed.duty)
    }
  }

  prove every listed in made.assignments {
    if has_key_in_hand(facts, person, listed.duty) {
      is_due(facts, listed.duty) and could_do_as_holder(facts, person, listed.duty)
    }
  }

  windows(facts, made, person).any(window => window.from <= facts.now <= window.until)
}

spec fn could_do_as_holder(facts: Facts, person: Str, duty: Duty) -> Bool {
  facts.rota.can_do(person, duty) and any key in facts.keys { key.holder == person }
}

spec fn is_near(time: Moment, now: Moment) -> Bool { time - 30m <= now <= time + 30m }

spec fn is_due(facts: Facts, duty: Duty) -> Bool {
  is_real_duty(facts.rota.shifts, duty) and is_near(duty.at, facts.now)
}
