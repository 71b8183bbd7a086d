// When a person's alarm code works.
import ./plan { Facts, Plan }
import ./rota { leeway }

pub data Window { from: Moment, until: Moment }

// One for each duty that the plan gives this person.
pub fn windows(made: Plan, person: Str) -> List<Window> {
  claim every window in result {
    any listed in made.assignments { is_window_for(listed, person, window) }
  }

  claim every listed in made.assignments {
    if listed.cover is some(cover) and cover.person == person {
      any window in result { is_window_for(listed, person, window) }
    }
  }

  own = made.assignments.filter(listed => listed.cover is some(cover) and cover.person == person)
  own.map(listed => Window { from: listed.duty.at - leeway, until: listed.duty.at + leeway })
}

spec fn is_window_for(listed: plan.Assignment, person: Str, window: Window) -> Bool {
  listed.cover is some(cover)
    and cover.person == person
    and window.from == listed.duty.at - 30m
    and window.until == listed.duty.at + 30m
}

pub fn is_active(facts: Facts, person: Str) -> Bool {
  // Whatever the plan is, a code works only for someone who is trusted, and who is just starting or
  // just ending a shift.
  claim if result {
    facts.rota.trusted.has(person) and any shift in facts.rota.shifts {
      shift.person == person
        and (is_near(shift.starts, facts.now) or is_near(shift.ends, facts.now))
    }
  }

  windows(plan.make(facts), person).any(window => window.from <= facts.now <= window.until)
}

spec fn is_near(time: Moment, now: Moment) -> Bool { time - 30m <= now <= time + 30m }
