// The plan. It's never saved, but worked out from the facts whenever someone asks, so it can't be
// out of date.
import ./rota { Duty, leeway, Rota }

// Where a key really is.
pub data KeyPlace { label: Text, holder: Text }

pub data Facts { now: Moment, rota: Rota, keys: List<KeyPlace> }

pub data Cover { person: Text, key: Text }

// A duty with no cover is flagged as uncovered.
pub data Assignment { duty: Duty, cover: Cover? }

pub data Plan { assignments: List<Assignment> }

pub fn make(facts: Facts) -> Plan {
  // Someone may be running late, so a duty stays in the plan for a while after its time.
  duties = rota.duties(facts.rota.shifts).filter(duty => duty.at >= facts.now - leeway)
  Plan { assignments: duties.map(duty => Assignment { duty, cover: cover_for(facts, duty) }) }
}

fn cover_for(facts: Facts, duty: Duty) -> Cover? {
  key = try facts.keys.first_where(key => facts.rota.can_do(key.holder, duty))
  Cover { person: key.holder, key: key.label }
}
