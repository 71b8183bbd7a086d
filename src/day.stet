// The ways that a key can be passed on between one opening and the next closing.
import ./journey { Handover }
import ./rota { duties, Duty, Rota, Shift }

// The shortest run of handovers that takes a key from one person to `receiver`, and of those the
// soonest. `starts` says when each one's window opens, even if that's past, with the latest first.
pub data Relay { receiver: Text, handovers: List<Handover> = [], starts: List<Moment> = [] }

// The restaurant may have two of these on one date, or one that lasts for several.
pub data Day {
  opening: Duty,
  closing: Duty,
  openers: List<Text>,  // Any of these could open, if they had a key.
  closers: List<Text>,
  relays: Map<Text, List<Relay>>,  // By who has the key to begin with.
}

// `holders` have the keys now. Only they and the trusted can ever carry one, and there may be far
// more people who can't, so those are left out of the search.
pub fn days(rota: Rota, now: Moment, holders: [Text]) -> List<Day> {
  at_work = rota.shifts + rota.callouts.map(counted => copy counted.hours)
  carrying = at_work.filter(shift => rota.trusted.has(shift.person) or holders.has(shift.person))
  var found = List<Day>()
  for pair in duties(rota.shifts).chunks(2) {
    [opening, closing] = pair else panic("each opening is followed by a closing")
    if closing.at < now { continue }

    shifts = carrying.filter(shift => opening.at <= shift.starts and shift.ends <= closing.at)
    people = Set.of(shifts.map(shift => copy shift.person)).keys()
    meetings = meetings_in(shifts.filter(shift => shift.ends >= now))
    found.push(Day {
      opening,
      closing,
      openers: people.filter(person => rota.can_do(person, opening)),
      closers: people.filter(person => rota.can_do(person, closing)),
      relays: Map.of(people, person => (person, relays_from(person, meetings, rota.trusted, now))),
    })
  }

  found
}

// Everyone who is at work at one moment. Those who stay longest come first.
data Meeting { at: Moment, present: List<Shift> }

// Any two people who will meet are both there when the later of them arrives.
fn meetings_in(shifts: [Shift]) -> List<Meeting> {
  var times = shifts.map(shift => shift.starts).sorted()
  times.dedup()
  latest_first = shifts.sorted_by(shift => shift.ends).reversed()
  times.map(at => Meeting {
    at,
    present: latest_first.filter(shift => shift.starts <= at <= shift.ends),
  })
}

fn relays_from(holder: Str, meetings: [Meeting], trusted: Set<Text>, now: Moment) -> List<Relay> {
  var shortest = Map<Text, Relay>()
  shortest[holder] = Relay { receiver: holder }
  for meeting in meetings {
    reached = meeting.present.filter_map(shift => (shift, try shortest.get(shift.person)))
    (giver, so_far) =
      copy (reached.min_by(((_, relay)) => (relay.starts.size, relay.starts[..])) else continue)
    for receiver in meeting.present {
      if not trusted.has(receiver.person) { continue }
      if shortest.get(receiver.person) is some(known)
          and known.starts.size <= so_far.starts.size + 1 {
        continue
      }

      shortest[receiver.person] = Relay {
        receiver: receiver.person,
        handovers: followed_by(so_far.handovers, Handover {
          giver: giver.person,
          receiver: receiver.person,
          earliest: max(meeting.at, now),
          latest: min(giver.ends, receiver.ends),
        }),
        starts: [meeting.at] + so_far.starts,
      }
    }
  }

  _ = shortest.swap_remove(holder)
  shortest.values()
}

// The earlier handovers have to be made in time for the next one.
fn followed_by(earlier: [Handover], take next: Handover) -> List<Handover> {
  earlier.map(handover => Handover { ..handover, latest: min(handover.latest, next.latest) })
    + [next]
}
