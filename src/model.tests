// Compares what staff are shown with a slow model that starts from the stored rows. It looks at a
// small restaurant half an hour at a time, and forgets nothing that's over.
import random
import ./absence { Absence }
import ./plans
import ./rota { Duty, Shift }
import ./state { DoorKey, Person, State }
import ./week { at }

const staff: [Str] = ["ann", "bo", "cy", "dee"]
const slots = 24

// When the half hour with this number begins.
fn slot(n: Int) -> Moment { at("mon 00:00") + 30m * n }

// Many shifts tie or touch, and many are missed, some through several absences in a row.
fn random_state(seed: u64) -> State {
  var rng = random.new(seed), state = State {}
  for person in staff {
    leaves_at = if rng.below(4) == 0 { some(slot(rng.below(slots))) } else { none }
    state.people.insert(person, Person { name: person, is_trusted: rng.below(6) > 0, leaves_at })

    var starts = rng.below(8)
    while starts < slots - 4 {
      ends = starts + 1 + rng.below(4)
      shift = Shift { person, starts: slot(starts), ends: slot(ends) }
      state.shifts.insert("{person} {starts}", shift)
      starts = ends + rng.below(12)
    }

    for n in 0..rng.below(7) {
      from = slot(rng.below(slots) - 2)
      away = Absence { person, from, until: from + 30m * (1 + rng.below(8)) }
      state.absences.insert("{person} {n}", away)
    }
  }

  for n in 0..rng.below(4) {
    state.keys.insert("key-{n}", DoorKey { holder: staff[rng.below(staff.size)] })
  }

  state
}

// Every quarter of an hour, from before the first duty until after the last has left the plan.
fn all_times() -> List<Moment> { List.filled_by(2 * slots + 8, n => slot(-2) + 15m * n) }

fn is_entered(state: State, person: Str, n: Int) -> Bool {
  state.shifts.all().values().any(it => it.person == person and it.starts <= slot(n) < it.ends)
}

fn works(state: State, person: Str, n: Int) -> Bool {
  absences = state.absences.all().values()
  is_entered(state, person, n)
    and not absences.any(away => away.person == person and away.from <= slot(n) < away.until)
    and not (state.person(person).leaves_at is some(time) and time <= slot(n))
}

// Each unbroken run of half hours that match, as its first and the one after its last.
fn runs(from: Int, until: Int, matches: fn(Int) -> Bool) -> List<(Int, Int)> {
  var found = List<(Int, Int)>(), first = from
  for n in from..=until {
    if n < until and matches(n) { continue }
    if first < n { found.push((first, n)) }
    first = n + 1
  }

  found
}

data ModelDuty { duty: Duty, is_deserted: Bool }

fn model_duties(state: State) -> List<ModelDuty> {
  var found = List<ModelDuty>()
  for stretch in runs(0, slots, n => staff.any(person => is_entered(state, person, n))) {
    worked = runs(stretch.0, stretch.1, n => staff.any(person => works(state, person, n)))
    is_deserted = worked.is_empty()
    for (opens, closes) in if is_deserted { List.filled(1, stretch) } else { worked } {
      found.push(ModelDuty { duty: Duty { kind: :opening, at: slot(opens) }, is_deserted })
      found.push(ModelDuty { duty: Duty { kind: :closing, at: slot(closes) }, is_deserted })
    }
  }

  found
}

test "at any time, the plan has each worked day's duties, and flags each day that nobody works" (
  seed: u64,
) {
  state = random_state(seed)
  all_duties = model_duties(state)
  for now in all_times() {
    expected = all_duties.filter(listed => now <= listed.duty.at + 30m)
    shown = plans.current_plan(state, now)
    expect shown.duties.map(it => Duty { kind: it.duty, at: it.at }) == expected.map(it => it.duty)
    expect shown.uncovered == shown.duties.count(it => it.uncovered)
    for index, listed in expected {
      if listed.is_deserted { expect shown.duties[index].uncovered }
    }
  }
}
