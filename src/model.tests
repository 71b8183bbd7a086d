// Compares what staff are shown with a slow model that starts from the stored rows. It looks at a
// small restaurant half an hour at a time, and forgets nothing that's over.
import random
import ./absence { Absence }
import ./alarm
import ./alarm_routes
import ./callout_routes
import ./plan_routes { CountedCalloutView, PlanView }
import ./rota { Duty, Shift }
import ./state { Callout, ConfirmedHandover, DoorKey, Person, Retirement, State }
import ./stored_facts { facts_at }
import ./suggestion_routes { Suggestion }
import ./week { at }

const staff: [Str] = ["ann", "bo", "cy", "dee"]
const slots = 24
const seven_days = 24h * 7

// When the half hour with this number begins.
fn slot(n: Int, step: Duration = 30m) -> Moment { at("mon 00:00") + step * n }

// Many shifts tie or touch, and many are missed, some through several absences in a row. Every time
// is a whole number of steps.
fn random_state(seed: u64, step: Duration = 30m) -> State {
  var rng = random.new(seed), state = State {}
  for person in staff {
    var row = Person { name: person, is_trusted: rng.below(6) > 0 }
    if rng.below(2) == 0 {
      // They leave among these shifts, or about a week after the last of them.
      row.leaves_at = if rng.below(2) == 0 {
        slot(rng.below(slots), step)
      } else {
        slot(slots + 4 - rng.below(10), step) + seven_days
      }

      row.more_shifts = rng.below(4) > 0
    }

    state.people.insert(person, row)

    // Some people are given the same hours.
    var hours = random.new(seed ^ u64(1 + rng.below(3))), starts = hours.below(8)
    while starts < slots - 4 {
      ends = starts + 1 + hours.below(4)
      shift = Shift { person, starts: slot(starts, step), ends: slot(ends, step) }
      state.shifts.insert("{person} {starts}", shift)
      starts = ends + hours.below(12)
    }

    for n in 0..rng.below(5) {
      from = slot(rng.below(slots) - 2, step)
      away = Absence { person, from, until: from + step * (1 + rng.below(8)) }
      state.absences.insert("{person} {n}", away)
    }
  }

  for n in 0..1 + rng.below(3) {
    state.keys.insert("key-{n}", DoorKey { holder: staff[rng.below(staff.size)] })
  }

  // Most are for the start or the end of a shift, which is often a duty.
  shifts = state.shifts.all().values()
  for n in 0..rng.below(12) {
    shift = shifts[rng.below(shifts.size)]
    var duty = if rng.below(2) == 0 {
      Duty { kind: :opening, at: shift.starts }
    } else {
      Duty { kind: :closing, at: shift.ends }
    }

    if rng.below(4) == 0 { duty.at = slot(rng.below(slots), step) }
    booked = Callout { person: staff[rng.below(staff.size)], duty }
    if not state.has_callout(booked) { state.callouts.insert("{n}", booked) }
  }

  for (label, key) in state.keys.all().to_list() {
    state.keys.put(label, DoorKey { ..key, is_kept: rng.below(4) == 0 })
  }

  state
}

// Every quarter of an hour, from before the first duty until after the last has left the plan.
fn all_times() -> List<Moment> { List.filled_by(2 * slots + 8, n => slot(-2) + 15m * n) }

// A call-out can outlast a day only if the day is short, so its own tests use this smaller step.
const tick = 5m

fn all_ticks() -> List<Moment> { List.filled_by(slots + 9, n => slot(n - 1, tick)) }

// These four are about the half hour, or the tick, that begins at `time`.
fn is_entered_at(state: State, person: Str, time: Moment) -> Bool {
  state.shifts.all().values().any(it => it.person == person and it.starts <= time < it.ends)
}

fn is_away_at(state: State, person: Str, time: Moment) -> Bool {
  state.absences.all().values().any(it => it.person == person and it.from <= time < it.until)
}

fn works_at(state: State, person: Str, time: Moment) -> Bool {
  is_entered_at(state, person, time)
    and not is_away_at(state, person, time)
    and not (state.person(person).leaves_at is some(left) and left <= time)
}

fn is_open_at(state: State, time: Moment) -> Bool {
  staff.any(person => works_at(state, person, time))
}

// Each unbroken run of half hours that match, as its first and the one after its last.
fn runs(from: Int, until: Int, matches: fn(Int) -> Bool) -> List<(Int, Int)> {
  var found = List<(Int, Int)>(), first = from
  for n in from..=until {
    if n < until and matches(n) { continue }
    if first < n { found.push((first, n)) }
    first = n + 1
  }

  found
}

// `door` is the half hour that whoever does the duty has to work.
data ModelDuty { duty: Duty, door: Int, is_deserted: Bool }

fn model_duties(state: State) -> List<ModelDuty> {
  var found = List<ModelDuty>()
  for stretch in runs(0, slots, n => staff.any(person => is_entered_at(state, person, slot(n)))) {
    worked = runs(stretch.0, stretch.1, n => is_open_at(state, slot(n)))
    is_deserted = worked.is_empty()
    for (opens, closes) in if is_deserted { List.filled(1, stretch) } else { worked } {
      found.push(ModelDuty {
        duty: Duty { kind: :opening, at: slot(opens) },
        door: opens,
        is_deserted,
      })

      found.push(ModelDuty {
        duty: Duty { kind: :closing, at: slot(closes) },
        door: closes - 1,
        is_deserted,
      })
    }
  }

  found
}

test "at any time, the plan has each worked day's duties, and flags each day that nobody works" (
  seed: u64,
) {
  state = random_state(seed)
  all_duties = model_duties(state)
  for now in all_times() {
    expected = all_duties.filter(listed => now <= listed.duty.at + 30m)
    shown = plan_routes.current_plan(state, now)
    expect shown.duties.map(it => Duty { kind: it.duty, at: it.at }) == expected.map(it => it.duty)
    expect shown.uncovered == shown.duties.count(it => it.uncovered)
    for index, listed in expected {
      if listed.is_deserted { expect shown.duties[index].uncovered }
    }
  }
}

fn is_as_if_staying(state: State, now: Moment, name: Str) -> Bool {
  person = state.person(name)
  leaves_at = person.leaves_at else return true
  person.more_shifts
    and leaves_at - now > seven_days
    and state.shifts.all().values().all(shift => leaves_at - shift.ends > seven_days)
}

// When a call-out begins and ends, or none if it has lapsed. This goes in from the door a tick at a
// time.
fn hours_of(state: State, now: Moment, booked: Callout) -> (Moment, Moment)? {
  Callout { person, duty } = booked
  (outside, inward) = if duty.kind is :opening { (duty.at - tick, 1) } else { (duty.at, -1) }
  var ticks = List<Moment>()
  for n in 1..=3 {
    if not is_open_at(state, outside + tick * (n * inward)) { break }
    ticks.push(outside + tick * (n * inward))
  }

  (from, until) = (try ticks.min(), (try ticks.max()) + tick)
  row = state.person(person)
  counts = now <= duty.at + 30m
    and not is_open_at(state, outside)
    and row.is_trusted
    and not (row.leaves_at is some(time) and time <= now)
    and not ticks.any(time => is_away_at(state, person, time))
    and (is_as_if_staying(state, now, person)
      or List
        .filled_by(6 * slots, n => until + tick * n)
        .any(time => works_at(state, person, time)))
  if counts { (from, until) } else { none }
}

fn could_do(state: State, now: Moment, name: Str, listed: ModelDuty) -> Bool {
  person = state.person(name)
  comes_back = is_as_if_staying(state, now, name)
    or not runs(listed.door + 1, slots, n => works_at(state, name, slot(n))).is_empty()
  booked = Callout { person: name, duty: listed.duty }
  is_called = state.callouts.all().values().has(booked) and hours_of(state, now, booked) is not none
  person.is_trusted
    and not (person.leaves_at is some(time) and time <= now)
    and (works_at(state, name, slot(listed.door)) or is_called)
    and (listed.duty.kind is :opening or comes_back)
}

// Until the duty's time has passed, this supposes that the handovers that are shown get made.
fn has_key(state: State, now: Moment, shown: PlanView, name: Str, duty: Duty) -> Bool {
  var holders = state.keys.all().to_map()
  for handover in shown.handovers {
    comes_first =
      handover.latest < duty.at or (handover.latest == duty.at and duty.kind is :closing)
    if now <= duty.at and comes_first { holders[handover.key] = DoorKey { holder: handover.to } }
  }

  holders.any((_, key) => key.holder == name)
    or state.history.all().values().any(it => it.giver == name and duty.at <= it.at)
    or state.retirements.all().values().any(it => it.holder == name and duty.at <= it.at)
}

test "a code works around a duty just when its owner could do it and has a key for it" (seed: u64) {
  var state = random_state(seed), rng = random.new(seed)
  all_duties = model_duties(state)
  for now in all_times() {
    // The keys move about, whatever is planned, and some are lost and replaced.
    for (label, key) in state.keys.all().to_list() {
      receiver = staff[rng.below(staff.size)]
      if rng.below(8) == 0 {
        state.keys.remove(label)
        state.retirements.insert((label, "1"), Retirement { holder: key.holder, at: now })
        state.keys.insert("{label}+", DoorKey { holder: receiver })
        continue
      }

      if rng.below(4) > 0 or receiver == key.holder { continue }

      state.keys.put(label, DoorKey { holder: receiver })
      state.history.insert((label, "{now}"), ConfirmedHandover {
        giver: key.holder,
        receiver,
        at: now,
      })
    }

    shown = plan_routes.current_plan(state, now)
    for name in staff {
      is_holder = state.keys.all().values().any(key => key.holder == name)
      own = all_duties.filter(listed => {
        now <= listed.duty.at + 30m
          and could_do(state, now, name, listed)
          and (has_key(state, now, shown, name, listed.duty)
            or (is_holder and listed.duty.at - 30m <= now))
      })

      expect alarm_routes.own_alarm(state, name, now).windows.map(it => (it.from, it.until))
        == own.map(listed => (listed.duty.at - 30m, listed.duty.at + 30m))
      expect alarm.is_active(facts_at(state, now), name)
        == own.any(listed => listed.duty.at - 30m <= now)
    }
  }
}

test "a key is left with a leaver only while more shifts count, or if it's to be collected" (
  seed: u64,
) {
  state = random_state(seed)
  for now in all_times() {
    shown = plan_routes.current_plan(state, now)
    for (label, key) in state.keys.all().to_list() {
      last = shown.handovers.last_where(handover => handover.key == label)?.to else key.holder
      may_keep = state.person(last).is_trusted and is_as_if_staying(state, now, last)
      expect shown.to_collect.any(wanted => wanted.key == label) == not may_keep
      expect may_keep or last == key.holder
    }
  }
}

test "at any time, no handover of a kept key is shown" (seed: u64) {
  state = random_state(seed)
  for now in all_times() {
    for handover in plan_routes.current_plan(state, now).handovers {
      expect state.keys.get(handover.key)?.is_kept == false
    }
  }
}

test "handovers are listed by their earliest time, and each key's in the order that they're made" (
  seed: u64,
) {
  state = random_state(seed)
  for now in all_times() {
    listed = plan_routes.current_plan(state, now).handovers
    expect listed.map(handover => handover.earliest).is_sorted()

    var holders = state.keys.all().to_map()
    for handover in listed {
      expect holders.get(handover.key)?.holder == handover.from
      holders[handover.key] = DoorKey { holder: handover.to }
    }
  }
}

// Eight people work on each of three days, so many plans tie. Some of them come in late.
fn busy_state(seed: u64) -> State {
  var rng = random.new(seed), state = State {}
  for person in List.filled_by(8, n => "{n}") {
    state.people.insert(person, Person { name: person, is_trusted: true })
    for opens in [0, 16, 32] {
      starts = slot(opens + rng.below(7), step: 1h)
      shift = Shift { person, starts, ends: starts + 1h * (3 + rng.below(7)) }
      state.shifts.insert("{person} {opens}", shift)

      late = Absence { person, from: starts, until: starts + 1h * (1 + rng.below(3)) }
      if rng.below(3) == 0 { state.absences.insert("{person} {opens}", late) }
    }
  }

  for n in 0..1 + rng.below(3) {
    state.keys.insert("key-{n}", DoorKey { holder: "{rng.below(8)}" })
  }

  state
}

test "waiting within a window, or making a handover at any time in it, leaves the rest alone" (
  seed: u64,
) {
  // The shifts are long enough to outlast the plan's memory of what came before.
  var state = if each(false, true) { busy_state(seed) } else { random_state(seed, step: 2h) }
  var rng = random.new(seed), left = plan_routes.current_plan(state, slot(0)).handovers
  for now in List.filled_by(8 * slots, n => slot(n, step: 15m)) {
    for edit handover in left { handover.earliest = max(handover.earliest, now) }

    loop {
      expect plan_routes.current_plan(state, now).handovers.sorted_by(it => copy it.key)
        == left.sorted_by(it => copy it.key)

      next = left.find_where(it => {
        it.earliest == now
          and state.keys.get(it.key)?.holder == it.from
          and (it.latest == now or rng.below(20) == 0)
      })

      made = left.remove(next else break)
      state.keys.put(made.key, DoorKey { holder: made.to })
    }
  }
}

test "at any time, the plan has just the call-outs that count, and the rest have lapsed" (
  seed: u64,
) {
  state = random_state(seed, tick)
  all_booked = state.callouts.all().values().sorted_by(it => (it.duty.at, copy it.person))
  for now in all_ticks() {
    current = all_booked.filter(it => now <= it.duty.at + 30m)
    listed = callout_routes.listing(state, now).callouts
    expect listed.map(it => (it.at, copy it.person))
      == current.map(it => (it.duty.at, copy it.person))
    for it in listed {
      booked = Callout { person: it.person, duty: Duty { kind: it.duty, at: it.at } }
      expect state.callouts.get(it.id) == booked
      expect it.lapsed == (hours_of(state, now, booked) is none)
    }

    expect plan_routes.current_plan(state, now).callouts == current.filter_map(booked => {
      (from, until) = try hours_of(state, now, booked)
      CountedCalloutView {
        person: booked.person,
        duty: booked.duty.kind,
        at: booked.duty.at,
        from,
        until,
      }
    })
  }
}

test "no call-out changes the duties, and a lapsed one changes no plan and no alarm times" (
  seed: u64,
) {
  state = random_state(seed, tick)
  for now in all_ticks() {
    var fewer = copy state
    for (id, booked) in state.callouts.all().to_list() {
      if hours_of(state, now, booked) is none { fewer.callouts.remove(id) }
    }

    shown = plan_routes.current_plan(state, now)
    expect plan_routes.current_plan(fewer, now) == shown
    for name in staff {
      expect alarm_routes.own_alarm(fewer, name, now) == alarm_routes.own_alarm(state, name, now)
    }

    fewer.callouts.clear()
    expect plan_routes.current_plan(fewer, now).duties.map(it => (it.duty, it.at))
      == shown.duties.map(it => (it.duty, it.at))
  }
}

// Of this person's arrivals or departures that are still to come on the duty's day, the nearest.
fn nearest_time(state: State, now: Moment, person: Str, duty: Duty) -> Moment? {
  inward = if duty.kind is :opening { tick } else { tick * -1 }
  var time = duty.at
  loop {
    (inside, outside) = if duty.kind is :opening {
      (time, time - tick)
    } else {
      (time - tick, time)
    }

    if not is_open_at(state, inside) { return none }
    if now <= time and works_at(state, person, inside) and not works_at(state, person, outside) {
      return time
    }

    time += inward
  }
}

// Books each person in turn. The booking's id comes before, after or among the others.
fn model_suggestions(state: State, now: Moment, duty: Duty, id: Str) -> List<Suggestion> {
  var found = List<Suggestion>()
  for person in staff {
    booked = Callout { person, duty }
    if hours_of(state, now, booked) is none or state.callouts.all().values().has(booked) {
      continue
    }

    var after = copy state

    // allow(lost-edit): each person is booked in a copy
    after.callouts.insert(id, booked)
    shown = plan_routes.current_plan(after, now)
    if shown.uncovered < plan_routes.current_plan(state, now).uncovered
        and shown.duties.all(it => it.at != duty.at or not it.uncovered) {
      found.push(Suggestion {
        person,
        uncovered: shown.uncovered,
        handovers: shown.handovers.size,
        otherwise_at: nearest_time(state, now, person, duty),
      })
    }
  }

  // The sorts are stable, so the last one matters most.
  found.sort_by(it => it.handovers)
  found.sort_by(it => it.otherwise_at.map(time => (time - duty.at).ms().abs()) else Int.max_value())
  found.sort_by(it => it.uncovered)
  found
}

test "the suggestions are everyone whose booking would help, with the counts that it would give" (
  seed: u64,
) {
  var state = random_state(seed, tick), rng = random.new(seed)
  for n in 0..rng.below(4) {
    state.keys.insert("spare-{n}", DoorKey { holder: staff[rng.below(staff.size)] })
  }

  for _ in 0..4 {
    now = slot(rng.below(slots) - 1, tick)
    for listed in plan_routes.current_plan(state, now).duties {
      (duty, id) = (Duty { kind: listed.duty, at: listed.at }, "{rng.below(10)} new")
      shown = suggestion_routes.for_duty_at(state, now, listed.at)
      expect shown.people == model_suggestions(state, now, duty, id)
      expect shown.keys.map(key => copy key.label) == state.keys.all().keys()
      for key in shown.keys {
        stored = state.keys.get(key.label) else panic("it's one of the keys")
        expect key.kept == stored.is_kept
        if stored.is_kept or listed.at < now { expect key.holder == stored.holder }
      }

      if listed.key is some(label) and now <= listed.at {
        expect shown.keys.any(key => key.label == label and key.holder == listed.person)
      }
    }
  }
}
