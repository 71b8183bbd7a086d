// Compares the search's plans with a slow model that knows nothing of days, relays or placings. It
// goes through a small rota an hour at a time, and tries every handover at every hour.
import random
import ./journey { KeyPlace }
import ./plan { Assignment, covers_for, Facts, make, Plan }
import ./rota { CountedCallout, Rota, Shift }
import ./search
import ./week { at }

const staff: [Str] = ["ann", "bo", "cy", "dee", "ed", "fay", "gus", "hal"]
const hours = 30

fn hour(n: Int) -> Moment { at("mon 00:00") + 1h * n }

// The shifts are short and close together, so many of them tie or touch. A larger staff works fewer
// shifts each, so that the restaurant still closes often.
fn random_facts(seed: u64, key_count: Int, staff_count: Int = 5) -> Facts {
  var rng = random.new(seed), shifts = List<Shift>(), trusted = Set<Text>(), leaving = Set<Text>()
  for person in staff[..staff_count] {
    if rng.below(6) > 0 { trusted.add(person) }
    if rng.below(3) == 0 { leaving.add(person) }

    var starts = rng.below(3 * staff_count - 7)
    while starts < hours - 4 {
      ends = starts + 1 + rng.below(4)
      shifts.push(Shift { person, starts: hour(starts), ends: hour(ends) })
      starts = ends + rng.below(3 * staff_count - 1)
    }
  }

  rng.shuffle(edit shifts)
  var keys = List<KeyPlace>()
  for n in 0..key_count {
    keys.push(KeyPlace { label: "{n}", holder: staff[rng.below(staff_count)] })
  }

  Facts { now: hour(rng.below(10)), rota: Rota { shifts, trusted, leaving }, keys }
}

// Calls people out for some of the duties. Here a call-out lasts an hour, which may be a whole day.
fn with_callouts(take facts: Facts, seed: u64) -> Facts {
  var rng = random.new(~seed), called = facts.rota
  for duty in rota.duties(called.shifts) {
    starts = if duty.kind is :opening { duty.at } else { duty.at - 1h }
    for person in called.trusted.keys() {
      if rng.below(5) > 0 or called.has_finished_by(person, starts + 1h) { continue }
      called.callouts.push(CountedCallout {
        duty,
        hours: Shift { person, starts, ends: starts + 1h },
      })
    }
  }

  Facts { now: facts.now, rota: called, keys: facts.keys }
}

// Marks about a third of the keys as kept, whoever has them.
fn with_kept_keys(take facts: Facts, seed: u64) -> Facts {
  var rng = random.new(seed ^ 1)
  Facts { ..facts, keys: facts.keys.map(key => KeyPlace { ..key, is_kept: rng.below(3) == 0 }) }
}

// The nights that keys spend with people who aren't trusted, the uncovered duties, and the
// handovers. Less is better, in that order.
type Score = (Int, Int, Int)

// The `fixed` keys stay with those people, and the `free` ones may move. Returns none if the free
// ones can't all end up with people who may keep them. The first handover has to be made by the
// first of any `deadlines`, and so on. With those, it only matters whether the usual score is met.
fn best_score(facts: Facts, free: [Text], fixed: [Text] = [], deadlines: [Moment] = []) -> Score? {
  Rota { shifts, trusted, leaving, callouts } = facts.rota

  // Any key opens the door, so the holders are kept sorted.
  var best = Map<List<Text>, Score>()
  best[free.sorted()] = (0, 0, 0)
  for now in List.filled_by(hours + 1, n => hour(n)).filter(time => time >= facts.now) {
    present = shifts.filter(shift => shift.starts <= now <= shift.ends)
    if present.is_empty() { continue }

    working = present.map(shift => copy shift.person)
    called_out = callouts.filter(counted => counted.hours.starts <= now <= counted.hours.ends)
    there = working + called_out.map(counted => copy counted.hours.person)
    receivers = there.filter(person => trusted.has(person))

    // Who could do the duty, if there's one now.
    called =
      called_out.filter(counted => counted.duty.at == now).map(counted => copy counted.hours.person)
    at_door = (working + called).filter(person => trusted.has(person))
    if present.all(shift => shift.starts == now) {
      for holders, score in copy best {
        if not at_door.any(person => holders.has(person) or fixed.has(person)) {
          best[holders] = (score.0, score.1 + 1, score.2)
        }
      }
    }

    var waiting = best.keys()
    while waiting.pop() is some(holders) {
      (nights, missed, handovers) = best.get(holders) else panic("it has a score")
      if deadlines.get(handovers) is some(deadline) and deadline < now { continue }

      after = (nights, missed, handovers + 1)
      for key, holder in holders {
        if not there.has(holder) { continue }

        for receiver in receivers {
          var moved = copy holders
          moved[key] = receiver
          moved.sort()
          if best.get(moved) is some(known) and known <= after { continue }
          best[moved] = after
          waiting.push(moved)
        }
      }
    }

    if present.all(shift => shift.ends == now) {
      closers = at_door.filter(person => {
        not leaving.has(person) or shifts.any(shift => shift.person == person and shift.ends > now)
      })

      for holders, score in copy best {
        nights = (holders + fixed).count(holder => not trusted.has(holder))
        is_covered = closers.any(person => holders.has(person) or fixed.has(person))
        best[holders] = (score.0 + nights, score.1 + if is_covered { 0 } else { 1 }, score.2)
      }
    }
  }

  best.retain(
    (holders, _) => holders.all(holder => trusted.has(holder) and not leaving.has(holder))
  )
  best.values().min()
}

fn is_stranded(facts: Facts, holder: Text) -> Bool { best_score(facts, [holder]) is none }

// A key that's kept, or can't be got back, stays where it is, and its holder may still use it.
fn model_score(facts: Facts, deadlines: [Moment] = []) -> Score? {
  var free = List<Text>(), fixed = List<Text>()
  for key in facts.keys {
    stays = key.is_kept or is_stranded(facts, key.holder)
    if stays { fixed.push(key.holder) } else { free.push(key.holder) }
  }

  best_score(facts, free, fixed, deadlines)
}

fn score_of(facts: Facts, plan: Plan) -> Score {
  closings = plan.assignments.filter(listed => listed.duty.kind is :closing)
  nights = closings.sum(closing => {
    plan.journeys.count(journey => not facts.rota.trusted.has(journey.holder_for(closing.duty)))
  })

  uncovered = plan.assignments.count(listed => listed.covers.is_empty())
  (nights, uncovered, plan.journeys.sum(journey => journey.handovers.size))
}

test "with up to three keys, no plan is better" (seed: u64) {
  facts = random_facts(seed, 1 + Int(seed % 3))
  plan = make(facts)
  expect plan.to_collect.is_empty() == facts.keys.all(key => not is_stranded(facts, key.holder))
  expect score_of(facts, plan) == model_score(facts)
}

// Nearly everyone works on both of two days, so there are many equal ways to pass a key along.
fn with_busy_days(take facts: Facts, seed: u64) -> Facts {
  var rng = random.new(seed ^ 2), shifts = List<Shift>()
  for opens in [0, 15] {
    for person in staff {
      starts = opens + rng.below(9)
      shift = Shift { person, starts: hour(starts), ends: hour(starts + 2 + rng.below(5)) }
      if rng.below(6) > 0 { shifts.push(shift) }
    }
  }

  Facts {
    ..facts,
    rota: Rota { shifts, trusted: Set.of(staff.map(name => copy name)), leaving: Set() },
  }
}

// These have up to three keys, and may have call-outs and kept keys.
fn facts_with_few_keys(seed: u64) -> Facts {
  var facts = random_facts(seed, 1 + Int(seed % 3), staff_count: 5 + Int(seed / 3 % 4))
  if each(false, true) { facts = with_busy_days(facts, seed) }
  if each(false, true) { facts = with_callouts(facts, seed) }
  if each(false, true) { facts = with_kept_keys(facts, seed) }
  facts
}

fn starts_of(plan: Plan) -> List<Moment> {
  plan.journeys.flat_map(journey => journey.handovers.map(handover => handover.earliest)).sorted()
}

test "no equal plan can start each handover as soon, and one sooner" (seed: u64) {
  facts = facts_with_few_keys(seed)
  plan = make(facts)
  (score, starts) = (score_of(facts, plan), starts_of(plan))
  expect model_score(facts) == score and model_score(facts, deadlines: starts) == score
  for n in 0..starts.size {
    var sooner = copy starts
    sooner[n] -= 1h
    expect model_score(facts, deadlines: sooner.sorted()) != score
  }
}

test "no equal plan can start a handover sooner, and each of those after it as soon" (seed: u64) {
  facts = facts_with_few_keys(seed)
  plan = make(facts)
  (score, starts) = (score_of(facts, plan), starts_of(plan))
  for n, start in starts {
    expect model_score(facts, deadlines: List.filled(n + 1, start - 1h) + starts[n + 1..]) != score
  }
}

fn facts_with_many_keys(seed: u64) -> Facts {
  random_facts(seed, 4 + Int(seed % 3), staff_count: 8)
}

test "with more keys, no plan is better either" (seed: u64) {
  facts = facts_with_many_keys(seed)
  expect score_of(facts, make(facts)) == model_score(facts)
}

test "with call-outs, no plan is better, and no other key is to be collected" (seed: u64) {
  facts = with_callouts(random_facts(seed, 1 + Int(seed % 5), staff_count: 7), seed)
  plan = make(facts)
  expect score_of(facts, plan) == model_score(facts)
  expect plan.to_collect.size == facts.keys.count(key => is_stranded(facts, key.holder))
}

test "kept keys stay put, and no plan for the others is better" (seed: u64) {
  var facts = with_kept_keys(random_facts(seed, 1 + Int(seed % 6), staff_count: 7), seed)
  if each(false, true) { facts = with_callouts(facts, seed) }

  plan = make(facts)
  expect score_of(facts, plan) == model_score(facts)
  for index, key in facts.keys {
    if key.is_kept { expect plan.journeys[index].handovers.is_empty() }

    is_in_wrong_hands = facts.rota.leaving.has(key.holder) or not facts.rota.trusted.has(key.holder)
    expect plan.to_collect.any(wanted => wanted.key == key.label)
      == if key.is_kept { is_in_wrong_hands } else { is_stranded(facts, key.holder) }
  }
}

// The search's answer if it has no time to try other choices of who does each duty.
fn hurried_plan(facts: Facts) -> Plan {
  journeys = search.best_journeys(facts.rota, facts.now, facts.keys, max_work: 0)
  expect journeys.all(journey => journey.is_sound(facts.rota, facts.now))
  assignments = make(facts).assignments.map(listed => {
    Assignment { ..listed, covers: covers_for(facts, journeys, listed.duty) }
  })

  Plan { journeys, assignments, to_collect: [] }
}

test "a search that runs out of time covers just as much" (seed: u64) {
  var facts = random_facts(seed, 4 + Int(seed % 9), staff_count: 8)
  if each(false, true) { facts = with_callouts(facts, seed) }
  if each(false, true) { facts = with_kept_keys(facts, seed) }

  (hurried, full) = (score_of(facts, hurried_plan(facts)), score_of(facts, make(facts)))
  expect (hurried.0, hurried.1) == (full.0, full.1) and hurried.2 >= full.2
}

test "choosing who does a shared duty can save a handover" {
  facts = facts_with_many_keys(15_471_444_953_248_318_069)
  expect score_of(facts, hurried_plan(facts)) == (0, 1, 3)
  expect score_of(facts, make(facts)) == (0, 1, 2) and model_score(facts) == (0, 1, 2)
}

test "a key that isn't kept is to be collected only if no handovers could get it back" (seed: u64) {
  facts = random_facts(seed, 5)
  stranded = facts.keys.filter(key => is_stranded(facts, key.holder))
  expect make(facts).to_collect.map(wanted => copy wanted.key)
    == stranded.map(key => copy key.label)
}

test "more than three keys never cover less than three of them do" (seed: u64) {
  facts = random_facts(seed, 7)
  fewer = Facts { ..facts, keys: facts.keys[..3] }
  expect model_score(fewer) is some(best) and score_of(facts, make(facts)).1 <= best.1
}

test "following the plan doesn't change the rest of it" (seed: u64) {
  var facts = random_facts(seed, 3)
  if each(false, true) { facts = with_callouts(facts, seed) }
  if each(false, true) { facts = with_kept_keys(facts, seed) }

  var plan = make(facts)
  loop {
    waiting = [0, 1, 2].filter(key => not plan.journeys[key].handovers.is_empty())
    key = waiting.min_by(key => plan.journeys[key].handovers[0].earliest) else break
    made = plan.journeys[key].handovers.remove(0)
    facts.now = made.earliest
    facts.keys[key].holder = made.receiver
    plan.journeys[key].key.holder = made.receiver
    expect make(facts).journeys == plan.journeys
  }
}
