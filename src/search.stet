// Searches for the best journeys. The plan checks what this proposes before it's used.
//
// A *placing* says who has each key. Working back from the last closing, the search finds the least
// cost from each placing to the end of the rota, and then follows those choices from the real one.
// That's exact, but n people and k keys have n^k placings. So more than three keys are first routed
// together by many_keys.stet. This search then takes three of them at a time, around the journeys
// that the others have, which can only make the plan better.
part many_keys

import ./day { Day, Relay }
import ./flow { Arc, Network, Paths }
import ./journey { Journey, KeyPlace }
import ./rota { Duty, DutyKind, Rota }
import ./timing { Draft, TimingId, Timings }

const keys_at_once = 3

// Each of these outweighs all of those below it that a rota can have.
const left_in_wrong_hands = 1_000_000_000_000_000
const untrusted_at_closing = 100_000_000_000
const uncovered_duty = 1_000_000
const one_handover = 1

// Returns a journey for each key, in the same order.
pub fn best_journeys(
  rota: Rota,
  now: Moment,
  keys: [KeyPlace],
  max_work: Int = usual_max_work,
) -> List<Journey> {
  claim result.size == keys.size
  claim every i, key in keys {
    if key.is_kept { result[i] == Journey { key } }
  }

  days = day.days(rota, now, holders: keys.map(key => copy key.holder))

  // A kept key stays put. So does one that can't reach anyone who may keep it, so that it's at
  // least easy to find.
  var journeys = keys.map(key => Journey { key }), movable = List<Size>()
  for index, key in keys {
    if key.is_kept { continue }

    alone = copy search_placings(rota, days, [key], others: [])[0]
    if rota.may_keep_key(alone.last_holder()) { movable.push(index) }
  }

  if movable.size > keys_at_once {
    replan(edit journeys, movable, (moving, others) => {
      route_together(rota, now, days, moving, others, max_work)
    })
  }

  prove every index in movable { not keys[index].is_kept }
  for group in movable.chunks(keys_at_once) {
    replan(edit journeys, group, (moving, others) => search_placings(rota, days, moving, others))
  }

  journeys
}

// Replaces the journeys at the positions in `group`. `plan` is given their keys, and then the other
// journeys.
fn replan(
  edit journeys: [Journey],
  group: [Size],
  plan: fn([KeyPlace], [Journey]) -> List<Journey>,
) {
  claim every i in 0..journeys.size { group.has(i) or journeys[i] == (old journeys)[i] }

  var others = List<Journey>()
  for index, other in journeys {
    if not group.has(index) { others.push(other) }
  }

  found = plan(group.map(index => copy journeys[index].key), others)
  for slot, index in group { journeys[index] = found[slot] }
}

fn is_covered_by(journeys: [Journey], duty: Duty, able: [Text]) -> Bool {
  journeys.any(journey => able.any(person => person == journey.holder_for(duty)))
}

// Numbers every placing of some keys among some people. Written in base `people.size`, a placing's
// number has a digit for each key, which is the position of its holder in `people`.
type Placings {
  people: List<Text>,
  digits: List<List<Size>>,  // By key, and then by placing.
  bases: List<List<Size>>,   // By key, the placings in which its digit is 0.
  size: Int,
}

fn Placings.new(take people: List<Text>, key_count: Size) -> Placings {
  size = people.size.pow(key_count)
  digits = List.filled_by(key_count, key => {
    List.filled_by(size, placing => Size(placing / people.size.pow(key) % people.size))
  })

  // `others` has the other keys' digits, and those above this key's move up to make room for its 0.
  bases = List.filled_by(key_count, key => {
    stride = people.size.pow(key)
    List.filled_by(size / people.size, others => {
      Size(others / stride * stride * people.size + others % stride)
    })
  })

  Placings { people, digits, bases, size }
}

fn Placings.position(self, person: Str) -> Size {
  @people.find_where(known => known == person) else panic("anyone who can get a key is listed")
}

// How much a placing's number changes when a key moves on by one position.
fn Placings.stride(self, key: Size) -> Int { @people.size.pow(key) }

// Adds `cost` for each key that's with someone who matches.
fn Placings.charge_keys(self, edit costs: List<Int>, cost: Int, matches: fn(Str) -> Bool) {
  matching = @people.map(person => matches(person))
  if not matching.has(true) { return }

  for holders in @digits {
    for placing, holder in holders {
      if matching[holder] { costs[placing] += cost }
    }
  }
}

// Adds the cost of an uncovered duty to each placing in which none of the `able` has a key.
fn Placings.charge_duty(self, edit costs: List<Int>, duty: Duty, able: [Text], others: [Journey]) {
  if is_covered_by(others, duty, able) { return }

  is_able = @people.map(person => able.has(person))
  for placing in 0..@size {
    if not @digits.any(holders => is_able[holders[placing]]) { costs[placing] += uncovered_duty }
  }
}

// One key's chance to move on one day.
type Chance {
  key: Size,
  moves: List<List<Move>>,  // By the holder's position.
  best: List<u8?>,          // Which of the holder's moves to make, by placing.
}

type Move { receiver: Size, relay: Relay }

// An exact tie goes to the move that's later in this order. The order is still the same once a
// relay's first handover has been made, so following a plan doesn't change the rest of it.
fn Placings.moves_on(self, today: Day) -> List<List<Move>> {
  @people.map(holder => {
    relays = today.relays.get(holder) else return List<Move>()
    moves = relays.map(relay => Move { receiver: @position(relay.receiver), relay })
    moves.sorted_by(move => (move.relay.handovers.size, -move.receiver))
  })
}

// The positions of those who could give or get a key. A move changes nothing for anyone else.
fn involved_in(moves: [List<Move>]) -> List<Int> {
  List.filled_by(moves.size, person => person).filter(person => {
    not moves[person].is_empty() or moves.any(own => own.any(move => move.receiver == person))
  })
}

// The best plan from one placing to the end of the rota.
data Prospect { cost: Int, timing: TimingId }

// Turns each placing's cost and timing from just after a key's chance to move into those from just
// before it. A move leads to a placing that differs only in who has this key, so those are weighed
// together.
fn Placings.weigh(
  self,
  edit costs: List<Int>,
  edit timings: Timings,
  key: Size,
  moves: [List<Move>],
) -> Chance {
  (stride, involved) = (@stride(key), involved_in(moves))
  var best = List<u8?>.filled(@size, none)
  var if_held_by = List.filled(@people.size, Prospect { cost: 0, timing: timing.no_handovers })
  for base in @bases[key] {
    var least_cost = Int.max_value()
    for holder in involved {
      placing = base + holder * stride
      if_held_by[holder] = Prospect { cost: costs[placing], timing: timings.by_placing[placing] }
      least_cost = min(least_cost, costs[placing])
    }

    for holder in involved {
      // Every move costs something, so none can improve on the cheapest of these placings.
      if if_held_by[holder].cost == least_cost { continue }

      choice = best_choice(holder, moves[holder], if_held_by, edit timings)
      placing = base + holder * stride
      costs[placing] = choice.cost
      timings.by_placing[placing] = timings.id_of(choice.draft)
      best[placing] = choice.move
    }
  }

  Chance { key, moves, best }
}

// `move` is a position among the holder's moves, or none if the key stays put.
data Choice { move: u8?, cost: Int, draft: Draft }

// What `holder` should do with the key. `if_held_by` says what follows if each person ends up with
// it. An exact tie goes to the last of the moves.
fn best_choice(
  holder: Int,
  moves: [Move],
  if_held_by: [Prospect],
  edit timings: Timings,
) -> Choice {
  staying = if_held_by[holder]
  var best = Choice {
    move: none,
    cost: staying.cost,
    draft: Draft { timing: staying.timing, starts: [] },
  }

  for index, move in moves {
    afterward = if_held_by[move.receiver]
    cost = afterward.cost + move.relay.handovers.size * one_handover
    if cost > best.cost { continue }

    // At the same cost, sooner is better, since a handover that's missed then has another chance.
    draft = Draft { timing: afterward.timing, starts: move.relay.starts }
    if cost < best.cost or timings.is_as_soon(draft, best.draft) {
      best = Choice { move: u8(index), cost, draft }
    }
  }

  best
}

// Returns the best journeys for `keys`, given that the `others` cover some duties already.
fn search_placings(rota: Rota, days: [Day], keys: [KeyPlace], others: [Journey]) -> List<Journey> {
  holders = Set.of(keys.map(key => copy key.holder))
  placings = Placings(rota.trusted.union(holders).keys().sorted(), keys.size)

  var costs = List.filled(placings.size, 0), chances = List<Chance>()
  var timings = Timings(placings.size)
  placings.charge_keys(edit costs, left_in_wrong_hands, person => not rota.may_keep_key(person))
  for today in reverse days {
    placings.charge_keys(edit costs, untrusted_at_closing, person => not rota.trusted.has(person))
    placings.charge_duty(edit costs, today.closing, today.closers, others)
    moves = placings.moves_on(today)
    if moves.any(own => not own.is_empty()) {
      for key in reverse 0..keys.size {
        chances.push(placings.weigh(edit costs, edit timings, key, moves))
      }

      timings.finish_day()
    }

    placings.charge_duty(edit costs, today.opening, today.openers, others)
  }

  var journeys = keys.map(key => Journey { key }), placing = 0
  for index, key in keys {
    placing += placings.position(key.holder) * placings.stride(index)
  }

  for chance in reverse chances {
    holder = placings.digits[chance.key][placing]
    move = chance.moves[holder][chance.best[placing] else continue]
    journeys[chance.key].handovers.extend(move.relay.handovers)
    placing += (move.receiver - holder) * placings.stride(chance.key)
  }

  journeys
}
