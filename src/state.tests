// These tests break each rule in `State.rules` on purpose. The routes never do, so nothing else
// would notice if a rule were weakened or removed.
import ./week

// Meg is the manager. Ann and Bo are trusted with a key, and Cy isn't. Ann has the red key, and
// Bo keeps the green one.
fn restaurant() -> State {
  var state = State {}
  for name in ["meg", "ann", "bo", "cy"] {
    state.people.insert(name, Person { name, is_trusted: name != "cy" })
  }

  state.keys.insert("red", DoorKey { holder: "ann" })
  state.keys.insert("green", DoorKey { holder: "bo", is_kept: true })
  state.history.insert(("red", "1"), ConfirmedHandover {
    giver: "meg",
    receiver: "ann",
    at: Moment.epoch(),
  })

  state.history.insert(("lost", "1"), confirmed("meg", "bo"))
  state.retirements.insert(("lost", "1"), retirement("bo"))
  state.alarm_codes.insert("ann", AlarmCode { hash: "old" })
  state
}

// Returns whether the rules let `user_id` make this edit to `restaurant()`.
fn is_allowed(user_id: Str, make_edit: fn(edit State)) -> Bool {
  before = restaurant()
  role = if user_id == "meg" { manager_role } else { 0 }
  var after = copy before, tx = saved_state.fake_tx(user_id, Moment.epoch(), role: role)
  make_edit(edit after)
  saved_state.run_rules(before, after, edit tx)
  tx.broken_rule is none
}

test "only a manager changes the staff list" {
  trusted = Person { name: "cy", is_trusted: true }
  expect is_allowed("meg", state => state.people.put("cy", trusted))
  expect not is_allowed("cy", state => state.people.put("cy", trusted))
}

test "nobody is removed from the staff list" {
  expect not is_allowed("meg", state => state.people.remove("cy"))
}

fn confirmed(giver: Str, receiver: Str) -> ConfirmedHandover {
  ConfirmedHandover { giver, receiver, at: Moment.epoch() }
}

// Returns whether `user_id` may give the red key this holder, and add these to its history.
fn may_record(user_id: Str, holder: Str, history: [ConfirmedHandover]) -> Bool {
  is_allowed(user_id, state => {
    state.keys.put("red", DoorKey { holder })
    for index, added in history { state.history.insert(("red", "new {index}"), added) }
  })
}

test "only the receiver changes a key's holder" {
  expect may_record("bo", "bo", [confirmed("ann", "bo")])
  expect not may_record(each("ann", "meg"), "bo", [confirmed("ann", "bo")])
  expect not is_allowed("meg", state => state.keys.put("blue", DoorKey { holder: "bo" }))
}

test "a change of holder is recorded once, under that key" {
  expect not may_record("bo", "bo", [])
  expect not may_record("bo", "bo", [confirmed("ann", "bo"), confirmed("ann", "bo")])
  expect not is_allowed("bo", state => {
    state.keys.put("red", DoorKey { holder: "bo" })
    state.history.insert(("blue", "1"), confirmed("ann", "bo"))
  })
}

test "a recorded handover says what really happened" {
  expect not may_record("bo", "bo", [confirmed("meg", "bo")])
  expect not may_record("bo", "bo", [confirmed("ann", "meg")])
  expect not may_record("bo", "bo", [
    ConfirmedHandover { ..confirmed("ann", "bo"), at: Moment.epoch() - 1s },
  ])
  expect not may_record("bo", "ann", [confirmed("ann", "bo")])
  expect not may_record("ann", "ann", [confirmed("ann", "ann")])
}

test "a key is handed over only to someone who is trusted" {
  expect not may_record("cy", "cy", [confirmed("ann", "cy")])
}

fn retirement(holder: Str) -> Retirement { Retirement { holder, at: Moment.epoch() } }

// Returns whether `user_id` may remove the red key, and record these.
fn may_retire(user_id: Str, records: [Retirement]) -> Bool {
  is_allowed(user_id, state => {
    state.keys.remove("red")
    for index, added in records { state.retirements.insert(("red", "{index}"), added) }
  })
}

test "a key's retirement is recorded once, says what really happened, and stays" {
  expect not may_retire("meg", [])
  expect not may_retire("meg", [retirement("ann"), retirement("ann")])
  expect not may_retire("meg", [retirement("bo")])
  expect not may_retire("meg", [Retirement { holder: "ann", at: Moment.epoch() + 1s }])
  expect not is_allowed("meg", state => state.retirements.insert(("red", "1"), retirement("ann")))
  expect not is_allowed("meg", state => state.retirements.remove(("lost", "1")))
}

test "only a manager adds or retires a key" {
  expect may_retire("meg", [retirement("ann")])
  expect not may_retire("ann", [retirement("ann")])
  expect not is_allowed("ann", state => state.keys.put("blue", DoorKey { holder: "ann" }))
}

test "only a manager marks a key as kept" {
  kept = DoorKey { holder: "ann", is_kept: true }
  expect is_allowed("meg", state => state.keys.put("red", kept))
  expect not is_allowed("ann", state => state.keys.put("red", kept))
}

test "a kept key is unmarked by a manager or by a change of holder, and by nothing else" {
  unmarked = DoorKey { holder: "bo" }
  expect is_allowed("meg", state => state.keys.put("green", unmarked))
  expect not is_allowed("bo", state => state.keys.put("green", unmarked))

  (receiver, is_kept) = (each("ann", "meg"), each(false, true))
  expect is_kept != is_allowed(receiver, state => {
    state.keys.put("green", DoorKey { holder: receiver, is_kept })
    state.history.insert(("green", "1"), confirmed("bo", receiver))
  })
}

test "a new key isn't kept" {
  kept = DoorKey { holder: "meg", is_kept: true }
  expect not is_allowed("meg", state => state.keys.put("blue", kept))
}

test "a new key starts with no history" {
  expect is_allowed("meg", state => state.keys.put("blue", DoorKey { holder: "meg" }))
  expect not is_allowed("meg", state => state.keys.put("lost", DoorKey { holder: "meg" }))
}

test "a confirmed handover is never removed" {
  expect not is_allowed("meg", state => state.history.remove(("red", "1")))
}

test "only a manager changes the rota" {
  shift = week.shift("ann mon 08:00 16:00")
  expect is_allowed("meg", state => state.shifts.insert("1", shift))
  expect not is_allowed("ann", state => state.shifts.insert("1", shift))

  absence = Absence { person: "ann", from: shift.starts, until: shift.ends }
  expect is_allowed("meg", state => state.absences.insert("1", absence))
  expect not is_allowed("ann", state => state.absences.insert("1", absence))

  callout = Callout { person: "ann", duty: Duty { kind: :opening, at: shift.starts } }
  expect is_allowed("meg", state => state.callouts.insert("1", callout))
  expect not is_allowed("ann", state => state.callouts.insert("1", callout))
}

test "only its owner sets an alarm code, though a manager may cancel one" {
  code = AlarmCode { hash: "new" }
  expect is_allowed("ann", state => state.alarm_codes.put("ann", code))
  expect not is_allowed("meg", state => state.alarm_codes.put("ann", code))
  expect is_allowed("meg", state => state.alarm_codes.remove("ann"))
  expect not is_allowed("bo", state => state.alarm_codes.remove("ann"))
}

test "each quota allows its number, and no more" {
  (extra, shift) = (each(0, 1), week.shift("ann mon 08:00 16:00"))
  absence = Absence { person: "ann", from: shift.starts, until: shift.ends }
  quota = each(0..6)
  allowed = is_allowed("meg", state => match quota {
    0 => for n in 4..2_000 + extra {
      state.people.put("{n}", Person { name: "{n}", is_trusted: false })
    }
    1 => for n in 3..30 + extra {
      state.people.put("{n}", Person { name: "{n}", is_trusted: true })
    }
    2 => for n in 2..12 + extra { state.keys.put("{n}", DoorKey { holder: "meg" }) }
    3 => for n in 0..1_000 + extra { state.shifts.put("{n}", shift) }
    4 => for n in 0..200 + extra { state.absences.put("{n}", absence) }
    else => for n in 0..200 + extra {
      duty = Duty { kind: :opening, at: shift.starts + 24h * n }
      state.callouts.put("{n}", Callout { person: "ann", duty })
    }
  })

  expect allowed == (extra == 0)
}
