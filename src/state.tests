// These tests break each rule in `State.rules` on purpose. The routes never do, so nothing else
// would notice if a rule were weakened or removed.

// Meg is the manager. Ann and Bo are trusted with a key, and Cy isn't.
fn restaurant() -> State {
  var state = State {}
  for name in ["meg", "ann", "bo", "cy"] {
    state.people.insert(name, Person { name, is_trusted: name != "cy" })
  }

  state
}

// Returns whether the rules let `user_id` make this edit to `restaurant()`.
fn is_allowed(user_id: Str, make_edit: fn(edit State)) -> Bool {
  before = restaurant()
  role = if user_id == "meg" { manager_role } else { 0 }
  var after = copy before, tx = saved_state.fake_tx(user_id, Moment.epoch(), role: role)
  make_edit(edit after)
  saved_state.run_rules(before, after, edit tx)
  tx.broken_rule is none
}

test "only a manager changes the staff list" {
  trusted = Person { name: "cy", is_trusted: true }
  expect is_allowed("meg", state => state.people.put("cy", trusted))
  expect not is_allowed("cy", state => state.people.put("cy", trusted))
}

test "nobody is removed from the staff list" {
  expect not is_allowed("meg", state => state.people.remove("cy"))
}
