import ./rota { Shift }
import ./week { at, handover, rota_of }

// The handovers of each key, which start with these holders.
fn planned(rota: Rota, holders: [Str]) -> List<List<journey.Handover>> {
  keys = holders.map(holder => KeyPlace { label: "key", holder })
  best_journeys(rota, at("mon 00:00"), keys).map(found => copy found.handovers)
}

test "no key moves if none has to" {
  rota = rota_of(["ann mon 08:00 16:00", "bo mon 12:00 23:00"])
  expect planned(rota, ["ann", "bo", "ann"]).all(handovers => handovers.is_empty())
  expect planned(rota, []).is_empty()
}

test "a key is handed over days ahead, if that's the only chance" {
  rota = rota_of(["ann mon 08:00 23:00", "bo mon 12:00 14:00", "bo fri 08:00 23:00"])
  expect planned(rota, ["ann", "ann"]).flat_map(handovers => handovers)
    == [handover("ann bo mon 12:00 14:00")]
}

test "of two who arrive together, the one who has a key opens" {
  rota = rota_of([
    "ann mon 08:00 23:00",
    "bo mon 08:00 23:00",
    "ann tue 08:00 12:00",
    "bo tue 08:00 12:00",
  ])
  expect planned(rota, [each("ann", "bo")])[0].is_empty()
}

test "a handover is planned for the first of two equal chances" {
  rota = rota_of([
    "ann mon 08:00 23:00",
    "bo mon 12:00 14:00",
    "ann tue 08:00 23:00",
    "bo tue 12:00 14:00",
    "bo wed 08:00 23:00",
  ])
  expect planned(rota, ["ann", "ann"]).flat_map(handovers => handovers)
    == [handover("ann bo mon 12:00 14:00")]
}

test "someone who is no longer trusted gives up their key on the first day that they can" {
  shifts: [Str] = [
    "ann mon 08:00 23:00",
    "dee mon 12:00 14:00",
    "dee tue 08:00 23:00",
    "bo tue 12:00 14:00",
    "bo wed 08:00 23:00",
  ]
  expect planned(rota_of(shifts, untrusted: ["dee"]), ["dee"])[0]
    == [handover("dee ann mon 12:00 14:00")]
}

test "a fourth key saves the other three a handover" {
  rota = rota_of(["ann mon 08:00 16:00", "bo mon 12:00 23:00"])
  expect planned(rota, ["ann", "ann", "ann", "bo"]).all(handovers => handovers.is_empty())
}

test "a fourth key isn't sent away from a duty that only it can cover" {
  var rota = rota_of([
    "cat mon 07:00 10:00",
    "eve mon 10:00 13:00",
    "bob tue 15:00 18:00",
    "cat tue 16:00 20:00",
    "dan wed 07:00 13:00",
  ])
  rota.shifts.push(Shift { person: "dan", starts: at("tue 16:00"), ends: at("wed 01:00") })
  rota.trusted.add("fay")
  expect planned(rota, ["bob", "fay", "fay", "eve"])
    == [[handover("bob dan tue 16:00 18:00")], [], [], []]
}
