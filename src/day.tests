import ./week { at, handover, rota_of }

// How a key gets from Ann to Cy on the first day, if it can. Dee has a key, but isn't trusted.
fn ann_to_cy(shifts: [Str], now: Str = "mon 00:00") -> List<Handover>? {
  first = copy days(rota_of(shifts, untrusted: ["dee"]), at(now), holders: ["ann", "dee"])[0]
  (try first.relays.get("ann")).first_where(relay => relay.receiver == "cy")?.handovers
}

fn relay(lines: [Str]) -> List<Handover>? { lines.map(line => handover(line)) }

test "a key goes through someone who meets both, if they're trusted" {
  expect ann_to_cy(["ann mon 08:00 12:00", "bo mon 11:00 18:00", "cy mon 17:00 23:00"])
    == relay(["ann bo mon 11:00 12:00", "bo cy mon 17:00 18:00"])
  expect ann_to_cy(["ann mon 08:00 12:00", "dee mon 11:00 18:00", "cy mon 17:00 23:00"]) is none
}

test "a key can't go back in time" {
  expect ann_to_cy(["cy mon 08:00 12:00", "bo mon 11:00 18:00", "ann mon 17:00 23:00"]) is none
}

test "one later handover is better than two earlier ones" {
  shifts: [Str] = [
    "ann mon 08:00 10:00",
    "bo mon 09:00 21:00",
    "cy mon 12:00 23:00",
    "ann mon 22:00 23:00",
  ]
  expect ann_to_cy(shifts) == relay(["ann cy mon 22:00 23:00"])
}

test "only the time that's left is offered" {
  shifts: [Str] = ["ann mon 08:00 16:00", "cy mon 12:00 23:00"]
  expect ann_to_cy(shifts, now: "mon 15:00") == relay(["ann cy mon 15:00 16:00"])
  expect ann_to_cy(shifts, now: "mon 16:00") == relay(["ann cy mon 16:00 16:00"])
  expect ann_to_cy(shifts, now: "mon 16:01") is none
}

test "of two equal ways, a key goes by the one that starts sooner" {
  shifts: [Str] = [
    "ann mon 08:00 12:00",
    "bo mon 09:00 18:00",
    "ed mon 11:00 20:00",
    "cy mon 17:00 23:00",
  ]
  expect ann_to_cy(shifts) == relay(["ann bo mon 09:00 12:00", "bo cy mon 17:00 18:00"])
  expect ann_to_cy(shifts, now: "mon 11:30")
    == relay(["ann bo mon 11:30 12:00", "bo cy mon 17:00 18:00"])
}
