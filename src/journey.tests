import ./rota { CountedCallout }
import ./week { at, handover, rota_of, shift }

fn anns_key() -> KeyPlace { KeyPlace { label: "red", holder: "ann" } }

// Dee isn't trusted.
fn is_sound(lines: [Str], now: Str = "mon 09:00") -> Bool {
  shifts: [Str] = [
    "ann mon 08:00 16:00",
    "bo mon 12:00 20:00",
    "cy mon 14:00 23:00",
    "dee mon 08:00 23:00",
  ]
  journey = Journey { key: anns_key(), handovers: lines.map(line => handover(line)) }
  journey.is_sound(rota_of(shifts, untrusted: ["dee"]), at(now))
}

test "a journey is sound if each handover can be made in turn" {
  expect is_sound([])
  expect is_sound(["ann bo mon 12:00 16:00", "bo cy mon 14:00 20:00"])
}

test "the check refuses each kind of bad handover" {
  expect not is_sound(["ann bo mon 11:59 16:00"])  // Bo hasn't come.
  expect not is_sound(["ann bo mon 12:00 16:01"])  // Ann has gone.
  expect not is_sound(["ann bo mon 12:00 16:00"], now: "mon 12:01")
  expect not is_sound(["bo cy mon 14:00 20:00"])  // Bo hasn't the key.
  expect not is_sound(["ann ann mon 12:00 16:00"])
  expect not is_sound(["ann dee mon 08:00 16:00", "dee cy mon 14:00 23:00"])
  expect not is_sound(["ann bo mon 15:00 16:00", "bo cy mon 14:00 20:00"])
  expect not is_sound(["ann bo mon 12:00 16:00", "bo cy mon 14:00 15:00"])
}

test "a handover comes after an opening at the same time, and before a closing" {
  journey = Journey { key: anns_key(), handovers: [handover("ann bo mon 12:00 12:00")] }
  expect journey.holder_for(Duty { kind: :opening, at: at("mon 12:00") }) == "ann"
  expect journey.holder_for(Duty { kind: :closing, at: at("mon 12:00") }) == "bo"
}

test "the check allows a handover during a call-out, unless the restaurant shuts meanwhile" {
  var rota = rota_of(["bo mon 08:00 08:10", "cy mon 08:12 16:00"])
  rota.trusted.add("ann")
  for name in ["ann", "cy"] {
    duty = Duty { kind: :opening, at: at("mon 08:00") }
    rota.callouts.push(CountedCallout { duty, hours: shift("{name} mon 08:00 08:15") })
  }

  (until, is_open) = each(("08:10", true), ("08:11", false), ("08:15", false))
  journey = Journey { key: anns_key(), handovers: [handover("ann cy mon 08:00 {until}")] }
  expect journey.is_sound(rota, at("mon 07:00")) == is_open
}

test "the check refuses a journey that ends with a leaver" {
  rota = rota_of(["ann mon 08:00 16:00", "bo mon 12:00 20:00"], leaving: ["bo"])
  journey = Journey { key: anns_key(), handovers: [handover("ann bo mon 12:00 16:00")] }
  expect not journey.is_sound(rota, at("mon 09:00"))
}
