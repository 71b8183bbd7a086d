import ./week { at, shift }

fn duties_of(lines: [Str]) -> List<Duty> { duties(lines.map(line => shift(line))) }

fn day(opens: Str, closes: Str) -> List<Duty> {
  [Duty { kind: :opening, at: at(opens) }, Duty { kind: :closing, at: at(closes) }]
}

expect duties_of([]).is_empty()

test "shifts that overlap or touch make one day, in any order" {
  shifts: [Str] = ["cy mon 16:00 23:00", "ann mon 08:00 16:00", "bo mon 10:00 12:00"]
  expect duties_of(shifts) == day("mon 08:00", "mon 23:00")
}

test "people who arrive and leave together share one opening and one closing" {
  expect duties_of(["ann mon 08:00 16:00", "bo mon 08:00 16:00"]) == day("mon 08:00", "mon 16:00")
}

test "an empty restaurant is locked, even between lunch and dinner" {
  expect duties_of(["ann mon 17:00 23:00", "ann mon 10:00 15:00"])
    == day("mon 10:00", "mon 15:00") + day("mon 17:00", "mon 23:00")
}
