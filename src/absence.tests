import ./week { at, shift }

// What's left of Ann's shift from 08:00 to 16:00.
fn left(person: Str, from: Str, until: Str) -> List<Shift> {
  attended([shift("ann tue 08:00 16:00")], [Absence { person, from: at(from), until: at(until) }])
}

test "an absence takes out just its own time, from just that person's shifts" {
  whole: List<Shift> = [shift("ann tue 08:00 16:00")]
  expect left("ann", "tue 08:00", "tue 16:00").is_empty()
  expect left("ann", "mon 00:00", "fri 00:00").is_empty()
  expect left("ann", "tue 12:00", "fri 00:00") == [shift("ann tue 08:00 12:00")]
  expect left("ann", "mon 00:00", "tue 12:00") == [shift("ann tue 12:00 16:00")]
  expect left("ann", "tue 10:00", "tue 12:00")
    == [shift("ann tue 08:00 10:00"), shift("ann tue 12:00 16:00")]
  expect left("ann", "mon 00:00", "tue 08:00") == whole
  expect left("ann", "tue 16:00", "fri 00:00") == whole
  expect left("bo", "mon 00:00", "fri 00:00") == whole
}
