// Helpers that write times and shifts briefly, in the week that the scenes begin in.
import time
import ./journey { Handover }
import ./rota { Rota, Shift }

const days: [Str] = ["mon", "tue", "wed", "thu", "fri", "sat", "sun"]

// Reads a time such as "tue 08:00", or "24 08:00" for a later day. The days count on past the end
// of March.
pub fn at(text: Str) -> Moment {
  [day, clock] = text.words().list() else panic("that isn't a time")
  date = day.to_int() else (1 + (days.find(day) else panic("that isn't a day")))
  (time.parse("2027-03-01T{clock}:00Z") else panic("that isn't a time of day")) + 24h * (date - 1)
}

pub const april_1 = "32 00:00"

// The reverse of `at`.
pub fn brief(moment: Moment) -> Text {
  minutes = (moment - at("mon 00:00")).seconds() / 60
  day = if minutes < 7 * 1_440 { "{days[minutes / 1_440]}" } else { "{1 + minutes / 1_440}" }
  "{day} {(minutes / 60 % 24).zero_pad(2)}:{(minutes % 60).zero_pad(2)}"
}

// Reads a shift such as "ann tue 08:00 16:00".
pub fn shift(text: Str) -> Shift {
  [person, day, starts, ends] = text.words().list() else panic("that isn't a shift")
  Shift { person, starts: at("{day} {starts}"), ends: at("{day} {ends}") }
}

// Reads a handover such as "ann bo tue 12:00 16:00", in which Ann gives a key to Bo.
pub fn handover(text: Str) -> Handover {
  [giver, receiver, day, from, until] = text.words().list() else panic("that isn't a handover")
  Handover { giver, receiver, earliest: at("{day} {from}"), latest: at("{day} {until}") }
}

// Everyone who has a shift is trusted, unless they're listed.
pub fn rota_of(lines: [Str], untrusted: [Str] = [], leaving: [Str] = []) -> Rota {
  shifts = lines.map(line => shift(line))
  people = shifts.map(each_shift => copy each_shift.person)
  Rota {
    shifts,
    trusted: Set.of(people.filter(person => not untrusted.has(person))),
    leaving: Set.of(people.filter(person => leaving.has(person))),
  }
}
