// Helpers that write times and shifts briefly, in the week that the scenes begin in.
import time
import ./rota { Shift }

const days: [Str] = ["mon", "tue", "wed", "thu", "fri", "sat", "sun"]

// Reads a time such as "tue 08:00".
pub fn at(text: Str) -> Moment {
  [day, clock] = text.words().list() else panic("that isn't a time")
  date = 1 + (days.find(day) else panic("that isn't a day"))
  time.parse("2027-03-0{date}T{clock}:00Z") else panic("that isn't a time of day")
}

// The reverse of `at`.
pub fn brief(moment: Moment) -> Text {
  minutes = (moment - at("mon 00:00")).seconds() / 60
  "{days[minutes / 1_440]} {(minutes / 60 % 24).zero_pad(2)}:{(minutes % 60).zero_pad(2)}"
}

// Reads a shift such as "ann tue 08:00 16:00".
pub fn shift(text: Str) -> Shift {
  [person, day, starts, ends] = text.words().list() else panic("that isn't a shift")
  Shift { person, starts: at("{day} {starts}"), ends: at("{day} {ends}") }
}
