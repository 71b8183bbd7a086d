// The stored data. state_rules.stet has the rules that every change to it has to follow.
part state_rules

import error
import unicode
import server/saved_state { Tx }
import server/store
import ./absence { Absence }
import ./look_back
import ./rota { Duty, Shift }

// Someone who works at the restaurant, or used to.
pub data Person {
  name: Text,
  is_trusted: Bool,
  leaves_at: Moment? = none,
  more_shifts: Bool = false,  // They're to be given more shifts before they leave.
  invited_by: Text? = none,   // The manager who made their latest invitation.
}

pub fn Person.is_named(self, name: Str) -> Bool {
  unicode.name_key(@name) == unicode.name_key(name)
}

pub fn Person.has_left(self, now: Moment) -> Bool { @leaves_at is some(time) and time <= now }

// A promise of more shifts stops counting this long before someone leaves.
const last_week = 168h

// Whether their last entered shift is their final one. `horizon` is the end of anyone's last
// entered shift, or now if that's later.
pub fn Person.has_final_shift(self, horizon: Moment) -> Bool {
  @leaves_at is some(time) and (not @more_shifts or time <= horizon + last_week)
}

pub fn Person.may_carry_key(self, now: Moment) -> Bool {
  claim result == (@is_trusted and (@leaves_at is not some(time) or now < time))

  @is_trusted and not @has_left(now)
}

pub data PersonIndexes { name: store.Index<Text> }

pub PersonIndexes is store.Indexes<Text, Person> {
  fn add_keys(edit self, _id: Text, person: Person) {
    @name.add_unique(unicode.name_key(person.name))
  }
}

pub type Label = Text
  where 1 <= it.size <= 40 and it.bytes.all(c => c is 'a'..='z' | '0'..='9' | '-'),
    "must be 1 to 40 lower-case letters, digits or hyphens"

// A kept key stays with its holder, so the plan asks for no handover of it.
pub data DoorKey { holder: Text, is_kept: Bool = false }

// A handover that its receiver has confirmed.
pub data ConfirmedHandover { giver: Text, receiver: Text, at: Moment }

pub data HistoryIndexes { at: store.Index<Moment> }

pub HistoryIndexes is store.Indexes<(Text, Text), ConfirmedHandover> {
  fn add_keys(edit self, _id: (Text, Text), confirmed: ConfirmedHandover) { @at.add(confirmed.at) }
}

// Who had a key when it was retired. That's no handover, so it isn't in the key's history.
pub data Retirement { holder: Text, at: Moment }

pub data RetirementIndexes { at: store.Index<Moment> }

pub RetirementIndexes is store.Indexes<(Text, Text), Retirement> {
  fn add_keys(edit self, _id: (Text, Text), retired: Retirement) { @at.add(retired.at) }
}

// A row that says who stopped having a key, and when.
pub trait Parting {
  last_holder(self) -> Str
  time(self) -> Moment
}

pub ConfirmedHandover is Parting {
  fn last_holder(self) -> Str {
    claim result == @giver

    @giver
  }

  fn time(self) -> Moment { @at }
}

pub Retirement is Parting {
  fn last_holder(self) -> Str { @holder }
  fn time(self) -> Moment { @at }
}

pub data ShiftIndexes { end: store.Index<Moment>, person_and_end: store.Index<(Text, Moment)> }

pub ShiftIndexes is store.Indexes<Text, Shift> {
  fn add_keys(edit self, _id: Text, shift: Shift) {
    @end.add(shift.ends)
    @person_and_end.add((shift.person, shift.ends))
  }
}

pub data AbsenceIndexes { end: store.Index<Moment>, person_and_end: store.Index<(Text, Moment)> }

pub AbsenceIndexes is store.Indexes<Text, Absence> {
  fn add_keys(edit self, _id: Text, absence: Absence) {
    @end.add(absence.until)
    @person_and_end.add((absence.person, absence.until))
  }
}

// Someone who is booked to come just for one duty. callout.stet says whether it counts.
pub data Callout { person: Text, duty: Duty }

pub data CalloutIndexes { at: store.Index<Moment> }

pub CalloutIndexes is store.Indexes<Text, Callout> {
  fn add_keys(edit self, _id: Text, callout: Callout) { @at.add(callout.duty.at) }
}

pub data AlarmCode { hash: Text }
pub data AlarmCodeIndexes { hash: store.Index<Text> }

pub AlarmCodeIndexes is store.Indexes<Text, AlarmCode> {
  fn add_keys(edit self, _person: Text, code: AlarmCode) { @hash.add_unique(code.hash) }
}

// Rows refer to a person by the id of their account.
pub type State {
  pub people: store.Table<Text, Person, store.InMemory, PersonIndexes> = store.Table(),
  pub keys: store.Table<Text, DoorKey> = store.Table(),  // by label
  pub shifts: store.Table<Text, Shift, store.InMemory, ShiftIndexes> = store.Table(),
  pub absences: store.Table<Text, Absence, store.InMemory, AbsenceIndexes> = store.Table(),
  pub callouts: store.Table<Text, Callout, store.InMemory, CalloutIndexes> = store.Table(),

  // By the key's label, and then oldest first.
  pub history: store.Table<(Text, Text), ConfirmedHandover, store.InMemory, HistoryIndexes> =
    store.Table(),

  // Likewise, since a label can be used again if its key was never handed over.
  pub retirements: store.Table<(Text, Text), Retirement, store.InMemory, RetirementIndexes> =
    store.Table(),

  // By person.
  pub alarm_codes: store.Table<Text, AlarmCode, store.InMemory, AlarmCodeIndexes> = store.Table(),
}

// The history was first stored under another name, which the saved data still has.
pub State is store.Tables { history as "receipts" }

pub fn State.person(self, id: Str) -> Person {
  @people.get(id) else panic("every account is on the staff list, and stays there")
}

pub fn State.has_left(self, id: Str, now: Moment) -> Bool {
  @people.get(id) is some(person) and person.has_left(now)
}

pub fn State.refuse_if_left(self, id: Str, now: Moment) {
  if @has_left(id, now) {
    fail error.forbidden("you no longer work here", code: "has_left")
  }
}

// Returns the person's id too. Fails with 404 if nobody has that name.
pub fn State.person_named(self, name: Str) -> (Text, Person) {
  @people.find(it => it.name, unicode.name_key(name))
    else fail error.new(404, "nobody on the staff list has that name", code: "no_such_person")
}

// The part of a shift that comes before its person's resignation takes effect.
pub fn State.before_leaving(self, shift: Shift) -> Shift? {
  leaves_at = @person(shift.person).leaves_at else return shift
  if shift.starts < leaves_at { Shift { ..shift, ends: min(shift.ends, leaves_at) } } else { none }
}

// These two return each row with its id. look_back.stet says which time each reader passes.
pub fn State.shifts_ending_from(self, time: Moment) -> List<(Text, Shift)> {
  claim every (id, shift) in result { @shifts.row(id) == shift and shift.ends >= time }
  claim every id: Text {
    if @shifts.row(id) is some(shift) and shift.ends >= time { result.has((id, shift)) }
  }

  @shifts.all_by(it => it.end).from(time).to_list()
}

pub fn State.absences_ending_from(self, time: Moment) -> List<(Text, Absence)> {
  claim every (id, away) in result { @absences.row(id) == away and away.until >= time }
  claim every id: Text {
    if @absences.row(id) is some(away) and away.until >= time { result.has((id, away)) }
  }

  @absences.all_by(it => it.end).from(time).to_list()
}

// By time and then name, so that a plan doesn't depend on their ids.
pub fn State.current_callouts(self, now: Moment) -> List<(Text, Callout)> {
  claim every (id, it) in result { @callouts.row(id) == it and it.duty.at >= now - 30m }
  claim every id: Text {
    if @callouts.row(id) is some(it) and it.duty.at >= now - 30m { result.has((id, it)) }
  }

  current = @callouts.all_by(it => it.at).from(now - look_back.for_current_rows).to_list()
  current.sorted_by(((_, it)) => (it.duty.at, unicode.name_key(@person(it.person).name)))
}

pub fn State.has_callout(self, callout: Callout) -> Bool {
  @callouts.all_with_key(it => it.at, callout.duty.at).values().has(callout)
}

pub const database = saved_state.Database<State>.new()

// The role of a manager's account. Everyone else's is 0.
pub const manager_role = 1
