// The routes for entering shifts.
import error
import json { Json }
import server/http { Request, Response }
import server/verbs { Verbs }
import ./access { Manager, Worker }
import ./look_back
import ./rota { longest_shift, Shift }
import ./state { database, State }

pub fn add_routes(edit router: http.Router<Text>) {
  router.read("GET /shifts", list)
  router.write("POST /shifts", add)
  router.write("DELETE /shifts/:id", remove)
}

pub data ShiftView is Json { id: Text, person: Text, starts: Moment, ends: Moment }
pub data ShiftsView is Json { shifts: List<ShiftView> }

fn view(state: State, id: Str, shift: Shift) -> ShiftView {
  ShiftView { id, person: state.person(shift.person).name, starts: shift.starts, ends: shift.ends }
}

fn list(_: Worker, request: Request) -> ShiftsView {
  now = Clock.now()
  database.read(request, state => listing(state, now))
}

pub fn listing(state: State, now: Moment) -> ShiftsView {
  // The manager can find any shift until a day after its end, and no other is listed.
  claim every id: Text {
    if state.shifts.row(id) is some(shift) and now <= shift.ends + 24h {
      any shown in result.shifts { shown.id == id }
    }
  }

  claim every shown in result.shifts {
    state.shifts.row(shown.id) is some(shift)
      and now <= shift.ends + 24h
      and shown.person == state.people.row(shift.person)?.name
      and (shown.starts, shown.ends) == (shift.starts, shift.ends)
  }

  listed = state.shifts_ending_from(now - look_back.for_shift_list)
  shifts = listed.map(((id, shift)) => view(state, id, shift))
  ShiftsView { shifts: shifts.sorted_by(shift => shift.starts) }
}

// A mistyped date would otherwise hide the closings of several days.
data NewShift is Json { person: Text, starts: Moment, ends: Moment }
  where starts < ends and ends <= starts + longest_shift,
    "must end after it starts, and within 24 hours"

data NewShifts is Json { shifts: List<NewShift> }

// Adds all of the shifts, or none.
fn add(manager: Manager, request: Request, new: NewShifts) -> Response {
  database.write(request, manager, (state, tx) => {
    var added = List<ShiftView>()
    for index, entry in new.shifts {
      (person, _) = state.person_named(entry.person)
      shift = Shift { person, starts: entry.starts, ends: entry.ends }
      if overlaps_own_shift(state, shift) {
        fail error.conflict("shifts[{index}] overlaps another of that person's", code: "overlap")
      }

      id = tx.new_id()
      added.push(view(state, id, shift))
      state.shifts.insert(id, shift)
    }

    http.json_of(201, ShiftsView { shifts: added })
  })
}

// One person's saved shifts don't overlap, so only the next of them to end can overlap this one.
fn overlaps_own_shift(state: State, shift: Shift) -> Bool {
  own = state.shifts.all_by(it => it.person_and_end).under(shift.person)
  own.after((shift.person, shift.starts)).limit(1).values().any(next => next.starts < shift.ends)
}

fn remove(manager: Manager, request: Request, id: Str) -> Response {
  database.write(request, manager, (state, _) => {
    if not state.shifts.has(id) { fail error.not_found() }

    state.shifts.remove(id)
    http.empty(204)
  })
}
