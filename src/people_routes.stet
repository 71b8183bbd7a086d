// The routes for the staff list.
import error
import json { Json }
import server/auth
import server/http { Request, Response }
import server/members
import server/password_reset
import server/verbs { Verbs }
import ./access { Manager, Worker }
import ./state { database, Person, State }

pub fn add_routes(edit router: http.Router<Text>) {
  router.read("GET /me", show_caller)
  router.read("GET /people", list)
  router.write("POST /people", invite)
  router.write("POST /people/:name/invitation", invite_again)
  router.write("PUT /people/:name/trust", set_trust)
  router.write("PUT /people/:name/resignation", record_resignation)
  router.write("DELETE /people/:name/resignation", withdraw_resignation)
}

pub data PersonView is Json { name: Text, trusted: Bool, leaves_at: Moment?, more_shifts: Bool? }
pub data PeopleView is Json { people: List<PersonView> }

fn view(person: Person) -> PersonView {
  PersonView {
    name: person.name,
    trusted: person.is_trusted,
    leaves_at: person.leaves_at,
    more_shifts: person.leaves_at.map(_ => person.more_shifts),
  }
}

fn show_caller(caller: Worker) -> PersonView { own_entry(database.state(), caller.id) }

pub fn own_entry(state: State, viewer: Str) -> PersonView { view(state.person(viewer)) }

fn list(_: Manager, request: Request) -> PeopleView {
  database.read(request, state => listing(state))
}

pub fn listing(state: State) -> PeopleView {
  PeopleView { people: state.people.all_by(it => it.name).values().map(person => view(person)) }
}

data NewPerson is Json { name: Text, trusted: Bool }

fn invite(manager: Manager, request: Request, new: NewPerson) -> Response {
  code = auth.new_token()
  database.write(request, manager, (state, tx) => {
    permission = members.as_staff(manager)
    member = password_reset.invite_by_hand(edit tx, new.name, code, permission, database)
    person = Person { name: member.name, is_trusted: new.trusted, invited_by: tx.user_id }

    // The library takes a name that has no password yet as a second invitation.
    if state.people.has(member.id) or state.people.has_conflict(member.id, person) {
      fail error.conflict("someone on the staff list has that name", code: "taken")
    }

    state.people.insert(member.id, person)
    http.json_of(201, view(person)).with_token("invitation", code)
  })
}

// For a lost invitation or a forgotten password. The old password, sessions and alarm code stop
// working, in case they were stolen.
fn invite_again(manager: Manager, request: Request, name: Str) -> Response {
  code = auth.new_token()
  database.write(request, manager, (state, tx) => {
    (id, person) = state.person_named(name)
    permission = members.as_staff(manager)
    members.set_password(edit tx, id, members.no_password(), permission, database)
    state.alarm_codes.remove(id)
    state.people.put(id, Person { ..person, invited_by: tx.user_id })
    _ = password_reset.invite_by_hand(edit tx, person.name, code, permission, database)
    http.json_of(201, view(person)).with_token("invitation", code)
  })
}

data Trust is Json { trusted: Bool }

fn set_trust(manager: Manager, request: Request, name: Str, trust: Trust) -> Response {
  database.write(request, manager, (state, _) => {
    (id, person) = state.person_named(name)
    save(edit state, id, Person { ..person, is_trusted: trust.trusted })
  })
}

data Resignation is Json { leaves_at: Moment, more_shifts: Bool = false }

fn record_resignation(
  manager: Manager,
  request: Request,
  name: Str,
  sent: Resignation,
) -> Response {
  database.write(request, manager, (state, tx) => {
    (id, person) = state.person_named(name)
    if id == tx.user_id {
      fail error.conflict("another manager has to record that you're leaving", code: "yourself")
    }

    save(edit state, id, Person {
      ..person,
      leaves_at: sent.leaves_at,
      more_shifts: sent.more_shifts,
    })
  })
}

fn withdraw_resignation(manager: Manager, request: Request, name: Str) -> Response {
  database.write(request, manager, (state, _) => {
    (id, person) = state.person_named(name)
    save(edit state, id, Person { ..person, leaves_at: none, more_shifts: false })
  })
}

fn save(edit state: State, id: Str, person: Person) -> Response {
  state.people.put(id, person)
  http.json_of(200, view(person))
}
