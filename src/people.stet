// The routes for the staff list.
import json { Json }
import server/http { Request }
import server/verbs { Verbs }
import ./access { Manager }
import ./state { database, Person }

pub fn add_routes(edit router: http.Router<Text>) { router.read("GET /people", list) }

data PersonView is Json { name: Text, trusted: Bool }
data PeopleView is Json { people: List<PersonView> }

fn view(person: Person) -> PersonView {
  PersonView { name: person.name, trusted: person.is_trusted }
}

fn list(_: Manager, request: Request) -> PeopleView {
  database.read(request, state => {
    PeopleView { people: state.people.all_by(it => it.name).values().map(person => view(person)) }
  })
}
