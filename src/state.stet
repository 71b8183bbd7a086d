// The stored data, and the rules that every change to it has to follow.
import error
import unicode
import server/saved_state { Tx }
import server/store

// Someone who works at the restaurant, or used to.
pub data Person { name: Text, is_trusted: Bool }

pub data PersonIndexes { name: store.Index<Text> }

pub PersonIndexes is store.Indexes<Text, Person> {
  fn add_keys(edit self, _id: Text, person: Person) {
    @name.add_unique(unicode.name_key(person.name))
  }
}

pub type State {
  // By account id.
  pub people: store.Table<Text, Person, store.InMemory, PersonIndexes> = store.Table(),
}

pub State is store.Tables

pub fn State.person(self, id: Str) -> Person {
  @people.get(id) else panic("every account is on the staff list, and stays there")
}

// Returns the person's id too. Fails with 404 if nobody has that name.
pub fn State.person_named(self, name: Str) -> (Text, Person) {
  @people.find(it => it.name, unicode.name_key(name))
    else fail error.new(404, "nobody on the staff list has that name", code: "no_such_person")
}

pub const database = saved_state.Database<State>.new()

// The role of a manager's account. Everyone else's is 0.
pub const manager_role = 1

pub State is saved_state.Stored {
  keeps_members = true

  fn rules(before: State, after: State, edit tx: Tx) {
    State { people } = after
    is_manager = tx.role >= manager_role

    tx.guard_rule(
      "only a manager changes the staff list",
      people.all_changes(before.people, (_, _, _) => is_manager),
    )

    kept_people = tx.keeps_rule(
      "nobody is removed from the staff list",
      people.all_changes(before.people, (_, _, person) => person is not none),
    )
    proved require kept_people
  }
}
