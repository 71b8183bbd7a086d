// Logging in and out. Nobody signs up by themselves.
import server/http { Anyone, NoLimit, Request, Response }
import server/members
import server/verbs { Verbs }
import ./access { Worker }
import ./state { database, manager_role, Person }

pub fn add_routes(edit router: http.Router<Text>) {
  router.write("POST /logout", log_out)

  // This hashes a password, so it gets a longer time limit.
  router.with(members.slow, group => group.write("POST /login", log_in))
}

// Adds the manager that the settings name, unless an earlier start has.
pub fn add_manager() {
  members.add_admin_from_env_with(
    "MANAGER_NAME",
    "MANAGER_PASSWORD",
    database,
    manager_role,
    (draft, manager) => {
      draft.state.people.insert(manager.id, Person { name: manager.name, is_trusted: true })
    },
  )
}

// server/members limits guessing itself.
fn log_in(_: Anyone<NoLimit>, request: Request) -> Response {
  members.log_in_by_name(request, database)
}

fn log_out(caller: Worker, request: Request) -> Response {
  members.log_out(request, caller, database)
}
