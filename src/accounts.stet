// Joining, and logging in and out. Only those whom a manager has invited can join.
import error
import json { Json }
import server/account
import server/http { Anyone, NoLimit, Request, Response }
import server/members
import server/password_reset
import server/verbs { Verbs }
import ./access { Worker }
import ./state { database, manager_role, Person }

pub fn add_routes(edit router: http.Router<Text>) {
  router.write("POST /logout", log_out)

  // These hash a password, so they get a longer time limit.
  router.with(members.slow, group => {
    group.write("POST /join", join)
    group.write("POST /login", log_in)
  })
}

// Adds the manager that the settings name, unless an earlier start has.
pub fn add_manager() {
  members.add_admin_from_env_with(
    "MANAGER_NAME",
    "MANAGER_PASSWORD",
    database,
    manager_role,
    (draft, manager) => {
      draft.state.people.insert(manager.id, Person { name: manager.name, is_trusted: true })
    },
  )
}

data Joining is Json { invitation: Text, password: account.Password }

// Each person chooses their own password, so that a confirmation really comes from them. The
// library limits guessing, here and in `log_in`.
fn join(_: Anyone<NoLimit>, request: Request, joining: Joining) -> Response {
  password_reset.finish(
    request,
    joining.invitation,
    joining.password,
    database,
    respond: (draft, member) => {
      // The manager who made the invitation may have kept a copy.
      inviter = draft.state.person(member.id).invited_by
      if inviter is some(manager) and draft.state.has_left(manager, draft.tx.now) {
        fail error.forbidden("whoever invited you has left, so ask again", code: "bad_code")
      }

      http.empty(204)
    },
  )
}

fn log_in(_: Anyone<NoLimit>, request: Request) -> Response {
  members.log_in(request, members.login_in(request, "name"), database, (draft, member) => {
    draft.state.refuse_if_left(member.id, draft.tx.now)
    member.to_response()
  })
}

fn log_out(caller: Worker, request: Request) -> Response {
  members.log_out(request, caller, database)
}
