// Joining, logging in and out, and passwords. Only those whom a manager has invited can join.
import error
import json { Json }
import server/account
import server/http { Anyone, NoLimit, Request, Response }
import server/members
import server/password_reset
import server/verbs { Verbs }
import ./access { Worker }
import ./state { database, manager_role, Person }

pub fn add_routes(edit router: http.Router<Text>) {
  router.write("POST /logout", log_out)

  // These hash a password, so they get a longer time limit.
  router.with(members.slow, group => {
    group.write("POST /join", join)
    group.write("POST /login", log_in)
    group.write("POST /me/password", change_password)
  })
}

// Adds the manager that the settings name, unless an earlier start has.
pub fn add_manager() {
  members.add_admin_from_env_with(
    "MANAGER_NAME",
    "MANAGER_PASSWORD",
    database,
    manager_role,
    (draft, manager) => {
      draft.state.people.insert(manager.id, Person { name: manager.name, is_trusted: true })
    },
  )
}

data Joining is Json { invitation: Text, password: account.Password }

// Each person chooses their own password, so that a confirmation really comes from them. The
// library limits guessing, here and in `log_in`.
fn join(_: Anyone<NoLimit>, request: Request, joining: Joining) -> Response {
  password_reset.finish(
    request,
    joining.invitation,
    joining.password,
    database,
    respond: (draft, member) => {
      // The manager who made the invitation may have kept a copy.
      inviter = draft.state.person(member.id).invited_by
      if inviter is some(manager) and draft.state.has_left(manager, draft.tx.now) {
        fail error.forbidden("whoever invited you has left, so ask again", code: "bad_code")
      }

      http.empty(204)
    },
  )
}

fn log_in(_: Anyone<NoLimit>, request: Request) -> Response {
  members.log_in(request, members.login_in(request, "name"), database, (draft, member) => {
    draft.state.refuse_if_left(member.id, draft.tx.now)
    member.to_response()
  })
}

fn log_out(caller: Worker, request: Request) -> Response {
  members.log_out(request, caller, database)
}

data NewPassword is Json { old_password: account.Password, password: account.Password }

// The library limits guessing, ends the caller's sessions and adds a new token to the reply.
// Whoever knew the old password could also have drawn an alarm code.
fn change_password(caller: Worker, request: Request, sent: NewPassword) -> Response {
  NewPassword { old_password, password } = sent
  members.new_password(request, caller, old_password, password, database, (draft, member) => {
    draft.state.alarm_codes.remove(member.id)
    member.to_response()
  })
}
