// Who may do what. A server is for one restaurant, so all of its staff share the same data.
import server/auth
import server/http
import server/members
import ./state { database }

// A handler's first parameter is one of these.
pub type Worker = http.SignedIn<Text>
pub type Manager = http.Staff<Text>

// A leaver's sessions stop working at the moment that they leave.
pub fn sign_in(request: http.SignInRequest) -> auth.SignIn<Text> {
  found = members.identify_caller(request, database.members())
  if found is :known(caller) and database.state().has_left(caller.caller_id, Clock.now()) {
    return :bad
  }

  found
}
