// Who may do what. A server is for one restaurant, so all of its staff share the same data.
import settings
import server/auth
import server/config
import server/http
import server/members
import ./state { database }

// A handler's first parameter is one of these.
pub type Worker = http.SignedIn<Text>
pub type Manager = http.Staff<Text>
pub type Panel = http.SignedIn<Text>

// An alarm panel can use only the routes that list this kind, and nobody else can use those.
pub const panel_kind: auth.Kind = "panel"

pub fn configured_panels() -> config.Tokens {
  if settings.has("ALARM_PANELS") {
    config.tokens_from_env("ALARM_PANELS")
  } else {
    config.empty_tokens()
  }
}

pub fn sign_in(request: http.SignInRequest, panels: config.Tokens) -> auth.SignIn<Text> {
  if auth.verify_token(request.bearer(), panels) is some(proof) {
    return auth.restrict_to_routes_of_kind(panel_kind, auth.by_proof(proof, 0))
  }

  // A leaver's sessions stop working at the moment that they leave.
  found = members.identify_caller(request, database.members())
  if found is :known(caller) and database.state().has_left(caller.caller_id, Clock.now()) {
    return :bad
  }

  found
}
