import json
import server/scenarios { anonymous, as_user, kill, Reply, start, TestClient }
import ./scene { enter, hire, new_code, skip_to, with_server, works }

with scenarios

fn change(person: TestClient, from: Str, to: Str) -> Reply {
  person.post("/me/password", json.object().put("old_password", from).put("password", to).finish())
}

fn try_login(name: Str, password: Str) -> Reply {
  anonymous().post("/login", json.object().put("name", name).put("password", password).finish())
}

fn is_logged_in(person: TestClient) -> Bool { person.get("/me").status() == 200 }

// Meg has a key, and has just opened up. Returns her, logged in.
fn set_up_opening() -> TestClient {
  meg = scene.log_in("meg")
  _ = meg.post("/keys", `{"label":"red"}`)
  _ = enter(meg, ["meg thu 08:00 16:00"])
  skip_to("thu 08:05")
  meg
}

test "a manager's new password ends her old one, her sessions and her code, for good" {
  with_server(() => {
    (meg, spare) = (set_up_opening(), scene.log_in("meg"))
    code = new_code(meg)
    expect change(meg, from: "a wild guess", to: "a new secret").status() == 403
    expect is_logged_in(meg) and is_logged_in(spare) and works(code)

    reply = change(meg, from: "meg password", to: "a new secret")
    expect reply.status() == 200
    expect meg.get("/me").status() == 401 and spare.get("/me").status() == 401
    expect is_logged_in(as_user("meg").with_login(reply)) and not works(code)

    kill()
    start([])
    expect try_login("meg", "a new secret").status() == 200
    expect try_login("meg", "meg password").status() == 401
  })
}

test "anyone who's logged in can change their own password" {
  with_server(() => {
    meg = scene.log_in("meg")
    ann = hire(meg, "ann")
    expect change(anonymous(), from: "ann password", to: "a new secret").status() == 401
    expect change(ann, from: "ann password", to: "a new secret").status() == 200
    expect try_login("ann", "a new secret").status() == 200 and is_logged_in(meg)
  })
}
