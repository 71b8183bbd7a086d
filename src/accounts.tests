import json
import tasks
import server/scenarios { anonymous, as_user, kill, power_loss, Reply, start, TestClient }
import ./scene { enter, hire, hire_with_key, new_code, skip_to, with_server, works }

with scenarios

fn change(person: TestClient, from: Str, to: Str) -> Reply {
  person.post("/me/password", json.object().put("old_password", from).put("password", to).finish())
}

fn try_login(name: Str, password: Str) -> Reply {
  anonymous().post("/login", json.object().put("name", name).put("password", password).finish())
}

fn is_logged_in(person: TestClient) -> Bool { person.get("/me").status() == 200 }

// Meg has a key, and has just opened up. Returns her, logged in.
fn set_up_opening() -> TestClient {
  meg = scene.log_in("meg")
  _ = meg.post("/keys", `{"label":"red"}`)
  _ = enter(meg, ["meg thu 08:00 16:00"])
  skip_to("thu 08:05")
  meg
}

test "a manager's new password ends her old one, her sessions and her code, for good" {
  with_server(() => {
    (meg, spare) = (set_up_opening(), scene.log_in("meg"))
    code = new_code(meg)
    expect change(meg, from: "a wild guess", to: "a new secret").status() == 403
    expect is_logged_in(meg) and is_logged_in(spare) and works(code)

    reply = change(meg, from: "meg password", to: "a new secret")
    expect reply.status() == 200
    expect meg.get("/me").status() == 401 and spare.get("/me").status() == 401
    expect is_logged_in(as_user("meg").with_login(reply)) and not works(code)

    kill()
    start([])
    expect try_login("meg", "a new secret").status() == 200
    expect try_login("meg", "meg password").status() == 401
  })
}

test "anyone who's logged in can change their own password" {
  with_server(() => {
    meg = scene.log_in("meg")
    ann = hire(meg, "ann")
    expect change(anonymous(), from: "ann password", to: "a new secret").status() == 401
    expect change(ann, from: "ann password", to: "a new secret").status() == 200
    expect try_login("ann", "a new secret").status() == 200 and is_logged_in(meg)
  })
}

type Action = logs_in | draws_code | changes_password | mistypes_old_password | loses_power

// All that someone has ever been given to get in with, oldest first.
data WaysIn {
  name: Text,
  passwords: List<Text>,
  sessions: List<TestClient>,
  ended_sessions: Int = 0,
  codes: List<Text>,
  has_code: Bool = true,
}

fn WaysIn.new(name: Str, session: TestClient) -> WaysIn {
  WaysIn { name, passwords: ["{name} password"], sessions: [session], codes: [new_code(session)] }
}

fn WaysIn.act(edit self, action: Action) {
  (password, session) = (copy @passwords[@passwords.size - 1], copy @sessions[@sessions.size - 1])
  next = "secret number {@passwords.size}"
  match action {
    :logs_in => @sessions.push(as_user(@name).with_login(try_login(@name, password)))
    :draws_code => {
      @codes.push(new_code(session))
      @has_code = true
    }
    :changes_password => {
      reply = change(session, from: password, to: next)
      expect reply.status() == 200
      @passwords.push(next)
      @ended_sessions = @sessions.size
      @sessions.push(as_user(@name).with_login(reply))
      @has_code = false
    }
    :mistypes_old_password => expect change(session, from: "oops", to: next).status() == 403
    :loses_power => {
      power_loss()
      start([])
    }
  }
}

test "a way in works just if its owner hasn't changed their password since they got it" (
  steps: List<(Bool, Action)>,
) {
  with_server(() => {
    meg = set_up_opening()
    var people = [WaysIn("meg", meg), WaysIn("ann", hire_with_key(meg, "ann", "blue"))]
    _ = enter(meg, ["ann thu 08:00 16:00"])
    for (is_manager, action) in steps.first_items(8) {
      people[if is_manager { 0 } else { 1 }].act(action)
    }

    for it in people {
      for n, code in it.codes {
        expect works(code) == (it.has_code and n == it.codes.size - 1)
      }

      for n, session in it.sessions { expect is_logged_in(session) == (n >= it.ended_sessions) }
    }

    for it in people {
      for n, password in it.passwords {
        expect try_login(it.name, password).status()
          == if n == it.passwords.size - 1 { 200 } else { 401 }
      }
    }
  })
}

test "a thief who is busy while the password is changed is left with no way in" {
  with_server(() => {
    (meg, thief) = (set_up_opening(), scene.log_in("meg"))
    replies = simulate(only: [], () => tasks.map_index(3, n => match n {
      0 => change(meg, from: "meg password", to: "a new secret")
      1 => try_login("meg", "meg password")
      else => thief.post("/me/alarm", "")
    }))

    expect replies[0].status() == 200 and not is_logged_in(thief)
    if replies[1].status() == 200 {
      expect not is_logged_in(as_user("meg").with_login(replies[1]))
    }

    if replies[2].status() == 201 { expect not works(replies[2].text_at("code")) }
  })
}

test "of two changes at once from the same old password, just one is made" {
  with_server(() => {
    sessions = [scene.log_in("meg"), scene.log_in("meg")]
    replies = simulate(only: [], () => tasks.map_index(2, n => {
      change(sessions[n], from: "meg password", to: "secret number {n}")
    }))

    expect replies.count(reply => reply.status() == 200) == 1
    for n, reply in replies {
      expect (try_login("meg", "secret number {n}").status() == 200) == (reply.status() == 200)
    }
  })
}
