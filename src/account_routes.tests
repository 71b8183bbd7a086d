import json
import tasks
import server/scenarios {
  anonymous, as_user, checkpoint, kill, power_loss, Reply, start, TestClient, wait,
}
import ./scene {
  add_key, confirm, enter, hire, hire_with_key, new_code, resign, skip_to, with_server, works,
}

with scenarios

fn change(person: TestClient, from: Str, to: Str) -> Reply {
  person.post("/me/password", json.object().put("old_password", from).put("password", to).finish())
}

fn try_login(name: Str, password: Str) -> Reply {
  anonymous().post("/login", json.object().put("name", name).put("password", password).finish())
}

fn is_logged_in(person: TestClient) -> Bool { person.get("/me").status() == 200 }

// Meg has a key, and has just opened up. Returns her, logged in.
fn set_up_opening() -> TestClient {
  meg = scene.log_in("meg")
  _ = add_key(meg, "red")
  _ = enter(meg, ["meg thu 08:00 16:00"])
  skip_to("thu 08:05")
  meg
}

test "a manager's new password ends her old one, her sessions and her code, for good" {
  with_server(() => {
    (meg, spare) = (set_up_opening(), scene.log_in("meg"))
    code = new_code(meg)
    expect change(meg, from: "a wild guess", to: "a new secret").status() == 403
    expect is_logged_in(meg) and is_logged_in(spare) and works(code)

    reply = change(meg, from: "meg password", to: "a new secret")
    expect reply.status() == 200
    expect meg.get("/me").status() == 401 and spare.get("/me").status() == 401
    expect is_logged_in(as_user("meg").with_login(reply)) and not works(code)

    kill()
    start([])
    expect try_login("meg", "a new secret").status() == 200
    expect try_login("meg", "meg password").status() == 401
  })
}

test "anyone who's logged in can change their own password" {
  with_server(() => {
    meg = scene.log_in("meg")
    ann = hire(meg, "ann")
    expect change(anonymous(), from: "ann password", to: "a new secret").status() == 401
    expect change(ann, from: "ann password", to: "a new secret").status() == 200
    expect try_login("ann", "a new secret").status() == 200 and is_logged_in(meg)
  })
}

type Action = logs_in | draws_code | changes_password | mistypes_old_password | loses_power

// All that someone has ever been given to get in with, oldest first.
data WaysIn {
  name: Text,
  passwords: List<Text>,
  sessions: List<TestClient>,
  ended_sessions: Int = 0,
  codes: List<Text>,
  has_code: Bool = true,
}

fn WaysIn.new(name: Str, session: TestClient) -> WaysIn {
  WaysIn { name, passwords: ["{name} password"], sessions: [session], codes: [new_code(session)] }
}

fn WaysIn.act(edit self, action: Action) {
  (password, session) = (copy @passwords[@passwords.size - 1], copy @sessions[@sessions.size - 1])
  next = "secret number {@passwords.size}"
  match action {
    :logs_in => @sessions.push(as_user(@name).with_login(try_login(@name, password)))
    :draws_code => {
      @codes.push(new_code(session))
      @has_code = true
    }
    :changes_password => {
      reply = change(session, from: password, to: next)
      expect reply.status() == 200
      @passwords.push(next)
      @ended_sessions = @sessions.size
      @sessions.push(as_user(@name).with_login(reply))
      @has_code = false
    }
    :mistypes_old_password => expect change(session, from: "oops", to: next).status() == 403
    :loses_power => {
      power_loss()
      start([])
    }
  }
}

test "a way in works just if its owner hasn't changed their password since they got it" (
  steps: List<(Bool, Action)>,
) {
  with_server(() => {
    meg = set_up_opening()
    var people = [WaysIn("meg", meg), WaysIn("ann", hire_with_key(meg, "ann", "blue"))]
    _ = enter(meg, ["ann thu 08:00 16:00"])
    for (is_manager, action) in steps.first_items(8) {
      people[if is_manager { 0 } else { 1 }].act(action)
    }

    for it in people {
      for n, code in it.codes {
        expect works(code) == (it.has_code and n == it.codes.size - 1)
      }

      for n, session in it.sessions { expect is_logged_in(session) == (n >= it.ended_sessions) }
    }

    for it in people {
      for n, password in it.passwords {
        expect try_login(it.name, password).status()
          == if n == it.passwords.size - 1 { 200 } else { 401 }
      }
    }
  })
}

test "a thief who is busy while the password is changed is left with no way in" {
  with_server(() => {
    (meg, thief) = (set_up_opening(), scene.log_in("meg"))
    replies = simulate(only: [], () => tasks.map_index(3, n => match n {
      0 => change(meg, from: "meg password", to: "a new secret")
      1 => try_login("meg", "meg password")
      else => thief.post("/me/alarm", "")
    }))

    expect replies[0].status() == 200 and not is_logged_in(thief)
    if replies[1].status() == 200 {
      expect not is_logged_in(as_user("meg").with_login(replies[1]))
    }

    if replies[2].status() == 201 { expect not works(replies[2].text_at("code")) }
  })
}

test "of two changes at once from the same old password, just one is made" {
  with_server(() => {
    sessions = [scene.log_in("meg"), scene.log_in("meg")]
    replies = simulate(only: [], () => tasks.map_index(2, n => {
      change(sessions[n], from: "meg password", to: "secret number {n}")
    }))

    expect replies.count(reply => reply.status() == 200) == 1
    for n, reply in replies {
      expect (try_login("meg", "secret number {n}").status() == 200) == (reply.status() == 200)
    }
  })
}

test "a new password has the same rules as at joining, and a refused one changes nothing" {
  with_server(() => {
    meg = set_up_opening()
    code = new_code(meg)
    invitation = meg.post("/people", `{"name":"ann","trusted":true}`).text_at("invitation")
    for password in ["", "seven c", "password", "long".repeat(1_025)] {
      body = json.object().put("invitation", invitation).put("password", password)
      (joined, changed) =
        (anonymous().post("/join", body.finish()), change(meg, "meg password", password))
      expect changed.status() == 400 and joined.status() == 400
      expect changed.text_at("error") == joined.text_at("error")
    }

    expect meg.post("/me/password", `{"password":"a new secret"}`).status() == 400
    expect change(meg, from: "", to: "a new secret").status() == 403
    expect is_logged_in(meg) and works(code) and try_login("meg", "meg password").status() == 200
  })
}

test "a stolen session can't be used to guess the password quickly" {
  with_server(() => {
    thief = scene.log_in("meg")

    // There are five at once, then one every 1.5 seconds, and after thirty, one every 30 seconds.
    began = checkpoint().at
    statuses = tasks.map_index(40, n => change(thief, "guess {n}", "a new secret").status())
    expect statuses.all(status => status is 403 | 429)
    expect statuses.count(status => status == 403) <= 5 + (checkpoint().at - began) / 1_500

    var answered = statuses.count(status => status == 403)
    for n in 0..100 {
      wait(2s)
      if change(thief, "try {n}", "a new secret").status() != 429 { answered += 1 }
    }

    expect answered <= 30 + (checkpoint().at - began) / 30_000
  })
}

test "a manager who has forgotten her password is replaced, if there's a free trusted place" {
  with_server(() => {
    (meg, is_full) = (set_up_opening(), each(false, true))
    for n in 1..if is_full { 30 } else { 29 } {
      _ = meg.post("/people", json.object().put("name", "p{n}").put("trusted", true).finish())
    }

    start(["MANAGER_NAME=meg2", "MANAGER_PASSWORD=meg2 password"])
    expect try_login("meg2", "meg2 password").status() == if is_full { 401 } else { 200 }
    if is_full { return }

    second = scene.log_in("meg2")
    expect confirm(second, "red", from: "meg").status() == 200
    expect resign(second, "meg", "thu 08:00").status() == 200 and not is_logged_in(meg)
  })
}

// Ann has a key and a code, and has just opened up. Returns Meg, Ann and the code.
fn set_up_ann_opening() -> (TestClient, TestClient, Text) {
  meg = scene.log_in("meg")
  ann = hire_with_key(meg, "ann", "red")
  code = new_code(ann)
  _ = enter(meg, ["ann thu 08:00 16:00"])
  skip_to("thu 08:05")
  expect works(code)
  (meg, ann, code)
}

test "withdrawing a resignation gives back the same session and code" {
  with_server(() => {
    (meg, ann, code) = set_up_ann_opening()
    _ = resign(meg, "ann", "thu 08:04")
    expect ann.get("/me").status() == 401 and not works(code)

    _ = meg.delete("/people/ann/resignation")
    expect is_logged_in(ann) and works(code)
  })
}

test "logging out ends just that session, and not the code" {
  with_server(() => {
    (_, ann, code) = set_up_ann_opening()
    spare = scene.log_in("ann")
    expect ann.post("/logout", "").status() == 204
    expect ann.get("/me").status() == 401
    expect is_logged_in(spare) and works(code)
  })
}
