// These tests find every route by themselves, including any that's added later.
import json
import server/access_test { Customer }
import server/request_search
import server/scenarios { as_user }
import ./scene { book, call_in_sick, enter, give_new_key, hire, log_in, with_server }

fn set_up_staff(name: Str) -> Customer {
  meg = log_in("meg")
  same = json.object().put("old_password", "{name} password").put("password", "{name} password")
  worker = as_user(name).with_login(hire(meg, name).post("/me/password", same.finish()))
  give_new_key(meg, worker, name)
  _ = enter(meg, ["{name} mon 08:00 16:00", "{name} tue 14:00 22:00"])
  _ = call_in_sick(meg, name, "tue 15:00", "tue 16:00")
  for duty in ["opening tue 14:00", "closing tue 22:00"] { _ = book(meg, "{name} {duty}") }
  Customer {
    people: [worker],
    staff: [meg],
    staff_only: [
      "/people/*",
      "/absences/*",
      "/callouts/*",
      "POST /keys",
      "DELETE /keys/:label",
      "PUT /keys/:label/kept",
      "POST DELETE /shifts/*",
    ],
  }
}

test "guests are kept out, and only a manager can use a manager's routes" with scenarios {
  set_time_limit(5m)
  access_test.run(with_server, set_up_staff, [:shared("/*")])
}

test "no sequence of requests breaks a rule" (seed: request_search.Seed) with scenarios {
  set_time_limit(5m)
  request_search.run(with_server, seed, set_up_staff)
}
