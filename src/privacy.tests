// Each test plays a scene with and without a secret, and compares every reply that others get.
import server/scenarios { anonymous, TestClient }
import server/two_worlds
import ./scene {
  book, call_in_sick, confirm, distrust, enter, hire, resign, set_up_tuesday, skip_to, with_server,
}

with scenarios

// Cy works on Tuesday too, but has no duty and no part in any handover.
fn set_up() -> (TestClient, TestClient, TestClient) {
  (meg, ann, bo) = set_up_tuesday()
  _ = hire(meg, "cy")
  _ = enter(meg, ["cy tue 10:00 18:00"])
  (meg, ann, bo)
}

test "nobody else can tell that Ann has an alarm code, even while it works" {
  two_worlds.run(with_server, worlds => {
    (meg, ann, bo) = set_up()
    _ = worlds.secretly(
      owner: ann,
      outsiders: [meg, bo, anonymous()],
      () => ann.post("/me/alarm", ""),
    )
    skip_to("tue 08:00")
    for asker in [meg, bo, anonymous()] { _ = book(asker, "ann closing tue 22:00") }
  })
}

test "staff can't tell of an absence, a resignation or lost trust that doesn't change the plan" {
  secret = each(0..3)
  two_worlds.run(with_server, worlds => {
    (meg, _, bo) = set_up()
    _ = worlds.secretly(owner: meg, outsiders: [bo, anonymous()], () => match secret {
      0 => call_in_sick(meg, "cy", "tue 00:00", "wed 00:00")
      1 => resign(meg, "cy", "tue 12:00")
      else => distrust(meg, "cy")
    })

    for asker in [bo, anonymous()] { _ = book(asker, "cy closing tue 22:00") }

    // The id of a later shift mustn't count the rows that were added before it.
    _ = enter(meg, ["bo wed 08:00 16:00"])
  })
}

// The outsiders are handed Dee's invitation along with her name, and an invitation is meant to
// work.
test "staff can't tell who else is on the staff list" {
  two_worlds.run(with_server, except: ["POST /join"], scene: worlds => {
    (meg, ann, bo) = set_up()
    _ = worlds.secretly(owner: meg, outsiders: [ann, bo, anonymous()], () => {
      meg.post("/people", `{"name":"dee","trusted":true}`)
    })

    _ = enter(meg, ["bo wed 08:00 16:00"])
    for asker in [ann, bo] {
      for label in ["red", "blue"] { _ = confirm(asker, label, from: "dee") }
    }

    for asker in [ann, bo, anonymous()] { _ = book(asker, "dee closing tue 22:00") }
    _ = anonymous().post("/login", `{"name":"dee","password":"a wild guess"}`)
  })
}
