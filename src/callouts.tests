import tasks
import server/scenarios { kill, start, TestClient }
import ./scene {
  book, call_in_sick, enter, hire, hire_with_key, log_in, resign, skip_to, with_server,
}
import ./week { at, brief }

with scenarios

data SeenCallout is json.Json { id: Text, person: Text, duty: Text, at: Moment, lapsed: Bool }

// The manager's list, each as a line.
fn booked(meg: TestClient) -> List<Text> {
  json.decode<List<SeenCallout>>(meg.get("/callouts").json_at("callouts")).map(seen => {
    "{seen.person} {seen.duty} {brief(seen.at)}{if seen.lapsed { " LAPSED" } else { "" }}"
  })
}

// Ann has the only key and no shifts, and Bo works on Thursday. Returns Meg, Ann and Bo.
fn set_up_thursday() -> (TestClient, TestClient, TestClient) {
  meg = log_in("meg")
  (ann, bo) = (hire_with_key(meg, "ann", "red"), hire(meg, "bo"))
  _ = enter(meg, ["bo thu 08:00 16:00"])
  (meg, ann, bo)
}

test "a call-out is listed until it's cancelled, even after a restart" {
  with_server(() => {
    (meg, _, _) = set_up_thursday()
    reply = book(meg, "ANN opening thu 08:00")
    id = reply.text_at("id")
    expect reply.status() == 201
    expect reply.body
      == `{"id":"`
        + id
        + `","person":"ann","duty":"opening","at":"2027-03-04T08:00:00.000Z","lapsed":false}`

    kill()
    start([])
    expect meg.get("/callouts").body == `{"callouts":[` + reply.body + "]}"

    expect meg.delete("/callouts/{id}").status() == 204 and booked(meg).is_empty()
    expect meg.delete("/callouts/{id}").status() == 404
  })
}

test "call-outs are listed by time and then name, until half an hour after each" {
  with_server(() => {
    (meg, _, _) = set_up_thursday()
    _ = hire(meg, "Cy")
    for name in ["meg", "cy", "bo"] { _ = book(meg, "{name} closing thu 16:00") }
    _ = book(meg, "meg opening thu 08:00")

    closings: [Text] = ["bo closing thu 16:00", "Cy closing thu 16:00", "meg closing thu 16:00"]
    skip_to("thu 08:29")
    expect booked(meg) == ["meg opening thu 08:00"] + closings

    skip_to("thu 08:31")
    expect booked(meg) == closings and book(meg, "ann opening thu 08:00").status() == 409
  })
}

test "a booking is refused if it wouldn't count, or has been made already" {
  with_server(() => {
    (meg, _, bo) = set_up_thursday()
    expect book(meg, "zed opening thu 08:00").status() == 404
    expect book(meg, "ann closing thu 08:00").status() == 409
    expect book(meg, "ann opening thu 08:01").status() == 409
    expect book(meg, "ann lunch thu 08:00").status() == 400

    id = book(meg, "ann opening thu 08:00").text_at("id")
    expect book(meg, "ann opening thu 08:00").status() == 409
    expect book(bo, "bo opening thu 08:00").status() == 403
    expect bo.get("/callouts").status() == 403 and bo.delete("/callouts/{id}").status() == 403

    _ = meg.delete("/callouts/{id}")
    _ = call_in_sick(meg, each("ann", "bo"), "thu 00:00", "fri 00:00")
    expect book(meg, "ann opening thu 08:00").status() == 409 and booked(meg).is_empty()
  })
}

test "of several bookings of one call-out at once, just one is made" {
  with_server(() => {
    (meg, _, _) = set_up_thursday()
    statuses = tasks.map_index(4, _ => book(meg, "ann opening thu 08:00").status())
    expect statuses.sorted() == [201, 409, 409, 409] and booked(meg).size == 1
  })
}

test "a call-out lapses when its duty moves, and counts again when it moves back" {
  with_server(() => {
    (meg, _, _) = set_up_thursday()
    _ = hire(meg, "cy")
    _ = book(meg, "ann opening thu 08:00")
    added = enter(meg, ["cy thu 07:00 09:00"])
    expect booked(meg) == ["ann opening thu 08:00 LAPSED"]

    _ = meg.delete("/shifts/{added.text_at("shifts.0.id")}")
    expect booked(meg) == ["ann opening thu 08:00"]
  })
}

test "a call-out lapses if its person is absent for any of it, isn't trusted or has left" {
  with_server(() => {
    (meg, _, _) = set_up_thursday()
    _ = book(meg, "ann opening thu 08:00")
    _ = call_in_sick(meg, "ann", "thu 08:15", "thu 12:00")
    _ = call_in_sick(meg, "ann", "thu 07:00", "thu 08:00")
    expect booked(meg) == ["ann opening thu 08:00"]

    _ = match each(0..3) {
      0 => call_in_sick(meg, "ann", "thu 08:10", "thu 12:00")
      1 => meg.put("/people/ann/trust", `{"trusted":false}`)
      else => resign(meg, "ann", "mon 00:00")
    }

    expect booked(meg) == ["ann opening thu 08:00 LAPSED"]
  })
}

test "a call-out stays lapsed after the plan has forgotten the absence" {
  with_server(() => {
    (meg, _, _) = set_up_thursday()
    _ = book(meg, "ann closing thu 16:00")
    _ = call_in_sick(meg, "ann", "thu 12:00", "thu 15:46")
    skip_to("thu 16:29")
    expect booked(meg) == ["ann closing thu 16:00 LAPSED"]
  })
}

test "a leaver's call-out has to end before their final shift does" {
  with_server(() => {
    (meg, _, _) = set_up_thursday()
    _ = enter(meg, ["ann fri 08:00 12:00", "bo sat 08:00 16:00"])
    _ = meg.put("/people/ann/resignation", `{"leaves_at":"2027-04-01T00:00:00Z"}`)
    expect book(meg, "ann closing thu 16:00").status() == 201
    expect book(meg, "ann opening fri 08:00").status() == 201
    expect book(meg, "ann closing fri 12:00").status() == 409
    expect book(meg, "ann opening sat 08:00").status() == 409

    body = `{"leaves_at":"2027-04-01T00:00:00Z","more_shifts":true}`
    _ = meg.put("/people/ann/resignation", body)
    expect book(meg, "ann opening sat 08:00").status() == 201
  })
}
