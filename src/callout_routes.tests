import tasks
import server/scenarios { kill, start, TestClient }
import ./scene {
  alarm_times, book, call_in_sick, confirm, distrust, duties, enter, handovers, hire, hire_with_key,
  log_in, new_code, resign, set_up_thursday, skip_to, to_collect, uncovered, with_server, works,
}
import ./week { april_1, at, brief }

with scenarios

data SeenCallout is json.Json { id: Text, person: Text, duty: Text, at: Moment, lapsed: Bool }

// The manager's list, each as a line.
fn booked(meg: TestClient) -> List<Text> {
  json.decode<List<SeenCallout>>(meg.get("/callouts").json_at("callouts")).map(seen => {
    "{seen.person} {seen.duty} {brief(seen.at)}{if seen.lapsed { " LAPSED" } else { "" }}"
  })
}

test "a call-out is listed until it's cancelled, even after a restart" {
  with_server(() => {
    (meg, _, _) = set_up_thursday()
    reply = book(meg, "ANN opening thu 08:00")
    id = reply.text_at("id")
    expect reply.status() == 201
    expect reply.body
      == `{"id":"`
        + id
        + `","person":"ann","duty":"opening","at":"2027-03-04T08:00:00.000Z","lapsed":false}`

    kill()
    start([])
    expect meg.get("/callouts").body == `{"callouts":[` + reply.body + "]}"

    expect meg.delete("/callouts/{id}").status() == 204 and booked(meg).is_empty()
    expect meg.delete("/callouts/{id}").status() == 404
  })
}

test "call-outs are listed by time and then name, until half an hour after each" {
  with_server(() => {
    (meg, _, _) = set_up_thursday()
    _ = hire(meg, "Cy")
    for name in ["meg", "cy", "bo"] { _ = book(meg, "{name} closing thu 16:00") }
    _ = book(meg, "meg opening thu 08:00")

    closings: [Text] = ["bo closing thu 16:00", "Cy closing thu 16:00", "meg closing thu 16:00"]
    skip_to("thu 08:29")
    expect booked(meg) == ["meg opening thu 08:00"] + closings

    skip_to("thu 08:31")
    expect booked(meg) == closings and book(meg, "ann opening thu 08:00").status() == 409
  })
}

test "a booking is refused if it wouldn't count, or has been made already" {
  with_server(() => {
    (meg, _, bo) = set_up_thursday()
    expect book(meg, "zed opening thu 08:00").status() == 404
    expect book(meg, "ann closing thu 08:00").status() == 409
    expect book(meg, "ann opening thu 08:01").status() == 409
    expect book(meg, "ann lunch thu 08:00").status() == 400

    id = book(meg, "ann opening thu 08:00").text_at("id")
    expect book(meg, "ann opening thu 08:00").status() == 409
    expect book(bo, "bo opening thu 08:00").status() == 403
    expect bo.get("/callouts").status() == 403 and bo.delete("/callouts/{id}").status() == 403

    _ = meg.delete("/callouts/{id}")
    _ = call_in_sick(meg, each("ann", "bo"), "thu 00:00", "fri 00:00")
    expect book(meg, "ann opening thu 08:00").status() == 409 and booked(meg).is_empty()
  })
}

test "of several bookings of one call-out at once, just one is made" {
  with_server(() => {
    (meg, _, _) = set_up_thursday()
    statuses = tasks.map_index(4, _ => book(meg, "ann opening thu 08:00").status())
    expect statuses.sorted() == [201, 409, 409, 409] and booked(meg).size == 1
  })
}

test "a call-out lapses when its duty moves, and counts again when it moves back" {
  with_server(() => {
    (meg, ann, _) = set_up_thursday()
    _ = hire(meg, "cy")
    _ = book(meg, "ann opening thu 08:00")
    added = enter(meg, ["cy thu 07:00 09:00"])
    expect booked(meg) == ["ann opening thu 08:00 LAPSED"]
    expect meg.get("/plan").json_at("callouts") == "[]" and alarm_times(ann).is_empty()
    expect uncovered(meg) == 2

    _ = meg.delete("/shifts/{added.text_at("shifts.0.id")}")
    expect booked(meg) == ["ann opening thu 08:00"] and uncovered(meg) == 0
  })
}

test "a call-out lapses if its person is absent for any of it, isn't trusted or has left" {
  with_server(() => {
    (meg, _, _) = set_up_thursday()
    _ = book(meg, "ann opening thu 08:00")
    _ = call_in_sick(meg, "ann", "thu 08:15", "thu 12:00")
    _ = call_in_sick(meg, "ann", "thu 07:00", "thu 08:00")
    expect booked(meg) == ["ann opening thu 08:00"]

    _ = match each(0..3) {
      0 => call_in_sick(meg, "ann", "thu 08:10", "thu 12:00")
      1 => distrust(meg, "ann")
      else => resign(meg, "ann", "mon 00:00")
    }

    expect booked(meg) == ["ann opening thu 08:00 LAPSED"]
  })
}

test "an absence in a call-out's first minute keeps it lapsed while its duty is in the plan" {
  with_server(() => {
    (meg, ann, _) = set_up_thursday()
    code = new_code(ann)
    _ = book(meg, "ann closing thu 16:00")
    _ = call_in_sick(meg, "ann", "thu 12:00", "thu 15:46")
    skip_to("thu 16:29")
    expect booked(meg) == ["ann closing thu 16:00 LAPSED"] and not works(code)
  })
}

test "a leaver's call-out has to end before their final shift does" {
  with_server(() => {
    (meg, _, _) = set_up_thursday()
    _ = enter(meg, ["ann fri 08:00 12:00", "bo sat 08:00 16:00"])
    _ = resign(meg, "ann", april_1)
    expect book(meg, "ann closing thu 16:00").status() == 201
    expect book(meg, "ann opening fri 08:00").status() == 201
    expect book(meg, "ann closing fri 12:00").status() == 409
    expect book(meg, "ann opening sat 08:00").status() == 409

    _ = resign(meg, "ann", april_1, more_shifts: true)
    expect book(meg, "ann opening sat 08:00").status() == 201
  })
}

test "someone who is called out opens, and leaves their key with whoever will lock up" {
  with_server(() => {
    (meg, ann, bo) = set_up_thursday()
    code = new_code(ann)
    expect uncovered(bo) == 2 and bo.get("/plan").json_at("callouts") == "[]"

    id = book(meg, "ann opening thu 08:00").text_at("id")
    if each(false, true) {
      kill()
      start([])
    }

    expect bo.get("/plan").json_at("callouts")
      == `[{"person":"ann","duty":"opening","at":"2027-03-04T08:00:00.000Z",`
        + `"from":"2027-03-04T08:00:00.000Z","until":"2027-03-04T08:15:00.000Z"}]`
    expect handovers(bo) == ["thu 08:00-08:15 ann gives red to bo"]
    expect duties(bo) == ["thu 08:00 ann opens with red", "thu 16:00 bo closes with red"]
    expect uncovered(bo) == 0 and bo.get("/shifts").int_at("shifts.size") == 1
    expect alarm_times(ann) == ["thu 07:30-08:30"]

    for (time, is_due) in [("07:30", true), ("08:29", true), ("08:31", false), ("16:00", false)] {
      skip_to("thu {time}")
      expect works(code) == is_due
    }

    skip_to("thu 07:45")
    _ = meg.delete("/callouts/{id}")
    expect uncovered(bo) == 2 and not works(code)
  })
}

test "someone who is called out without a key has no working code" {
  with_server(() => {
    (meg, _, _) = set_up_thursday()
    expect book(meg, "meg opening thu 08:00").status() == 201
    expect alarm_times(meg).is_empty() and uncovered(meg) == 2
  })
}

test "a call-out gets back a key that was to be collected" {
  with_server(() => {
    (meg, _, _) = set_up_thursday()
    _ = enter(meg, ["ann fri 08:00 12:00", "bo sat 08:00 16:00"])
    _ = resign(meg, "ann", april_1)
    expect meg.get("/plan").text_at("to_collect.0.key") == "red" and uncovered(meg) == 5

    _ = book(meg, "bo closing fri 12:00")
    expect handovers(meg) == ["fri 11:45-12:00 ann gives red to bo"]
    expect duties(meg)[3] == "fri 12:00 bo closes with red"
    expect to_collect(meg) == "[]" and uncovered(meg) == 2
  })
}

test "a call-out ends when the restaurant shuts, and is for just one duty" {
  with_server(() => {
    meg = log_in("meg")
    (ann, _, _) = (hire_with_key(meg, "ann", "red"), hire(meg, "bo"), hire(meg, "cy"))
    _ = enter(meg, ["bo thu 08:00 08:10", "cy thu 08:12 16:00"])
    _ = book(meg, "ann opening thu 08:00")
    expect meg.get("/plan").text_at("callouts.0.until") == "2027-03-04T08:10:00.000Z"
    expect handovers(meg) == ["thu 08:00-08:10 ann gives red to bo"]
    expect duties(meg) == [
      "thu 08:00 ann opens with red",
      "thu 08:10 bo closes with red",
      "thu 08:12 UNCOVERED opening",
      "thu 16:00 UNCOVERED closing",
    ]
    expect alarm_times(ann) == ["thu 07:30-08:30"]
  })
}

test "a call-out keeps its hours after the plan has forgotten the shifts around them" {
  with_server(() => {
    (meg, _, _) = set_up_thursday()
    _ = enter(meg, ["bo fri 15:47 15:55", "meg fri 15:55 16:00"])
    _ = book(meg, "ann closing fri 16:00")
    for time in ["fri 12:00", "fri 16:29"] {
      skip_to(time)
      expect meg.get("/plan").text_at("callouts.0.from") == "2027-03-05T15:47:00.000Z"
    }
  })
}

test "several people who are called out for one duty meet, and each who has a key has a code" {
  with_server(() => {
    (meg, ann, bo) = set_up_thursday()
    cy = hire(meg, "cy")
    _ = enter(meg, ["cy fri 08:00 16:00"])
    _ = distrust(meg, "bo")
    for name in ["cy", "ann"] { _ = book(meg, "{name} opening thu 08:00") }
    expect [0, 1].map(n => bo.get("/plan").text_at("callouts.{n}.person")) == ["ann", "cy"]
    expect handovers(meg) == ["thu 08:00-08:15 ann gives red to cy"]
    expect alarm_times(cy) == ["fri 07:30-08:30", "fri 15:30-16:30"]

    skip_to("thu 08:05")
    _ = confirm(cy, "red", from: "ann")
    expect alarm_times(ann) == ["thu 07:30-08:30"] and alarm_times(cy)[0] == "thu 07:30-08:30"
  })
}
