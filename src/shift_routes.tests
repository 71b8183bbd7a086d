import server/scenarios { wait }
import ./scene { duties, enter, hire, hire_with_key, log_in, new_code, skip_to, with_server, works }
import ./state { Person }
import ./week { at, brief, shift }

test "staff see the shifts in order, until a day after they're over" with scenarios {
  with_server(() => {
    meg = log_in("meg")
    ann = hire(meg, "ann")
    added = enter(meg, ["ann tue 08:00 16:00", "meg mon 10:00 12:00", "ann mon 11:00 18:00"])
    expect added.status() == 201
    expect ann.get("/shifts").text_at("shifts.0.person") == "meg"

    expect meg.delete("/shifts/{added.text_at("shifts.0.id")}").status() == 204
    expect meg.delete("/shifts/{added.text_at("shifts.0.id")}").status() == 404
    wait(4h)
    expect ann.get("/shifts").int_at("shifts.size") == 2

    wait(24h)
    expect ann.get("/shifts").int_at("shifts.size") == 1
  })
}

test "a time may have any offset" with scenarios {
  with_server(() => {
    shift =
      `{"person":"meg","starts":"2027-03-02T18:00:00-05:00","ends":"2027-03-03T01:00:00-05:00"}`
    added = log_in("meg").post("/shifts", `{"shifts":[` + shift + "]}")
    expect added.text_at("shifts.0.ends") == "2027-03-03T06:00:00.000Z"
  })
}

test "one bad shift refuses the whole list" with scenarios {
  with_server(() => {
    meg = log_in("meg")
    good = "meg tue 08:00 16:00"
    expect enter(meg, [good, "zed tue 08:00 16:00"]).text_at("error") == "no_such_person"
    expect enter(meg, [good, "meg wed 08:00 08:00"]).status() == 400
    for clash in ["meg tue 15:59 18:00", "meg tue 07:00 08:01", "meg tue 07:00 17:00", good] {
      expect enter(meg, [good, clash]).text_at("error") == "overlap"
    }

    long = `{"person":"meg","starts":"2027-03-02T08:00:00Z","ends":"2027-03-03T08:00:01Z"}`
    expect meg.post("/shifts", `{"shifts":[` + long + "]}").status() == 400
    expect meg.get("/shifts").int_at("shifts.size") == 0
    expect enter(meg, [good, "meg tue 16:00 18:00", "meg tue 06:00 08:00"]).status() == 201
  })
}

test "the manager can change the shift of someone who is locking up late" with scenarios {
  with_server(() => {
    meg = log_in("meg")
    code = new_code(hire_with_key(meg, "ann", "red"))
    _ = enter(meg, ["ann thu 14:00 23:00"])
    skip_to("thu 23:40")
    expect not works(code) and duties(meg).is_empty()

    listed = meg.get("/shifts")
    expect listed.int_at("shifts.size") == 1
    expect meg.delete("/shifts/{listed.text_at("shifts.0.id")}").status() == 204
    expect enter(meg, ["ann thu 14:00 23:45"]).status() == 201
    expect duties(meg) == ["thu 23:45 ann closes with red"] and works(code)

    skip_to("fri 23:44")
    expect meg.get("/shifts").int_at("shifts.size") == 1

    skip_to("fri 23:46")
    expect meg.get("/shifts").int_at("shifts.size") == 0
  })
}

// A scene's requests take time, so they can't ask at an exact moment.
test "a shift is still listed exactly a day after its end" {
  var state = State {}
  state.people.insert("ann", Person { name: "ann", is_trusted: true })
  state.shifts.insert("late", shift("ann thu 14:00 23:45"))
  expect listing(state, at("fri 23:45")).shifts.size == 1
}

test "a shift that ended over half an hour ago is listed, but isn't one of the 1,000"
    with scenarios {
  with_server(() => {
    meg = log_in("meg")
    expect enter(meg, ["meg mon 07:00 08:00"]).status() == 201

    ahead = List.filled_by(1_000, n => {
      starts = at("tue 00:00") + 1m * n
      "meg {brief(starts)} {brief(starts + 1m)[4..]}"
    })

    expect enter(meg, ahead.map(line => line[..])).status() == 201
    expect enter(meg, ["meg wed 08:00 16:00"]).status() == 409
    expect meg.get("/shifts").int_at("shifts.size") == 1_001
  })
}
