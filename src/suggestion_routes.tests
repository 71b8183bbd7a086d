import tasks
import server/scenarios { Reply, TestClient }
import ./scene {
  book, call_in_sick, confirm, distrust, duties, enter, give_new_key, handovers, hire,
  hire_with_key, keep, log_in, new_code, resign, set_up_overlap, set_up_thursday, skip_to,
  uncovered, with_server, works,
}
import ./week { april_1, at, brief }

with scenarios

fn ask(asker: TestClient, time: Str) -> Reply {
  asker.get("/callouts/suggestions?at={"{at(time)}"}")
}

// Each as a line, with its `uncovered`, its `handovers` and any `otherwise_at`.
fn suggested(meg: TestClient, time: Str) -> List<Text> {
  json.decode<List<Suggestion>>(ask(meg, time).json_at("people")).map(it => {
    "{it.person} {it.uncovered} {it.handovers}{it.otherwise_at.map(when => " {brief(when)}") else ""}"
  })
}

test "the keyholder is suggested, and asking changes nothing" {
  with_server(() => {
    (meg, _, bo) = set_up_thursday()
    before = meg.get("/plan").body
    expect ask(meg, "thu 08:00").body
      == `{"keys":[{"label":"red","holder":"ann","kept":false}],`
        + `"people":[{"person":"ann","uncovered":0,"handovers":1,"otherwise_at":null}]}`
    expect suggested(meg, "thu 16:00") == ["ann 1 0"]
    expect meg.get("/plan").body == before and meg.get("/callouts").json_at("callouts") == "[]"

    expect meg.get("/callouts/suggestions?at=2027-03-04T09:00:00%2B01:00").status() == 200
    expect ask(meg, "thu 08:01").status() == 404 and ask(bo, "thu 08:00").status() == 403
    expect meg.get("/callouts/suggestions{each("", "?at=soon")}").status() == 400
  })
}

test "each key is shown with whoever the plan gives it to by then" {
  with_server(() => {
    (meg, _, _) = set_up_thursday()
    _ = book(meg, "ann opening thu 08:00")
    expect ask(meg, "thu 08:00").text_at("keys.0.holder") == "ann"
    expect ask(meg, "thu 16:00").text_at("keys.0.holder") == "bo"
    expect suggested(meg, "thu 08:00").is_empty() and suggested(meg, "thu 16:00").is_empty()
  })
}

test "whoever would be there nearest to the duty comes first" {
  with_server(() => {
    meg = log_in("meg")
    _ = hire(meg, "dee")
    for (name, label) in [("bo", "blue"), ("ann", "red"), ("cy", "green")] {
      _ = hire_with_key(meg, name, label)
    }

    added = enter(meg, ["dee thu 07:00 15:00", "bo thu 09:00 17:00", "ann thu 11:00 23:00"])
    expect suggested(meg, "thu 07:00") == ["bo 0 0 thu 09:00", "ann 0 0 thu 11:00", "cy 0 0"]

    _ = meg.delete("/shifts/{added.text_at("shifts.0.id")}")
    _ = enter(meg, ["dee thu 22:00 23:30"])
    _ = distrust(meg, "dee")
    expect suggested(meg, "thu 23:30") == ["ann 0 0 thu 23:00", "bo 0 0 thu 17:00", "cy 0 0"]
  })
}

test "someone who could be passed a key in time is suggested" {
  with_server(() => {
    meg = log_in("meg")
    (ann, _, _) = (hire_with_key(meg, "ann", "red"), hire(meg, "bo"), hire(meg, "cy"))
    give_new_key(meg, ann, "blue")
    _ = enter(meg, ["ann thu 08:00 16:00", "bo thu 10:00 14:00", "cy fri 07:00 15:00"])
    expect suggested(meg, "fri 07:00") == ["ann 0 1", "bo 0 2"]

    _ = book(meg, "bo opening fri 07:00")
    expect handovers(meg)
      == ["thu 10:00-14:00 ann gives blue to bo", "fri 07:00-07:15 bo gives blue to cy"]
  })
}

test "a nearer time outranks fewer handovers, which outrank a name" {
  with_server(() => {
    meg = log_in("meg")
    (zoe, _, _) = (hire_with_key(meg, "zoe", "red"), hire(meg, "bo"), hire(meg, "cy"))
    _ = hire_with_key(meg, "Zuri", "green")
    give_new_key(meg, zoe, "blue")
    _ = enter(meg, ["zoe thu 08:00 16:00", "bo thu 10:00 14:00", "cy fri 07:00 15:00"])
    expect suggested(meg, "fri 07:00") == ["zoe 0 1", "Zuri 0 1", "bo 0 2"]

    _ = enter(meg, ["bo fri 09:00 10:00"])
    expect suggested(meg, "fri 07:00") == ["bo 0 2 fri 09:00", "zoe 0 1", "Zuri 0 1"]
  })
}

test "fewer uncovered outrank a nearer time, and covering only other duties isn't enough" {
  with_server(() => {
    meg = log_in("meg")
    (_, _) = (hire_with_key(meg, "ann", "red"), hire_with_key(meg, "cy", "green"))
    (_, _) = (hire(meg, "bo"), hire(meg, "dee", trusted: false))
    _ = enter(meg, ["dee thu 08:00 16:00", "bo thu 08:05 08:10", "cy thu 12:00 13:00"])
    _ = enter(meg, ["bo fri 08:00 16:00", "cy sat 08:00 16:00"])
    expect suggested(meg, "thu 08:00") == ["ann 1 1", "cy 3 0 thu 12:00"]

    // If Cy were called out now, he could give his key to Bo, and take Ann's.
    _ = enter(meg, ["ann thu 08:12 08:14", "meg sun 08:00 16:00"])
    expect suggested(meg, "thu 08:00") == ["ann 3 1 thu 08:12", "cy 3 2 thu 12:00"]

    // Meg would get a key for Sunday, but too late to open with it.
    expect uncovered(meg) == 6
    _ = book(meg, "meg opening thu 08:00")
    expect uncovered(meg) == 4
  })
}

test "those who could take a leaver's key at their final closing are suggested" {
  with_server(() => {
    (meg, _, _) = set_up_thursday()
    _ = enter(meg, ["ann fri 08:00 12:00", "bo sat 08:00 16:00"])
    _ = resign(meg, "ann", april_1)
    expect suggested(meg, "fri 12:00") == ["bo 2 1", "meg 4 1"]
  })
}

test "there are suggestions until half an hour after the duty" {
  with_server(() => {
    (meg, ann, _) = set_up_thursday()
    code = new_code(ann)
    skip_to("thu 08:10")
    expect suggested(meg, "thu 08:00") == ["ann 0 1"]

    skip_to("thu 08:20")
    expect suggested(meg, "thu 08:00") == ["ann 1 0"] and not works(code)
    id = book(meg, "ann opening thu 08:00").text_at("id")
    expect works(code)

    _ = meg.delete("/callouts/{id}")
    skip_to("thu 08:31")
    expect ask(meg, "thu 08:00").status() == 404
    expect book(meg, "ann opening thu 08:00").status() == 409
  })
}

test "nobody is suggested if the keyholder is absent, or if nobody works that day" {
  with_server(() => {
    (meg, _, _) = set_up_thursday()
    _ = call_in_sick(meg, each("ann", "bo"), "thu 00:00", "fri 00:00")
    expect ask(meg, "thu 08:00").body
      == `{"keys":[{"label":"red","holder":"ann","kept":false}],"people":[]}`
  })
}

test "nobody is suggested or booked while 200 call-outs are ahead, even lapsed ones" {
  with_server(() => {
    (meg, _, _) = set_up_thursday()
    for n in 0..200 {
      if n == 199 { expect suggested(meg, "thu 08:00") == ["ann 0 1"] }

      time = brief(at("fri 08:00") + 1m * n)
      added = enter(meg, ["bo {time} 16:00"])
      expect book(meg, "ann opening {time}").status() == 201
      _ = meg.delete("/shifts/{added.text_at("shifts.0.id")}")
    }

    expect suggested(meg, "thu 08:00").is_empty()
    expect book(meg, "ann opening thu 08:00").status() == 409
  })
}

test "suggestions that are asked for at once, while someone is booked, each see one state" {
  with_server(() => {
    (meg, _, _) = set_up_thursday()
    tasks.each_index(5, n => {
      if n == 2 {
        expect book(meg, "ann closing thu 16:00").status() == 201
      } else {
        seen = suggested(meg, "thu 08:00")
        expect seen == ["ann 0 1"] or seen == ["ann 0 0"]
      }
    })

    expect suggested(meg, "thu 08:00") == ["ann 0 0"]
  })
}

test "someone who keeps their key is suggested to come back and lock up with it" {
  with_server(() => {
    (meg, _) = set_up_overlap()
    _ = keep(meg, "red")
    expect ask(meg, "thu 23:00").json_at("keys") == `[{"label":"red","holder":"meg","kept":true}]`
    expect suggested(meg, "thu 23:00") == ["meg 0 0 thu 16:00"]

    _ = book(meg, "meg closing thu 23:00")
    expect duties(meg)[1] == "thu 23:00 meg closes with red" and handovers(meg).is_empty()
  })
}

test "someone who is called out to open takes their kept key home again" {
  with_server(() => {
    (meg, _, _) = set_up_thursday()
    _ = keep(meg, "red")
    expect suggested(meg, "thu 08:00") == ["ann 1 0"]

    _ = book(meg, "ann opening thu 08:00")
    expect duties(meg) == ["thu 08:00 ann opens with red", "thu 16:00 UNCOVERED closing"]
    expect handovers(meg).is_empty()

    // Her first call-out isn't a departure.
    expect suggested(meg, "thu 16:00") == ["ann 0 0"]
  })
}

test "after a duty's time, each key is shown with whoever has it now" {
  with_server(() => {
    (meg, ann) = set_up_overlap()
    _ = keep(meg, "red")
    skip_to("thu 08:10")
    _ = confirm(ann, "red", from: "meg")
    expect ask(meg, "thu 08:00").json_at("keys") == `[{"label":"red","holder":"ann","kept":false}]`
  })
}

test "the promised counts allow for an opening whose key has just been retired" {
  with_server(() => {
    (meg, _) = set_up_overlap()
    _ = hire_with_key(meg, "bo", "blue")
    skip_to("thu 08:05")
    _ = meg.delete("/keys/red")
    expect suggested(meg, "thu 23:00") == ["bo 0 0"]
  })
}
