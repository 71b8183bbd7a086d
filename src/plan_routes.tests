import tasks
import server/scenarios { kill, start, TestClient, wait }
import ./scene {
  add_key, alarm_times, call_in_sick, confirm, distrust, duties, enter, handovers, hire,
  hire_with_key, keep, log_in, new_code, resign, set_up_overlap, skip_to, to_collect, uncovered,
  with_server, works,
}
import ./week { april_1 }

test "each opening and closing has a key, or is flagged" with scenarios {
  with_server(() => {
    meg = log_in("meg")
    ann = hire(meg, "ann")
    _ = enter(meg, ["meg mon 10:00 14:00", "ann mon 17:00 23:00"])
    expect uncovered(ann) == 4

    _ = add_key(meg, "red")
    expect duties(ann) == [
      "mon 10:00 meg opens with red",
      "mon 14:00 meg closes with red",
      "mon 17:00 UNCOVERED opening",
      "mon 23:00 UNCOVERED closing",
    ]

    // Ann fetches the key from Meg's home.
    wait(7h)
    _ = confirm(ann, "red", from: "meg")
    expect duties(ann) == ["mon 17:00 ann opens with red", "mon 23:00 ann closes with red"]
  })
}

test "a shift that's over still counts as having kept the restaurant open" with scenarios {
  with_server(() => {
    meg = log_in("meg")
    _ = hire(meg, "ann")
    _ = enter(meg, ["meg mon 08:00 12:00", "ann mon 12:00 18:00"])
    for _ in 0..16 {
      expect duties(meg) == ["mon 18:00 UNCOVERED closing"]
      wait(15m, jumps: 1)
    }
  })
}

test "a handover that isn't confirmed moves no key, and the plan finds the next chance"
    with scenarios {
  with_server(() => {
    meg = log_in("meg")
    ann = hire(meg, "ann")
    _ = add_key(meg, "red")
    _ = enter(meg, ["meg mon 10:00 14:00", "ann mon 12:00 23:00", "meg mon 18:00 19:00"])
    expect handovers(ann) == ["mon 12:00-14:00 meg gives red to ann"]

    skip_to("mon 15:00")
    expect handovers(ann) == ["mon 18:00-19:00 meg gives red to ann"]
    expect duties(ann) == ["mon 23:00 ann closes with red"]

    skip_to("mon 19:01")
    expect handovers(ann).is_empty()
    expect duties(ann) == ["mon 23:00 UNCOVERED closing"]

    // She had it all along, and had only forgotten to say so.
    _ = confirm(ann, "red", from: "meg")
    expect duties(ann) == ["mon 23:00 ann closes with red"]
  })
}

test "an opening stays covered when its key is passed on just afterward" with scenarios {
  with_server(() => {
    meg = log_in("meg")
    ann = hire(meg, "ann")
    _ = add_key(meg, "red")
    _ = enter(meg, ["meg mon 10:00 14:00", "ann mon 10:05 23:00"])
    skip_to("mon 10:06")
    _ = confirm(ann, "red", from: "meg")
    expect duties(ann) == ["mon 10:00 meg opens with red", "mon 23:00 ann closes with red"]
  })
}

test "a leaver hands their key on, even at the cost of an uncovered closing" with scenarios {
  with_server(() => {
    meg = log_in("meg")
    (_, _) = (hire_with_key(meg, "ann", "red"), hire(meg, "bo"))
    _ = enter(meg, ["ann tue 08:00 23:00", "bo tue 12:00 14:00", "ann wed 08:00 23:00"])
    expect handovers(meg).is_empty()

    expect resign(meg, "ann", "wed 00:00").status() == 200
    expect handovers(meg) == ["tue 12:00-14:00 ann gives red to bo"]
    expect duties(meg) == [
      "tue 08:00 ann opens with red",
      "tue 23:00 UNCOVERED closing",
      "wed 08:00 UNCOVERED opening",
      "wed 23:00 UNCOVERED closing",
    ]
    expect to_collect(meg) == "[]"

    expect meg.delete("/people/ann/resignation").status() == 200
    expect handovers(meg).is_empty() and uncovered(meg) == 0
    expect resign(meg, "meg", "wed 00:00").status() == 409
  })
}

test "a leaver's key that no handover can get back is flagged to collect" with scenarios {
  with_server(() => {
    meg = log_in("meg")
    (_, _) = (hire_with_key(meg, "ann", "red"), hire(meg, "bo"))
    _ = enter(meg, ["ann tue 08:00 23:00", "ann wed 08:00 16:00", "bo wed 12:00 23:00"])
    _ = resign(meg, "ann", "thu 00:00")
    expect handovers(meg) == ["wed 12:00-16:00 ann gives red to bo"]

    // Tuesday's shift turns out to be her final one.
    _ = call_in_sick(meg, "ann", "wed 00:00", "thu 00:00")
    expect to_collect(meg) == `[{"key":"red","from":"ann","by":"2027-03-02T23:00:00.000Z"}]`
    expect duties(meg)[..2] == ["tue 08:00 ann opens with red", "tue 23:00 UNCOVERED closing"]

    // It stays flagged after she has gone, until someone confirms that they have it.
    skip_to("fri 12:00")
    expect meg.get("/plan").text_at("to_collect.0.from") == "ann"
    _ = confirm(meg, "red", from: "ann")
    expect to_collect(meg) == "[]"
  })
}

test "a key that no handover can get back from someone who isn't trusted is to be collected now"
    with scenarios {
  with_server(() => {
    meg = log_in("meg")
    _ = hire_with_key(meg, "ann", "red")
    _ = enter(meg, ["ann tue 08:00 16:00"])
    _ = distrust(meg, "ann")
    expect meg.get("/plan").is_time_near("to_collect.0.by", 0s)
    expect duties(meg) == ["tue 08:00 UNCOVERED opening", "tue 16:00 UNCOVERED closing"]
  })
}

test "a resignation may be dated any time, however far ahead" with scenarios {
  with_server(() => {
    meg = log_in("meg")
    _ = hire(meg, "ann")
    _ = enter(meg, ["ann tue 08:00 16:00"])
    body = `{"leaves_at":"+017900-01-01T00:00:00Z"}`
    expect meg.put("/people/ann/resignation", body).status() == 200
    expect meg.get("/plan").int_at("duties.size") == 2
  })
}

test "nine people who all ask for the plan a few times at once all get it" with scenarios {
  with_server(() => {
    meg = log_in("meg")
    var staff: List<TestClient> = [meg]
    for n in 1..9 { staff.push(hire(meg, "person-{n}")) }

    _ = enter(meg, ["meg tue 08:00 16:00"])
    counts = tasks.map_index(27, n => uncovered(staff[n % 9]))
    expect counts == List.filled(27, 2)
  })
}

test "a key that's to be collected isn't passed to another leaver, even to cover their duties"
    with scenarios {
  with_server(() => {
    meg = log_in("meg")
    (_, _) = (hire_with_key(meg, "ann", "red"), hire(meg, "bo"))
    _ = enter(meg, ["ann tue 08:00 16:00", "bo tue 12:00 23:00", "bo wed 08:00 23:00"])
    for name in ["ann", "bo"] { _ = resign(meg, name, "sun 00:00") }

    expect handovers(meg).is_empty() and uncovered(meg) == 3
    expect meg.get("/plan").text_at("to_collect.0.from") == "ann"
  })
}

// Ann has the only key, and leaves on 1 April. Returns the manager.
fn set_up_notice() -> TestClient {
  meg = log_in("meg")
  (_, _) = (hire_with_key(meg, "ann", "red"), hire(meg, "bo"))
  _ = enter(meg, ["ann thu 08:00 23:00", "ann fri 08:00 23:00", "bo thu 12:00 15:00"])
  _ = resign(meg, "ann", april_1, more_shifts: true)
  meg
}

test "a leaver with more shifts to come is planned like someone who's staying" with scenarios {
  with_server(() => {
    meg = set_up_notice()
    expect duties(meg) == [
      "thu 08:00 ann opens with red",
      "thu 23:00 ann closes with red",
      "fri 08:00 ann opens with red",
      "fri 23:00 ann closes with red",
    ]
    expect handovers(meg).is_empty() and to_collect(meg) == "[]"

    _ = resign(meg, "ann", april_1)
    expect handovers(meg) == ["thu 12:00-15:00 ann gives red to bo"]
    expect uncovered(meg) == 3
  })
}

test "more shifts stop counting once anyone's shift ends within a week of the leaving date"
    with scenarios {
  with_server(() => {
    meg = set_up_notice()
    added = enter(meg, ["bo 24 16:00 23:59"])
    expect handovers(meg).is_empty() and uncovered(meg) == 2
    expect duties(meg)[4..] == ["24 16:00 UNCOVERED opening", "24 23:59 UNCOVERED closing"]

    _ = meg.delete("/shifts/{added.text_at("shifts.0.id")}")
    _ = enter(meg, ["bo 24 16:00 25 00:00"])
    expect handovers(meg) == ["thu 12:00-15:00 ann gives red to bo"]
    expect duties(meg)[4..] == ["24 16:00 bo opens with red", "25 00:00 bo closes with red"]
    expect uncovered(meg) == 3

    // It's enough that the shift was entered.
    _ = call_in_sick(meg, "bo", "24 00:00", "26 00:00")
    expect handovers(meg) == ["thu 12:00-15:00 ann gives red to bo"]
  })
}

test "if the promised shifts never come, the key is to be collected a week before the leaving date"
    with scenarios {
  with_server(() => {
    meg = set_up_notice()
    skip_to("24 23:59")
    expect to_collect(meg) == "[]"

    skip_to("25 00:00")
    shown = meg.get("/plan")
    expect shown.text_at("to_collect.0.key") == "red"
      and shown.text_at("to_collect.0.from") == "ann"
    expect shown.is_time_near("to_collect.0.by", 0s)
  })
}

test "handovers are listed by their earliest time, whatever their keys are called" with scenarios {
  with_server(() => {
    meg = log_in("meg")
    (_, _) = (hire_with_key(meg, "ann", "red"), hire_with_key(meg, "cy", "blue"))
    (_, _) = (hire(meg, "bo"), hire(meg, "dee"))
    _ = enter(meg, ["ann thu 08:00 16:00", "bo thu 14:00 23:00"])
    _ = enter(meg, ["cy fri 08:00 16:00", "dee fri 14:00 23:00"])
    expect handovers(meg)
      == ["thu 14:00-16:00 ann gives red to bo", "fri 14:00-16:00 cy gives blue to dee"]
  })
}

test "a kept key isn't handed over, even if that leaves a duty uncovered" with scenarios {
  with_server(() => {
    (meg, ann) = set_up_overlap()
    before = meg.get("/plan").body
    expect handovers(meg) == ["thu 14:00-16:00 meg gives red to ann"]
    expect keep(meg, "red").body == `{"label":"red","holder":"meg","kept":true}`
    if each(false, true) {
      kill()
      start([])
    }

    expect meg.get("/keys").json_at("keys.0.kept") == "true"
    expect handovers(meg).is_empty() and uncovered(meg) == 1
    expect duties(meg) == ["thu 08:00 meg opens with red", "thu 23:00 UNCOVERED closing"]
    expect alarm_times(meg) == ["thu 07:30-08:30"] and alarm_times(ann).is_empty()
    expect to_collect(meg) == "[]"

    _ = keep(meg, "red", kept: false)
    expect meg.get("/plan").body == before and uncovered(meg) == 0
  })
}

test "the panel takes a kept key's holder's code, and not that of who would have had it"
    with scenarios {
  with_server(() => {
    (meg, ann) = set_up_overlap()
    (megs, anns) = (new_code(meg), new_code(ann))
    _ = keep(meg, "red")
    for (time, is_active) in [
      ("07:29", false),
      ("07:31", true),
      ("08:29", true),
      ("08:31", false),
    ] {
      skip_to("thu {time}")
      expect works(megs) == is_active
    }

    skip_to("thu 22:45")
    expect not works(anns) and not works(megs)
  })
}

test "someone else's key is planned around a kept one" with scenarios {
  with_server(() => {
    (meg, _) = set_up_overlap()
    _ = keep(meg, "red")
    _ = hire_with_key(meg, "bo", "blue")
    _ = enter(meg, ["bo thu 12:00 15:00"])
    expect handovers(meg) == ["thu 14:00-15:00 bo gives blue to ann"]
    expect duties(meg) == ["thu 08:00 meg opens with red", "thu 23:00 ann closes with blue"]
  })
}

test "someone who keeps one key still hands over another" with scenarios {
  with_server(() => {
    (meg, _) = set_up_overlap()
    _ = keep(meg, "red")
    _ = add_key(meg, "blue")
    expect handovers(meg) == ["thu 14:00-16:00 meg gives blue to ann"]
    expect uncovered(meg) == 0

    _ = keep(meg, "blue")
    expect handovers(meg).is_empty() and uncovered(meg) == 1
  })
}

// Ann keeps the only key, and meets Bo at the end of her last shift. Returns the manager.
fn set_up_keeper() -> TestClient {
  meg = log_in("meg")
  (_, _) = (hire_with_key(meg, "ann", "red"), hire(meg, "bo"))
  _ = enter(meg, ["ann thu 08:00 16:00", "bo thu 14:00 23:00"])
  _ = keep(meg, "red")
  meg
}

test "a leaver's kept key is to be collected when their final shift ends" with scenarios {
  with_server(() => {
    meg = set_up_keeper()
    _ = resign(meg, "ann", april_1, more_shifts: true)
    expect handovers(meg).is_empty() and to_collect(meg) == "[]"

    _ = resign(meg, "ann", "sun 00:00")
    expect handovers(meg).is_empty() and meg.get("/keys").json_at("keys.0.kept") == "true"
    expect duties(meg) == ["thu 08:00 ann opens with red", "thu 23:00 UNCOVERED closing"]
    expect to_collect(meg) == `[{"key":"red","from":"ann","by":"2027-03-04T16:00:00.000Z"}]`

    _ = keep(meg, "red", kept: false)
    expect handovers(meg) == ["thu 14:00-16:00 ann gives red to bo"]
    expect to_collect(meg) == "[]"
  })
}

test "a kept key is to be collected now if its holder isn't trusted" with scenarios {
  with_server(() => {
    meg = set_up_keeper()
    _ = distrust(meg, "ann")
    expect handovers(meg).is_empty() and meg.get("/plan").is_time_near("to_collect.0.by", 0s)
    expect duties(meg) == ["thu 08:00 UNCOVERED opening", "thu 23:00 UNCOVERED closing"]

    expect confirm(meg, "red", from: "ann").json_at("kept") == "false"
    expect to_collect(meg) == "[]"
  })
}

test "of two who could take the key and lock up, it goes to whoever comes first" with scenarios {
  with_server(() => {
    meg = log_in("meg")
    for name in each(["bo", "ann"], ["ann", "bo"]) { _ = hire(meg, name) }
    _ = add_key(meg, "red")
    bo_starts = each("16:00", "12:00")
    _ = enter(meg, ["meg thu 08:00 16:00", "ann thu 10:00 23:00", "bo thu {bo_starts} 23:00"])
    expect handovers(meg) == ["thu 10:00-16:00 meg gives red to ann"]

    skip_to("thu 12:30")
    expect handovers(meg) == ["thu 12:30-16:00 meg gives red to ann"]
  })
}

test "of two keys that would do, the one that can be handed over sooner is" with scenarios {
  with_server(() => {
    meg = log_in("meg")
    (anns, bos) = each(("red", "blue"), ("blue", "red"))
    (_, _) = (hire_with_key(meg, "ann", anns), hire_with_key(meg, "bo", bos))
    _ = enter(meg, ["ann thu 08:00 16:00", "bo thu 18:00 19:00", "meg thu 10:00 23:00"])
    expect handovers(meg) == ["thu 10:00-16:00 ann gives {anns} to meg"]
  })
}

test "a handover stays as it is, long after someone else has come back from an absence"
    with scenarios {
  with_server(() => {
    meg = log_in("meg")
    for name in each(["bo", "ann"], ["ann", "bo"]) { _ = hire(meg, name) }
    _ = add_key(meg, "red")
    _ = enter(meg, ["meg thu 08:00 16:00", "ann thu 10:00 23:00", "bo thu 09:00 23:00"])
    _ = call_in_sick(meg, "bo", "thu 09:00", "thu 12:00")
    for time in ["10:00", "12:15", "12:45", "15:59"] {
      skip_to("thu {time}")
      expect handovers(meg) == ["thu {time}-16:00 meg gives red to ann"]
    }
  })
}

test "a handover's window ends with a shift, even if its person works on" with scenarios {
  with_server(() => {
    meg = log_in("meg")
    _ = hire(meg, "ann")
    _ = add_key(meg, "red")
    _ = enter(meg, ["meg thu 08:00 16:00", "ann thu 12:00 14:00", "ann thu 14:00 23:00"])
    expect handovers(meg) == ["thu 12:00-14:00 meg gives red to ann"]
    expect duties(meg) == ["thu 08:00 meg opens with red", "thu 23:00 ann closes with red"]
  })
}

test "the first day that a key can be got back runs from an opening to a closing" with scenarios {
  with_server(() => {
    meg = log_in("meg")
    (_, _, _) = (hire_with_key(meg, "cy", "red"), hire(meg, "ann"), hire(meg, "bo"))
    _ = distrust(meg, "cy")
    _ = enter(meg, ["cy thu 10:00 12:00", "cy fri 10:00 12:00"])
    _ = enter(meg, ["ann thu 08:00 fri 08:00", "bo fri 06:00 16:00"])
    expect handovers(meg) == ["fri 10:00-12:00 cy gives red to bo"]
    expect duties(meg) == ["thu 08:00 UNCOVERED opening", "fri 16:00 bo closes with red"]
    expect to_collect(meg) == "[]"
  })
}
