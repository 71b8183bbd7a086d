import random
import server/scenarios { anonymous, count_writes_containing, kill, start, TestClient }
import ./scene {
  add_key, alarm_times, call_in_sick, confirm, distrust, duties, enter, handovers, hire,
  hire_with_key, log_in, new_code, panel, resign, set_up_tuesday, skip_to, uncovered, with_server,
  works,
}
import ./state { DoorKey, Person }
import ./week { at, brief, shift }

test "a code works for half an hour on each side of its owner's duties" with scenarios {
  with_server(() => {
    (meg, ann, bo) = set_up_tuesday()
    codes = [("meg", new_code(meg)), ("ann", new_code(ann)), ("bo", new_code(bo))]
    expect ann.get("/me/alarm").json_at("windows")
      == `[{"from":"2027-03-02T07:30:00.000Z","until":"2027-03-02T08:30:00.000Z"}]`

    for (time, expected) in [
      ("07:29", ""),
      ("07:31", "ann"),
      ("08:29", "ann"),
      ("08:31", ""),
      ("12:00", ""),
      ("16:00", ""),
      ("21:29", ""),
      ("21:31", "bo"),
      ("22:29", "bo"),
      ("22:31", ""),
    ] {
      skip_to("tue {time}")
      if time == "12:00" { _ = confirm(bo, "red", from: "ann") }
      expect codes.filter(((_, code)) => works(code)).map(((name, _)) => name).join(" ") == expected
    }
  })
}

test "a code stops at once when its owner's duty or standing ends" with scenarios {
  with_server(() => {
    (meg, ann, _) = set_up_tuesday()
    code = new_code(ann)
    skip_to("tue 08:05")
    expect works(code)

    reply = match each(0..5) {
      0 => call_in_sick(meg, "ann", "tue 00:00", "wed 00:00")
      1 => resign(meg, "ann", "tue 08:04")
      2 => distrust(meg, "ann")
      3 => meg.post("/people/ann/invitation", "")
      else => ann.post("/me/alarm", "")
    }

    expect reply.status() < 300 and not works(code)
  })
}

test "only the panel can try a code, and it can do nothing else" with scenarios {
  with_server(() => {
    (meg, ann, _) = set_up_tuesday()
    code = new_code(ann)
    for asker in [meg, ann, anonymous()] {
      expect asker.post("/alarm/check", `{"code":"123456"}`).status() == 401
    }

    expect panel().get("/plan").status() == 401 and panel().post("/me/alarm", "").status() == 401
    expect count_writes_containing(code) == 0 and not works("")
  })
}

test "nobody can draw codes fast enough to learn which are taken" with scenarios {
  with_server(() => {
    (_, ann, bo) = set_up_tuesday()
    for _ in 0..100 { expect ann.post("/me/alarm", "").status() == 201 }

    expect ann.post("/me/alarm", "").status() == 429
    expect bo.post("/me/alarm", "").status() == 201
  })
}

test "a handover that isn't confirmed ends the receiver's window, until they confirm it"
    with scenarios {
  with_server(() => {
    (_, ann, bo) = set_up_tuesday()
    (anns, bos) = (new_code(ann), new_code(bo))
    skip_to("tue 22:05")
    expect not works(anns) and not works(bos)
    expect bo.get("/me/alarm").json_at("windows") == "[]"

    _ = confirm(bo, "red", from: "ann")
    expect panel().post("/alarm/check", json.object().put("code", bos).finish()).body
      == `{"active":true,"person":"bo"}`
  })
}

test "an opener who has passed their key on keeps their code when the clock steps back"
    with scenarios {
  with_server(() => {
    (_, ann, bo) = set_up_tuesday()
    code = new_code(ann)
    skip_to("tue 08:05")
    _ = confirm(bo, "red", from: "ann")
    skip_to("tue 08:04")
    expect works(code)

    // Before the opening, having had the key is no help.
    skip_to("tue 07:59")
    expect not works(code)
  })
}

test "of those who open and lock up together, each who has a key has a working code"
    with scenarios {
  with_server(() => {
    meg = log_in("meg")
    (ann, bo) = (hire_with_key(meg, "ann", "red"), hire_with_key(meg, "bo", "blue"))
    cy = hire(meg, "cy")
    _ = enter(meg, ["ann thu 08:00 16:00", "bo thu 08:00 16:00", "cy thu 08:00 16:00"])
    (anns, bos, cys) = (new_code(ann), new_code(bo), new_code(cy))
    expect alarm_times(ann) == ["thu 07:30-08:30", "thu 15:30-16:30"]
    expect alarm_times(bo) == alarm_times(ann) and alarm_times(cy).is_empty()
    expect duties(meg) == ["thu 08:00 bo opens with blue", "thu 16:00 bo closes with blue"]

    for (time, is_due) in [("07:30", true), ("08:29", true), ("08:31", false), ("16:00", true)] {
      skip_to("thu {time}")
      expect works(anns) == is_due and works(bos) == is_due and not works(cys)
    }
  })
}

// A scene's requests take time, so they can't ask at an exact moment.
test "a shared duty's codes work at the first and last moments of its window" {
  var state = State {}
  for name in ["ann", "bo", "cy"] {
    state.people.insert(name, Person { name, is_trusted: true })
    state.shifts.insert(name, shift("{name} thu 08:00 16:00"))
    state.alarm_codes.insert(name, AlarmCode { hash: hash_of(name) })
  }

  state.keys.insert("red", DoorKey { holder: "ann" })
  state.keys.insert("blue", DoorKey { holder: "bo" })
  (code, now) = (each("ann", "bo", "cy"), at("thu {each("07:30", "08:30")}"))
  expect verdict(state, code, now).active == (code != "cy")
}

test "if an opener passes their key to someone who came with them, both codes work" with scenarios {
  with_server(() => {
    meg = log_in("meg")
    (ann, bo) = (hire_with_key(meg, "ann", "red"), hire(meg, "bo"))
    _ = enter(meg, ["ann thu 08:00 16:00", "bo thu 08:00 16:00"])
    (anns, bos) = (new_code(ann), new_code(bo))
    for time in ["07:55", "08:01"] {
      skip_to("thu {time}")
      expect works(anns) and not works(bos)
    }

    skip_to("thu 08:05")
    _ = confirm(bo, "red", from: "ann")
    skip_to("thu 08:10")
    expect works(anns) and works(bos)
  })
}

// Ann has red, the only key, and locks up on Thursday. Bo opens on Friday, so he's to get it first.
// Returns Meg, Ann and Bo.
fn set_up_late_handover(bo_leaves: Str) -> (TestClient, TestClient, TestClient) {
  meg = log_in("meg")
  (ann, bo) = (hire_with_key(meg, "ann", "red"), hire(meg, "bo"))
  _ = enter(meg, ["ann thu 08:00 23:00", "bo thu 16:00 {bo_leaves}", "bo fri 08:00 16:00"])
  expect handovers(meg) == ["thu 16:00-{bo_leaves} ann gives red to bo"]
  (meg, ann, bo)
}

test "someone who still has the key just before a closing has a working code" with scenarios {
  with_server(() => {
    (meg, ann, bo) = set_up_late_handover(bo_leaves: "23:00")
    cy = hire(meg, "cy")
    _ = enter(meg, ["cy thu 16:00 23:00"])
    codes = [new_code(ann), new_code(bo), new_code(cy)]
    skip_to("thu 22:29")
    expect not codes.any(code => works(code)) and alarm_times(ann).is_empty()

    for time in ["22:30", "22:55"] {
      skip_to("thu {time}")
      expect codes.map(code => works(code)) == [true, true, false]
      expect alarm_times(ann) == ["thu 22:30-23:30"]
      expect duties(meg)[0] == "thu 23:00 bo closes with red"
    }

    skip_to("thu 22:56")
    _ = confirm(bo, "red", from: "ann")
    for time in ["22:57", "23:05"] {
      skip_to("thu {time}")
      expect codes.map(code => works(code)) == [false, true, false]
    }
  })
}

test "a key's holder has a working code even if the plan has their closing uncovered"
    with scenarios {
  with_server(() => {
    (meg, ann, bo) = set_up_late_handover(bo_leaves: "22:45")
    (anns, bos) = (new_code(ann), new_code(bo))
    skip_to("thu 22:40")
    expect handovers(meg) == ["thu 22:40-22:45 ann gives red to bo"]
    expect duties(meg)[0] == "thu 23:00 UNCOVERED closing"
    expect works(anns) and not works(bos)
  })
}

// This person has red, the only key, and works alone on Thursday. Returns Meg, and their code.
fn retire_only_key(name: Str, time: Str) -> (TestClient, Text) {
  meg = log_in("meg")
  if name == "meg" { _ = add_key(meg, "red") }
  code = new_code(if name == "meg" { meg } else { hire_with_key(meg, name, "red") })
  _ = enter(meg, ["{name} thu 08:00 16:00"])
  skip_to(time)
  expect meg.delete("/keys/red").status() == 204
  (meg, code)
}

test "retiring a key doesn't stop the code of someone who has just opened with it" with scenarios {
  with_server(() => {
    name = each("ann", "meg")
    (meg, code) = retire_only_key(name, "thu 08:05")
    if each(false, true) {
      kill()
      start([])
    }

    skip_to("thu 08:10")
    expect works(code) and uncovered(meg) == 1
    expect duties(meg) == ["thu 08:00 {name} opens with red", "thu 16:00 UNCOVERED closing"]

    skip_to("thu 08:31")
    expect not works(code)
  })
}

test "a key that's retired before a duty doesn't count for it" with scenarios {
  with_server(() => {
    (meg, code) = retire_only_key(each("ann", "meg"), "thu 07:55")
    for time in ["07:58", "08:10"] {
      skip_to("thu {time}")
      expect not works(code) and uncovered(meg) == 2
    }
  })
}

// This remembers who has had a key from the replies alone, and not from what the server stores.
test "whoever has had a key since an opening keeps their code, whatever becomes of the key" (
  seed: u64,
) with scenarios {
  with_server(() => {
    (meg, names) = (log_in("meg"), ["meg", "ann", "bo"])
    staff = [meg, hire_with_key(meg, "ann", "red"), hire(meg, "bo")]
    codes = staff.map(person => new_code(person))
    _ = enter(meg, ["meg thu 08:00 16:00", "ann thu 08:00 16:00", "bo thu 08:00 16:00"])

    var rng = random.new(seed), holders = Map<Text, Text>(), have_had = Set<Text>()
    holders["red"] = "ann"
    for step in 0..12 {
      now = at("thu 07:49") + 4m * step
      skip_to(brief(now))
      (label, who) = (["red", "blue"][rng.below(2)], rng.below(3))
      match rng.below(4) {
        0 => if meg.delete("/keys/{label}").status() == 204 { _ = holders.swap_remove(label) }
        1 => if add_key(meg, label).status() == 201 { holders[label] = "meg" }
        2 => if confirm(staff[who], label, from: holders.get(label) else "").status() == 200 {
          holders[label] = names[who]
        }
        else => {}
      }

      if now < at("thu 08:00") { have_had.clear() }
      have_had.extend(holders.values())
      is_due = now <= at("thu 08:30")
      for n, code in codes { expect works(code) == (is_due and have_had.has(names[n])) }
      expect duties(meg).has("thu 08:00 UNCOVERED opening") == (is_due and have_had.is_empty())
    }
  })
}

test "of two openers who have parted with their keys, the plan names the one who handed theirs over"
    with scenarios {
  with_server(() => {
    meg = log_in("meg")
    (_, _) = (hire_with_key(meg, "ann", "blue"), hire_with_key(meg, "bo", "red"))
    _ = enter(meg, ["ann thu 08:00 16:00", "bo thu 08:00 16:00"])
    skip_to("thu 08:05")
    _ = meg.delete("/keys/blue")
    _ = confirm(meg, "red", from: "bo")
    expect duties(meg)[0] == "thu 08:00 bo opens with red"
  })
}
