import server/scenarios
import ./scene {
  alarm_times, call_in_sick, duties, enter, handovers, hire, hire_with_key, log_in, resign, skip_to,
  uncovered, with_server,
}

test "after a sick call, the plan starts again from where the key really is" with scenarios {
  with_server(() => {
    meg = log_in("meg")
    (_, _, _) = (hire_with_key(meg, "ann", "red"), hire(meg, "bo"), hire(meg, "cy"))
    _ = enter(meg, ["ann tue 08:00 16:00", "bo tue 12:00 23:00", "cy tue 14:00 22:00"])
    expect handovers(meg) == ["tue 12:00-16:00 ann gives red to bo"]

    // Cy is now the last out.
    _ = call_in_sick(meg, "bo", "tue 00:00", "wed 00:00")
    expect handovers(meg) == ["tue 14:00-16:00 ann gives red to cy"]
    expect duties(meg) == ["tue 08:00 ann opens with red", "tue 22:00 cy closes with red"]

    // The key is at Ann's home.
    call = call_in_sick(meg, "ann", "tue 00:00", "wed 00:00")
    expect handovers(meg).is_empty()
    expect duties(meg) == ["tue 14:00 UNCOVERED opening", "tue 22:00 UNCOVERED closing"]

    expect meg.delete("/absences/{call.text_at("id")}").status() == 204
    expect uncovered(meg) == 0
    expect meg.get("/absences").int_at("absences.size") == 1
    expect call_in_sick(meg, "ann", "wed 00:00", "tue 00:00").status() == 400
  })
}

test "a day whose only worker is sick or has left stays in the plan, uncovered" with scenarios {
  with_server(() => {
    meg = log_in("meg")
    ann = hire_with_key(meg, "ann", "red")
    added = enter(meg, ["ann thu 08:00 16:00", "ann fri 08:00 16:00"])
    _ = call_in_sick(meg, "ann", "thu 00:00", "fri 00:00")
    expect duties(meg) == [
      "thu 08:00 UNCOVERED opening",
      "thu 16:00 UNCOVERED closing",
      "fri 08:00 ann opens with red",
      "fri 16:00 ann closes with red",
    ]
    expect meg.get("/plan").json_at("duties.0")
      == `{"duty":"opening","at":"2027-03-04T08:00:00.000Z","uncovered":true,"person":null,"key":null}`
    expect uncovered(meg) == 2
    expect alarm_times(ann) == ["fri 07:30-08:30", "fri 15:30-16:30"]

    _ = meg.delete("/shifts/{added.text_at("shifts.0.id")}")
    expect uncovered(meg) == 0

    _ = resign(meg, "ann", "fri 00:00")
    expect duties(meg) == ["fri 08:00 UNCOVERED opening", "fri 16:00 UNCOVERED closing"]
  })
}

test "if somebody works part of a day, even a part that's over, its duties move" with scenarios {
  with_server(() => {
    meg = log_in("meg")
    (_, _) = (hire_with_key(meg, "ann", "red"), hire(meg, "bo"))
    _ = enter(meg, ["ann thu 08:00 16:00", "bo thu 14:00 23:00"])
    _ = call_in_sick(meg, "bo", "thu 00:00", "fri 00:00")
    expect duties(meg) == ["thu 08:00 ann opens with red", "thu 16:00 ann closes with red"]
    expect uncovered(meg) == 0

    skip_to("thu 17:00")
    expect duties(meg).is_empty()
  })
}

test "someone who works alone locks up for an absence, and opens again after it" with scenarios {
  with_server(() => {
    meg = log_in("meg")
    ann = hire_with_key(meg, "ann", "red")
    _ = enter(meg, ["ann thu 08:00 23:00"])
    _ = call_in_sick(meg, "ann", "thu 12:00", "thu 14:00")
    expect duties(meg) == [
      "thu 08:00 ann opens with red",
      "thu 12:00 ann closes with red",
      "thu 14:00 ann opens with red",
      "thu 23:00 ann closes with red",
    ]
    expect alarm_times(ann)
      == ["thu 07:30-08:30", "thu 11:30-12:30", "thu 13:30-14:30", "thu 22:30-23:30"]
  })
}

test "an absence is listed until half an hour after its end, and can be withdrawn later still"
    with scenarios {
  with_server(() => {
    meg = log_in("meg")
    _ = hire(meg, "ann")
    skip_to("thu 12:00")
    older = call_in_sick(meg, "ann", "thu 09:00", "thu 11:29")
    newer = call_in_sick(meg, "ann", "thu 09:00", "thu 11:31")
    expect meg.get("/absences").json_at("absences") == "[{newer.body}]"
    for status in [204, 404] {
      expect meg.delete("/absences/{older.text_at("id")}").status() == status
    }
  })
}
