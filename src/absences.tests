import server/scenarios
import ./scene { call_in_sick, confirm, duties, enter, handovers, hire, log_in, with_server }

test "after a sick call, the plan starts again from where the key really is" with scenarios {
  with_server(() => {
    meg = log_in("meg")
    (ann, _, _) = (hire(meg, "ann"), hire(meg, "bo"), hire(meg, "cy"))
    _ = meg.post("/keys", `{"label":"red"}`)
    _ = confirm(ann, "red", from: "meg")
    _ = enter(meg, ["ann tue 08:00 16:00", "bo tue 12:00 23:00", "cy tue 14:00 22:00"])
    expect handovers(meg) == ["tue 12:00-16:00 ann gives red to bo"]

    // Cy is now the last out.
    _ = call_in_sick(meg, "bo", "tue 00:00", "wed 00:00")
    expect handovers(meg) == ["tue 14:00-16:00 ann gives red to cy"]
    expect duties(meg) == ["tue 08:00 ann opens with red", "tue 22:00 cy closes with red"]

    // The key is at Ann's home.
    call = call_in_sick(meg, "ann", "tue 00:00", "wed 00:00")
    expect handovers(meg).is_empty()
    expect duties(meg) == ["tue 14:00 UNCOVERED opening", "tue 22:00 UNCOVERED closing"]

    expect meg.delete("/absences/{call.text_at("id")}").status() == 204
    expect meg.get("/plan").int_at("uncovered") == 0
    expect meg.get("/absences").int_at("absences.size") == 1
    expect call_in_sick(meg, "ann", "wed 00:00", "tue 00:00").status() == 400
  })
}

test "a day whose only worker is sick has no duties, and so none to flag" with scenarios {
  with_server(() => {
    meg = log_in("meg")
    _ = enter(meg, ["meg tue 08:00 16:00"])
    _ = call_in_sick(meg, "meg", "tue 00:00", "wed 00:00")
    expect duties(meg).is_empty()
  })
}
