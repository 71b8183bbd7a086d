import server/scenarios { anonymous, kill, Reply, start, TestClient }
import ./scene { add_key, confirm, hire, holder_of, join, log_in, resign, skip_to, with_server }

test "the manager is on the staff list once, however often the server starts" with scenarios {
  with_server(() => {
    kill()
    start([])
    expect log_in("meg").get("/people").json_at("people") == `[{"name":"meg","trusted":true}]`
    expect anonymous().get("/people").status() == 401
  })
}

test "an invitation works once, and a name can't be used twice" with scenarios {
  with_server(() => {
    meg = log_in("meg")
    invited = meg.post("/people", `{"name":"ann","trusted":true}`)
    expect meg.post("/people", `{"name":"ann","trusted":false}`).status() == 409
    expect join("ann", invited).status() == 204
    expect join("thief", invited).status() == 403
    expect log_in("ann").get("/me").text_at("name") == "ann"
    expect meg.post("/people", `{"name":"ANN","trusted":true}`).status() == 409
  })
}

test "inviting someone again ends their old invitation, password and sessions" with scenarios {
  with_server(() => {
    meg = log_in("meg")
    ann = hire(meg, "ann")
    lost = meg.post("/people/ann/invitation", "")
    expect ann.get("/me").status() == 401
    expect anonymous().post("/login", `{"name":"ann","password":"ann password"}`).status() == 401

    latest = meg.post("/people/ann/invitation", "")
    expect join("ann", lost).status() == 403
    expect join("ann", latest).status() == 204
    expect log_in("ann").get("/me").text_at("name") == "ann"
    expect meg.post("/people/meg/invitation", "").status() == 403
  })
}

test "only a manager says who is trusted" with scenarios {
  with_server(() => {
    meg = log_in("meg")
    ann = hire(meg, "ann", trusted: false)
    expect ann.put("/people/ann/trust", `{"trusted":true}`).status() == 403
    expect meg.get("/people").json_at("people.0.trusted") == "false"
    expect meg.put("/people/Ann/trust", `{"trusted":true}`).status() == 200
    expect meg.get("/people").json_at("people.0.trusted") == "true"
    expect meg.put("/people/zed/trust", `{"trusted":true}`).status() == 404
  })
}

test "a leaver can use the service until they leave, and not afterward" with scenarios {
  with_server(() => {
    meg = log_in("meg")
    ann = hire(meg, "ann")
    _ = add_key(meg, "red")
    _ = resign(meg, "ann", "tue 12:00")
    skip_to("tue 11:59")
    expect ann.get("/plan").status() == 200

    skip_to("tue 12:00")
    expect ann.get("/plan").status() == 401 and confirm(ann, "red", from: "meg").status() == 401
    login = anonymous().post("/login", `{"name":"ann","password":"ann password"}`)
    expect login.text_at("error") == "has_left"
    expect holder_of(meg, "red") == "meg"
  })
}

// Returns a second manager, logged in.
fn appoint_max() -> TestClient {
  start(["MANAGER_NAME=max", "MANAGER_PASSWORD=max password"])
  log_in("max")
}

test "a dismissed manager can't come back with an invitation that they kept" with scenarios {
  with_server(() => {
    meg = log_in("meg")
    _ = hire(meg, "ann")
    kept = appoint_max().post("/people/ann/invitation", "")
    expect resign(meg, "max", "mon 09:00").status() == 200
    expect join("ann", kept).status() == 403
  })
}

type Inviting { is_by_max: Bool, is_for_ann: Bool }
type Leaving = dismissed | notice_is_up | has_given_notice | reinstated

test "whatever a manager was given to get in with works just as long as they work here" (
  steps: List<Inviting>,
  leaving: Leaving,
) with scenarios {
  with_server(() => {
    (meg, max) = (log_in("meg"), appoint_max())

    // Only someone's latest invitation counts.
    var latest = Map<Text, (Inviting, Reply)>()
    for step in steps.first_items(6) {
      manager = if step.is_by_max { max } else { meg }
      name = if step.is_for_ann { "ann" } else { "bo" }
      latest[name] = (
        step,
        if latest.has(name) {
          manager.post("/people/{name}/invitation", "")
        } else {
          manager.post("/people", json.object().put("name", name).put("trusted", true).finish())
        },
      )
    }

    _ = resign(
      meg,
      "max",
      if leaving is :dismissed | :reinstated { "mon 09:00" } else { "tue 12:00" },
    )
    if leaving is :reinstated { _ = meg.delete("/people/max/resignation") }
    start([])
    if leaving is :notice_is_up { skip_to("tue 12:01") }

    works_here = leaving is :has_given_notice | :reinstated
    login = anonymous().post("/login", `{"name":"max","password":"max password"}`)
    expect (login.status() == 200) == works_here and (max.get("/me").status() == 200) == works_here
    for name, (step, invited) in latest {
      expect join(name, invited).status()
        == if works_here or not step.is_by_max { 204 } else { 403 }
    }
  })
}

test "more_shifts is shown wherever leaves_at is, until the resignation is withdrawn"
    with scenarios {
  with_server(() => {
    meg = log_in("meg")
    ann = hire(meg, "ann")

    // This is too soon for it to count.
    sent = resign(meg, "ann", "wed 00:00", more_shifts: true)
    shown =
      `{"name":"ann","trusted":true,"leaves_at":"2027-03-03T00:00:00.000Z","more_shifts":true}`
    expect sent.body == shown and ann.get("/me").body == shown
    kill()
    start([])
    expect meg.get("/people").json_at("people.0") == shown
    expect meg.put("/people/ann/trust", `{"trusted":true}`).body == shown
    expect meg.post("/people/ann/invitation", "").json_at("more_shifts") == "true"

    bad = `{"leaves_at":"2027-03-03T00:00:00Z","more_shifts":"yes"}`
    expect meg.put("/people/ann/resignation", bad).status() == 400
    expect meg.delete("/people/ann/resignation").body == `{"name":"ann","trusted":true}`
    expect resign(meg, "ann", "wed 00:00").json_at("more_shifts") == "false"
  })
}
