import tasks
import server/scenarios
import ./scene {
  add_key, confirm, distrust, hire, hire_with_key, holder_of, keep, log_in, with_server,
}

test "a key stays with its holder until its receiver confirms" with scenarios {
  with_server(() => {
    meg = log_in("meg")
    (ann, bo) = (hire(meg, "ann"), hire(meg, "bo"))
    expect add_key(meg, "red").text_at("holder") == "meg"
    expect add_key(meg, "red").status() == 409
    expect add_key(meg, "a/b").status() == 400

    expect confirm(ann, "red", from: "meg").text_at("holder") == "ann"
    expect confirm(ann, "red", from: "meg").status() == 200  // A second tap does no harm.
    expect confirm(bo, "red", from: "Ann").status() == 200
    expect confirm(ann, "red", from: "zed").text_at("error") == "wrong_holder"
    expect confirm(ann, "red", from: "meg").text_at("error") == "wrong_holder"
    expect confirm(ann, "blue", from: "meg").status() == 404
    expect holder_of(ann, "red") == "bo"

    history = ann.get("/keys/red/handovers")
    expect history.int_at("handovers.size") == 2
    expect history.text_at("handovers.0.from") == "ann"
      and history.text_at("handovers.0.to") == "bo"
  })
}

test "someone who isn't trusted can't take a key, and losing trust doesn't move one"
    with scenarios {
  with_server(() => {
    meg = log_in("meg")
    (ann, cy) = (hire(meg, "ann"), hire(meg, "cy", trusted: false))
    _ = add_key(meg, "red")
    expect confirm(cy, "red", from: "meg").text_at("error") == "not_trusted"

    _ = confirm(ann, "red", from: "meg")
    _ = distrust(meg, "ann")
    expect holder_of(meg, "red") == "ann"
  })
}

test "a retired key is gone, and its history stays" with scenarios {
  with_server(() => {
    meg = log_in("meg")
    _ = hire_with_key(meg, "ann", "red")
    expect meg.delete("/keys/red").status() == 204
    expect meg.delete("/keys/red").status() == 404
    expect meg.get("/keys").int_at("keys.size") == 0
    expect meg.get("/keys/red/handovers").int_at("handovers.size") == 1
  })
}

test "when two people confirm the same handover at once, only one gets the key" with scenarios {
  with_server(() => {
    meg = log_in("meg")
    staff = [hire(meg, "ann"), hire(meg, "bo")]
    _ = add_key(meg, "red")
    statuses =
      simulate(only: [], () => tasks.map_index(2, i => confirm(staff[i], "red", "meg").status()))
    expect statuses.sorted() == [200, 409]
    expect holder_of(meg, "red") == if statuses[0] == 200 { "ann" } else { "bo" }
  })
}

test "whatever fails, an acknowledged handover is kept, and a retry records it once"
    with scenarios {
  with_server(() => {
    meg = log_in("meg")
    ann = hire(meg, "ann")
    _ = add_key(meg, "red")
    reply = simulate(() => confirm(ann, "red", from: "meg"))
    if reply.end is :status(200) { expect holder_of(meg, "red") == "ann" }

    expect confirm(ann, "red", from: "meg").status() == 200
    expect meg.get("/keys/red/handovers").int_at("handovers.size") == 1
  })
}

test "a long history comes in pages, and each person's confirmations are limited" with scenarios {
  with_server(() => {
    meg = log_in("meg")
    ann = hire(meg, "ann")
    _ = add_key(meg, "red")
    for _ in 0..100 {
      expect confirm(ann, "red", from: "meg").status() == 200
      expect confirm(meg, "red", from: "ann").status() == 200
    }

    expect confirm(ann, "red", from: "meg").status() == 429 and holder_of(meg, "red") == "meg"

    first = ann.get("/keys/red/handovers")
    last = ann.get("/keys/red/handovers?cursor={first.text_at("next")}")
    expect first.int_at("handovers.size") == 100 and first.text_at("handovers.0.to") == "meg"
    expect last.text_at("handovers.99.to") == "ann" and last.json_at("next") == "null"
  })
}

test "a replacement key doesn't take over a lost key's history" with scenarios {
  with_server(() => {
    meg = log_in("meg")
    _ = hire_with_key(meg, "ann", "red")
    _ = meg.delete("/keys/red")
    expect add_key(meg, "red").status() == 409
    expect add_key(meg, "red-2").status() == 201
    expect meg.get("/keys/red-2/handovers").int_at("handovers.size") == 0

    // A key that was added by mistake has no history, so its label is free again.
    _ = meg.delete("/keys/red-2")
    expect add_key(meg, "red-2").status() == 201
  })
}

test "a confirmation that's resent with its idempotency key can't take a returned key again"
    with scenarios {
  with_server(() => {
    meg = log_in("meg")
    ann = hire(meg, "ann").with_header("idempotency-key", "first-confirmation")
    _ = add_key(meg, "red")
    _ = confirm(ann, "red", from: "meg")
    _ = confirm(meg, "red", from: "ann")
    expect confirm(ann, "red", from: "meg").status() == 200 and holder_of(meg, "red") == "meg"
  })
}

test "only a manager marks a key as kept, whoever has it" with scenarios {
  with_server(() => {
    meg = log_in("meg")
    ann = hire(meg, "ann")
    expect add_key(meg, "red").body == `{"label":"red","holder":"meg","kept":false}`
    expect keep(ann, "red").status() == 403
    _ = confirm(ann, "red", from: "meg")
    expect keep(ann, "red").status() == 403 and keep(meg, "green").status() == 404
    for body in ["", "\{}", `{"kept":null}`, `{"kept":"yes"}`] {
      expect meg.put("/keys/red/kept", body).status() == 400
    }

    for kept in [true, true, false, false] {
      (reply, shown) = (keep(meg, "red", kept), `{"label":"red","holder":"ann","kept":` + "{kept}}")
      expect reply.status() == 200 and reply.body == shown
      expect ann.get("/keys").json_at("keys.0") == shown
      expect ann.get("/keys/red/handovers").int_at("handovers.size") == 1
    }

    _ = keep(meg, "red")
    expect add_key(meg, "blue").json_at("kept") == "false"
    expect meg.delete("/keys/red").status() == 204 and keep(meg, "red").status() == 404
  })
}

test "a key is kept until its holder changes, and not again when it comes back" with scenarios {
  with_server(() => {
    meg = log_in("meg")
    (ann, cy) = (hire(meg, "ann"), hire(meg, "cy", trusted: false))
    _ = add_key(meg, "red")
    _ = keep(meg, "red")
    expect meg.get("/keys/red/handovers").json_at("handovers") == "[]"

    expect confirm(cy, "red", from: "meg").status() == 403
    expect confirm(ann, "red", from: "cy").status() == 409
    expect confirm(meg, "red", from: "meg").body == `{"label":"red","holder":"meg","kept":true}`
    expect confirm(ann, "red", from: "meg").body == `{"label":"red","holder":"ann","kept":false}`
    _ = confirm(meg, "red", from: "ann")
    expect meg.get("/keys").json_at("keys") == `[{"label":"red","holder":"meg","kept":false}]`

    history = meg.get("/keys/red/handovers")
    expect history.int_at("handovers.size") == 2
    expect history.text_at("handovers.0.to") == "meg" and history.text_at("handovers.1.to") == "ann"
  })
}

test "a key that's marked as it's handed over is kept only if the mark came second" with scenarios {
  with_server(() => {
    meg = log_in("meg")
    ann = hire(meg, "ann")
    _ = add_key(meg, "red")
    replies = simulate(only: [], () => tasks.map_index(2, i => {
      if i == 0 { keep(meg, "red") } else { confirm(ann, "red", from: "meg") }
    }))

    expect replies[0].json_at("kept") == "true" and replies[1].json_at("kept") == "false"
    key = meg.get("/keys")
    expect key.text_at("keys.0.holder") == "ann"
    expect key.json_at("keys.0.kept") == "{replies[0].text_at("holder") == "ann"}"
  })
}

test "confirming your own key changes nothing, whoever you name and even if you aren't trusted"
    with scenarios {
  with_server(() => {
    meg = log_in("meg")
    ann = hire_with_key(meg, "ann", "red")
    _ = keep(meg, "red")
    _ = distrust(meg, "ann")
    expect confirm(ann, "red", from: "zed").status() == 200
    expect meg.get("/keys").json_at("keys") == `[{"label":"red","holder":"ann","kept":true}]`
    expect meg.get("/keys/red/handovers").int_at("handovers.size") == 1
  })
}

test "a retired key can't be confirmed, and has a history only if it was handed over"
    with scenarios {
  with_server(() => {
    meg = log_in("meg")
    (_, bo) = (hire_with_key(meg, "ann", "red"), hire(meg, "bo"))
    _ = meg.delete("/keys/red")
    expect confirm(bo, "red", from: "ann").status() == 404
    history = bo.get("/keys/red/handovers")
    expect history.status() == 200 and history.int_at("handovers.size") == 1

    _ = add_key(meg, "blue")
    expect meg.delete("/keys/blue").status() == 204
    expect meg.get("/keys/blue/handovers").status() == 404
  })
}
