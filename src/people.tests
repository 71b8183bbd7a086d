import server/scenarios { anonymous, kill, start }
import ./scene { log_in, with_server }

test "the manager is on the staff list once, however often the server starts" with scenarios {
  with_server(() => {
    kill()
    start([])
    expect log_in("meg").get("/people").json_at("people") == `[{"name":"meg","trusted":true}]`
    expect anonymous().get("/people").status() == 401
  })
}
