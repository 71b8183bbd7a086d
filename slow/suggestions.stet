// Times the suggestions at the quotas, where every trusted person has to be tried. The gate doesn't
// run this. After `stet build`, run it with a DATA folder that's empty:
//
//     PROGRAM=tmp/main DATA=$(mktemp -d) PORT=8099 URL=http://127.0.0.1:8099 \
//       stet run slow/suggestions.stet
import exec
import /test/driver {
  book_openings, fill_quotas, log_in, manager, NewShifts, post, rota, start, timed, who_to_ring,
}

fn main() {
  server = start()
  var api = log_in(manager)
  api.timeout = 4m

  begins = Clock.now() + 24h
  fill_quotas(api, begins)
  post(api, "shifts", NewShifts { shifts: rota(begins, 2) })
  book_openings(api, begins, 199)

  _ = timed("a plan", () => { _ = api.get("/plan") })
  _ = timed("suggestions", () => {
    if who_to_ring(api, begins + 24h * 400).is_empty() { panic("nobody is suggested") }
  })

  if exec.stop(server, :term, 10s) is not :exited(0) { panic("the server didn't stop cleanly") }
}
