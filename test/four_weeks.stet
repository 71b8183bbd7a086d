// Checks that suggestions take under a second for four weeks with nine people and three keys.
import exec
import ./driver {
  log_in, manager, name_of, NewKey, NewPerson, NewShifts, post, rota, start, timed, who_to_ring,
}

fn main() {
  server = start()
  api = log_in(manager)
  for n in 1..9 {
    post(api, "people", NewPerson { name: name_of(n), trusted: true })
  }

  for n in 0..3 { post(api, "keys", NewKey { label: "key-{n}" }) }

  // Everyone works every day. The manager has the keys, and isn't first in on the first.
  begins = Clock.now() + 24h
  shifts = rota(begins, per_day: 9, staff: 9, apart: 1h)[1..9 * 28]
  post(api, "shifts", NewShifts { shifts })

  took = timed("suggestions for four weeks", () => {
    if who_to_ring(api, shifts[0].starts) != ["meg"] { panic("the keyholder isn't suggested") }
  })

  if took >= 1s { panic("suggestions are slow") }
  if exec.stop(server, :term, 10s) is not :exited(0) { panic("the server didn't stop cleanly") }
}
