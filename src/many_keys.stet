// Plans any number of keys together, as paths through a network that has a node for each person at
// each stage of their day. A path earns a duty's cost back by going through that duty's door, which
// has room for one key.
//
// If several people could do a duty, a key could go in with one of them and come out with another.
// That *swap* is a handover that the network doesn't charge for, so it's ruled out by choosing who
// does the duty. A swap can always be made for real, so ruling it out needn't uncover anything.
part of search

// Choosing who does each duty can take exponential time, so the search stops once it has looked at
// this many arcs, which takes about 30 ms. Its plan then still covers all that can be covered, but
// may have handovers to spare.
const usual_max_work = 20_000_000

type Step = stay | hand_on(Relay) | enter(Doer) | leave(Doer)

// A duty that a key could cover, and how many people could do it.
type Door { kind: DutyKind, people: Size }

// The duty's position among the doors, and the person's among those who could do it.
type Doer { door: Size, person: Size }

type Routes {
  network: Network<Step> = Network(),
  latest: Map<Text, Size> = Map(),  // Each person's newest node.
  doors: List<Door> = [],
}

// Returns journeys for `keys` that cover all that can be covered, given that the `others` cover
// some duties already. Each key has to be able to reach someone who may keep it.
fn route_together(
  rota: Rota,
  now: Moment,
  days: [Day],
  keys: [KeyPlace],
  others: [Journey],
  max_work: Int,
) -> List<Journey> {
  var routes = Routes {}
  starts = keys.map(key => routes.node_of(key.holder))
  for nights, today in days {
    if today.opening.at >= now { routes.add_door(today.opening, today.openers, others) }
    routes.add_relays(today, nights, rota.trusted)
    routes.add_door(today.closing, today.closers, others)
  }

  routes.add_end(rota)

  var journeys = keys.map(key => Journey { key })
  for index, steps in routes.best_paths(starts, max_work).labels {
    for step in steps {
      if step is :hand_on(relay) { journeys[index].handovers.extend(relay.handovers) }
    }
  }

  journeys
}

fn Routes.node_of(edit self, person: Str) -> Size {
  if @latest.get(person) is some(node) { return node }

  node = @network.add_node([])
  @latest[person] = node
  node
}

fn Routes.add_door(edit self, duty: Duty, able: [Text], others: [Journey]) {
  if able.is_empty() or is_covered_by(others, duty, able) { return }

  door = @doors.size
  @doors.push(Door { kind: duty.kind, people: able.size })
  before = able.map(person => @node_of(person))
  outside = @network.add_node(List.filled_by(able.size, person => {
    Arc { from: before[person], label: Step.enter(Doer { door, person }) }
  }))

  inside = @network.add_node([
    Arc { from: outside, label: :stay, cost: -uncovered_duty, is_for_one: true },
  ])

  for person, name in able {
    @latest[name] = @network.add_node([
      Arc { from: before[person], label: :stay },
      Arc { from: inside, label: :leave(Doer { door, person }) },
    ])
  }
}

// Nobody who isn't trusted is given a key, so one who hands theirs on today has had it for all of
// the `nights` so far.
fn Routes.add_relays(edit self, today: Day, nights: Size, trusted: Set<Text>) {
  var arriving = Map<Text, List<Arc<Step>>>()
  for giver, relays in today.relays {
    from = @node_of(giver)
    delay = if trusted.has(giver) { 0 } else { nights * untrusted_at_closing }
    for relay in relays {
      cost = delay + relay.handovers.size * one_handover
      arriving.get_or_insert(relay.receiver, []).push(Arc { from, label: :hand_on(relay), cost })
    }
  }

  for receiver, arcs in arriving {
    kept = Arc { from: @node_of(receiver), label: Step.stay }
    @latest[receiver] = @network.add_node([kept] + arcs)
  }
}

fn Routes.add_end(edit self, rota: Rota) {
  var arcs = List<Arc<Step>>()
  for person, from in @latest {
    if rota.may_keep_key(person) { arcs.push(Arc { from, label: :stay }) }
  }

  _ = @network.add_node(arcs)
}

// `chosen` says who does each duty, or is none where anyone may.
fn Routes.cheapest(self, starts: [Size], chosen: [Size?]) -> Paths<Step> {
  @network.cheapest_paths(starts, step => match step {
    :enter(doer) | :leave(doer) => chosen[doer.door] is none or chosen[doer.door] == doer.person
    :stay | :hand_on(_) => true
  })
}

// Returns the cheapest paths that have no swaps. The cost with swaps is a lower bound, so a choice
// of who does a duty is followed further only if it might beat the best so far.
fn Routes.best_paths(self, starts: [Size], max_work: Int) -> Paths<Step> {
  anyone = List<Size?>.filled(@doors.size, none)
  var best = @cheapest(starts, @doers_in(@cheapest(starts, anyone)))
  var waiting: List<List<Size?>> = [anyone], work = 0
  while work < max_work and waiting.pop() is some(chosen) {
    found = @cheapest(starts, chosen)
    work += found.work
    if found.cost >= best.cost { continue }

    door = first_swap(found) else {
      best = found
      continue
    }

    for person in 0..@doors[door].people {
      var next = copy chosen
      next[door] = person
      waiting.push(next)
    }
  }

  best
}

// Chooses someone for each duty, so that it can still be covered if these paths cover it. A swap is
// made for real just after an opening or just before a closing, while both people are at work.
fn Routes.doers_in(self, paths: Paths<Step>) -> List<Size?> {
  var chosen = List<Size?>.filled(@doors.size, 0)
  for steps in paths.labels {
    for step in steps {
      match step {
        :enter(doer) if @doors[doer.door].kind is :opening => chosen[doer.door] = doer.person
        :leave(doer) if @doors[doer.door].kind is :closing => chosen[doer.door] = doer.person
        else => {}
      }
    }
  }

  chosen
}

// Returns the earliest door at which a key changes hands.
fn first_swap(paths: Paths<Step>) -> Size? {
  swaps = paths.labels.flat_map(steps => steps.filter_map(step => {
    :enter(doer) = step else return none
    if steps.has(:leave(doer)) { none } else { doer.door }
  }))

  swaps.min()
}
