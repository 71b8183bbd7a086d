import random

test "a later traveler can send an earlier one another way" {
  var network = Network<Text> {}
  (near, far) = (network.add_node([]), network.add_node([]))
  bridge = network.add_node([Arc { from: near, label: "walk" }, Arc { from: far, label: "ride" }])
  _ = network.add_node([
    Arc { from: bridge, label: "cross", is_for_one: true },
    Arc { from: near, label: "wade", cost: 1 },
    Arc { from: far, label: "swim", cost: 5 },
  ])

  found = network.cheapest_paths([near, far], _ => true)
  expect found.cost == 1 and found.labels == [["wade"], ["ride", "cross"]]
  expect network.cheapest_paths([near, far], label => label != "cross").cost == 6
}

// Each arc's label is its position, and each node has a roomy arc to the next.
fn random_network(edit rng: random.Rng) -> Network<Int> {
  var network = Network<Int> {}
  _ = network.add_node([])
  for node in 1..6 {
    _ = network.add_node(List.filled_by(3, n => Arc {
      from: if n == 0 { node - 1 } else { rng.below(node) },
      label: 3 * (node - 1) + n,
      cost: rng.below(9) - 4,
      is_for_one: n > 0,
    }))
  }

  network
}

// Tries every path for each traveler in turn. `taken` is the arcs that have no room left.
fn least_cost(network: Network<Int>, places: [Size], taken: [Int]) -> Int? {
  place = places.first() else return 0
  if place == network.node_count - 1 { return least_cost(network, places[1..], taken) }

  onward = network.arcs.filter(arc => arc.from == place and not taken.has(arc.label))
  costs = onward.filter_map(arc => {
    now_taken = if arc.is_for_one { taken + [arc.label] } else { copy taken }
    arc.cost + try least_cost(network, [network.ends[arc.label]] + places[1..], now_taken)
  })

  costs.min()
}

test "the paths are real, and no others cost less" (seed: u64) {
  var rng = random.new(seed)
  network = random_network(edit rng)
  starts = List.filled_by(3, _ => Size(rng.below(4)))
  found = network.cheapest_paths(starts, _ => true)
  expect found.cost == least_cost(network, starts, [])

  all_labels = found.labels.flat_map(labels => labels)
  expect found.cost == all_labels.sum(label => network.arcs[label].cost)
  expect network.arcs.all(arc => not arc.is_for_one or all_labels.count(n => n == arc.label) <= 1)
  for traveler, labels in found.labels {
    expect labels.map(label => network.arcs[label].from) + [network.node_count - 1]
      == [starts[traveler]] + labels.map(label => network.ends[label])
  }
}
