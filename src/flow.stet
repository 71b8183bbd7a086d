// Finds the cheapest paths for several travelers through a network that has no cycles, where some
// arcs have room for only one of them. This is a minimum-cost flow, by successive shortest paths.

// A cost may be negative.
pub data Arc<T> { from: Size, label: T, cost: Int = 0, is_for_one: Bool = false }

// An arc leads from an earlier node to a later one, and every path ends at the last node.
pub type Network<T> { arcs: List<Arc<T>> = [], ends: List<Size> = [], node_count: Size = 0 }

pub fn Network.new() -> Network<T> { Network {} }

// Adds a node, with all of the arcs that lead to it.
// allow(slow-guard): it goes through the same arcs anyway, to add them
pub fn Network.add_node(edit self, take arcs_in: List<Arc<T>>) -> Size {
  require every arc in arcs_in { arc.from < @node_count }

  node = @node_count
  @node_count += 1
  @ends.grow_by(arcs_in.size, node)
  @arcs.append(arcs_in)
  node
}

// `labels` has those of each path's arcs, in order. `work` is how many times an arc was looked at.
pub data Paths<T> { labels: List<List<T>>, cost: Int, work: Int }

// Returns a path from each of `starts`, along arcs that are open, at the least cost in all. The
// caller makes sure that they can all get through.
pub fn Network.cheapest_paths<T: Copy>(self, starts: [Size], is_open: fn(T) -> Bool) -> Paths<T> {
  room = @arcs.map(arc => {
    if not is_open(arc.label) { 0 } else if arc.is_for_one { 1 } else { starts.size }
  })

  var used = List.filled(@arcs.size, 0), cost = 0, work = 0
  for start in starts { cost += @send_one(start, room, edit used, edit work) }

  var labels = List<List<T>>()
  for start in starts { labels.push(@take_path(start, edit used)) }

  Paths { labels, cost, work }
}

// Adds a traveler, and returns how much that adds to the cost. Going backward along an arc that's
// in use sends an earlier traveler another way, and refunds its cost.
fn Network.send_one(self, start: Size, room: [Int], edit used: [Int], edit work: Int) -> Int {
  var costs = List<Int?>.filled(@node_count, none), came_by = List<Size>.filled(@node_count, 0)
  costs[start] = 0
  var has_improved = true
  while has_improved {
    work += 2 * @arcs.size
    for index, arc in @arcs {
      if used[index] < room[index] and lower(edit costs, arc.from, @ends[index], arc.cost) {
        came_by[@ends[index]] = index
      }
    }

    // One pass in the arcs' order settles every forward step, so only a backward one needs another.
    has_improved = false
    for index, arc in reverse @arcs {
      if used[index] > 0 and lower(edit costs, @ends[index], arc.from, -arc.cost) {
        came_by[arc.from] = index
        has_improved = true
      }
    }
  }

  var node = @node_count - 1
  cost = costs[node] else panic("every traveler can get through")
  while node != start {
    index = came_by[node]
    is_forward = @ends[index] == node
    used[index] += if is_forward { 1 } else { -1 }
    node = if is_forward { @arcs[index].from } else { @ends[index] }
  }

  cost
}

// Returns whether this step is a cheaper way to reach `to`, and if so records its cost.
fn lower(edit costs: [Int?], from: Size, to: Size, step: Int) -> Bool {
  cost = (costs[from] else return false) + step
  if costs[to] is some(known) and known <= cost { return false }

  costs[to] = cost
  true
}

fn Network.take_path<T: Copy>(self, start: Size, edit used: [Int]) -> List<T> {
  var labels = List<T>(), node = start
  for index, arc in @arcs {
    if arc.from == node and used[index] > 0 {
      used[index] -= 1
      labels.push(arc.label)
      node = @ends[index]
    }
  }

  labels
}
