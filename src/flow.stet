// Finds the narrowest set of volumes that gives each issue the copies that it needs, however many
// choices there are, as long as no volume has a gap.
//
// If each issue needs n copies, such a set is n paths from before the first issue to after the
// last. A volume leads from its start to its end, for one path only. Going back is free, since
// volumes may overlap. That's a flow of least cost, so we add the cheapest path n times, and let
// each one undo a choice of the others.
//
// A volume with gaps is offered as each of its spans, at its whole width for each. So there's
// always an answer, and it's no wider than any that has no such volume.
//
// The library graph can find such a flow too, but it takes several times as long on one like this.
import ./cost { Cost }
import ./numbering { Span }
import ./volume { Volume }

// A node lies between two issues. Once a path has taken an edge, the edge leads backward and
// refunds its cost.
type Edge { from: Size, to: Size, cost: Int, volume: Size, next: Size? = none }

// The cheapest way to a node that's known. It goes along `edge` and then back, or if that's none,
// comes from the node before.
type Way { cost: Int = Int.max_value(), edge: Size? = none }

type Network {
  edges: List<Edge> = [],
  passes: List<Int> = [],         // How many more paths may go from each node to the next for free.
  first_edges: List<Size?> = [],  // Each node's edges are linked by `next`.
  ways: List<Way> = [],
}

// Returns the candidates to keep, and may name one twice. `needs` has the number of copies that
// each issue needs, which they must be able to supply.
pub fn narrowest_cover(volumes: [Volume], candidates: [Size], needs: [u32]) -> List<Size> {
  paths = Int(needs.max() else 0)

  // An issue that needs nothing has the same node on both sides, so it's no gap to lack it.
  var network = Network {}, nodes: List<Size> = [0]
  for need in needs {
    if need > 0 { network.passes.push(paths - need) }
    nodes.push(network.passes.size)
  }

  // Widths are scaled up as far as any sum of them allows, so that wear only settles ties.
  total = candidates.sum(at => volumes[at].width.units * volumes[at].issues.size)
  scale = (1 << 61) / (total + 1) + 1
  for at in candidates {
    network.offer(at, volumes[at].issues, Cost.of(volumes[at]).scaled(scale), nodes)
  }

  for _ in 0..paths {
    network.find_ways()
    network.take_path()
  }

  network.edges.filter(edge => edge.to < edge.from).map(edge => edge.volume)
}

// Adds an edge for each of a volume's spans. Those that meet at a node are joined.
inline fn Network.offer(edit self, volume: Size, issues: [Span], cost: Int, nodes: [Size]) {
  var from = nodes[issues[0].start]
  for at, span in issues {
    to = nodes[span.end]
    next_from = if at + 1 < issues.size { nodes[issues[at + 1].start] } else { nodes.size }
    if next_from == to { continue }
    if from < to { @edges.push(Edge { from, to, cost, volume }) }
    from = next_from
  }
}

// This is the Bellman-Ford method, with the nodes added one at a time. Few edges lead backward, and
// not far, so it's mostly just the last few nodes that have to be gone over again.
fn Network.find_ways(edit self) {
  count = @passes.size + 1
  @first_edges = List.filled(count, none)
  for at, edit edge in @edges { edge.next = replace(edit @first_edges[edge.from], at) }

  @ways = List.filled(count, Way {})
  @ways[0].cost = 0
  for newest in 0..count {
    var again = newest
    while again <= newest {
      for node in replace(edit again, count)..=newest { again = min(again, @leave(node)) }
    }
  }
}

// Tries each way on from a node. Returns the first node before it that got a cheaper way, or else
// the number of nodes.
inline fn Network.leave(edit self, node: Size) -> Size {
  cost = @ways[node].cost
  if node < @passes.size and @passes[node] > 0 and cost < @ways[node + 1].cost {
    @ways[node + 1] = Way { cost }
  }

  var again = @ways.size, next = @first_edges[node]
  while next is some(at) {
    edge = @edges[at]
    var reached = edge.to + 1
    while cost + edge.cost < @ways[reached - 1].cost {
      reached -= 1
      @ways[reached] = Way { cost: cost + edge.cost, edge: at }
    }

    if reached <= edge.to and reached < node { again = min(again, reached) }
    next = edge.next
  }

  again
}

// Follows the cheapest way to the last node, from its end.
fn Network.take_path(edit self) {
  var node = @passes.size
  while node > 0 {
    at = @ways[node].edge else {
      node -= 1
      @passes[node] -= 1
      continue
    }

    edge = @edges[at]
    for edit count in @passes[node..edge.to] { count += 1 }
    @edges[at] = Edge { ..edge, from: edge.to, to: edge.from, cost: -edge.cost }
    node = edge.from
  }
}
