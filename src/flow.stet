// The cheapest flow through a network, with its ties settled by a fixed rule.
import bitset { BitSet }
import graph

// A capacity that no flow fills.
const unlimited: u32 = 1 << 30

// No two edges join the same nodes, in either direction. There can be millions, so they're small.
pub data Edge { from: u32, to: u32, capacity: u32 = unlimited, cost: u32 = 0 }

// Gives each edge's share of the largest flow, at the least cost. Where several flows are as good,
// it's the one that has the most on the first edge, then on the second, and so on.
pub fn best(node_count: Size, edges: [Edge], source: Size, sink: Size) -> List<u32> {
  var flows = any_cheapest(node_count, edges, source, sink)
  prices = prices_for(node_count, edges, flows)

  var slack = Slack { ways_on: List.filled(node_count, BitSet()) }
  for i, edge in edges {
    if not edge.breaks_even(prices) { continue }
    slack.add_room(edge.from, edge.to, edge.capacity - flows[i])
    slack.add_room(edge.to, edge.from, flows[i])
  }

  for i, edge in edges {
    if edge.breaks_even(prices) { flows[i] = u32(slack.fill_and_close(edge.from, edge.to)) }
  }

  flows
}

fn any_cheapest(node_count: Size, edges: [Edge], source: Size, sink: Size) -> List<u32> {
  network = graph.Network.from_edges(node_count, edges.map(it => (Int(it.from), Int(it.to))))
    else panic("every edge joins two of the nodes")
  (capacities, costs) = (edges.map(it => it.capacity), edges.map(it => it.cost))
  network.min_cost_flow(source, sink, capacities, costs, unlimited).edge_flows
}

// Prices the nodes, by Bellman and Ford's method, so that no move of flow costs less than the rise
// in price along it. The rises round a circle add up to nothing. So the flows that are as cheap as
// this one are just those that differ from it only on edges that break even.
fn prices_for(node_count: Size, edges: [Edge], flows: [u32]) -> List<Int> {
  var prices = List.filled(node_count, 0)
  for _ in 0..=node_count {
    before = copy prices
    for i, Edge { from, to, capacity, cost } in edges {
      if flows[i] < capacity { prices[to] = min(prices[to], prices[from] + cost) }
      if flows[i] > 0 { prices[from] = min(prices[from], prices[to] - cost) }
    }

    if prices == before { return prices }
  }

  panic("no circle makes a cheapest flow cheaper")
}

fn Edge.breaks_even(self, prices: [Int]) -> Bool { @cost == prices[@to] - prices[@from] }

// How flow can be moved for free. Taking some off an edge counts as sending it back.
type Slack {
  // The nodes that each node can send more to. There can be millions of such pairs.
  ways_on: List<BitSet>,

  // How much more, for the few pairs where that isn't unlimited.
  limits: Map<(Int, Int), Int> = Map(),

  // The last search that failed. Closing edges and sending flow round circles never lets its start
  // reach any more nodes than it did.
  dead_end: Search? = none,
}

data Search { start: Int, reached: BitSet }

fn Slack.room(self, from: Int, to: Int) -> Int {
  if @ways_on[from].has(to) { @limits.get((from, to)) else unlimited } else { 0 }
}

fn Slack.add_room(edit self, from: Int, to: Int, amount: Int) {
  room = @close(from, to) + amount
  if room > 0 { @ways_on[from].add(to) }
  if 0 < room < unlimited { @limits[(from, to)] = room }
}

// Returns the room that there was.
fn Slack.close(edit self, from: Int, to: Int) -> Int {
  if @ways_on[from].remove(to) { @limits.swap_remove((from, to)) else unlimited } else { 0 }
}

// Puts all that it can on an edge, and returns the edge's flow, which nothing can then change.
fn Slack.fill_and_close(edit self, from: Int, to: Int) -> Int {
  var room = @close(from, to), flow = @close(to, from)

  // More can go along the edge if as much can come back another way.
  while room > 0 and @find_way(to, from) is some(way) {
    var amount = room
    for (a, b) in way { amount = min(amount, @room(a, b)) }
    for (a, b) in way {
      @add_room(a, b, -amount)
      @add_room(b, a, amount)
    }

    room -= amount
    flow += amount
  }

  flow
}

// Gives the steps of a shortest way that has room, from the last to the first.
fn Slack.find_way(edit self, start: Int, goal: Int) -> List<(Int, Int)>? {
  if @dead_end is some(failed) and failed.start == start and not failed.reached.has(goal) {
    return none
  }

  // Each layer has the nodes that are one step further from the start.
  var layers = List<List<Size>>(), next = BitSet.of([start]), reached = BitSet()
  while not next.has(goal) {
    if next.is_empty() {
      @dead_end = Search { start, reached }
      return none
    }

    reached.add_all(next)
    layer = next.list()
    for node in layer { next.add_all(@ways_on[node]) }
    next.remove_all(reached)
    layers.push(layer)
  }

  var way = List<(Int, Int)>(), at = goal
  for layer in reverse layers {
    node = layer.first_where(it => @ways_on[it].has(at)) else panic("it was reached from there")
    way.push((node, at))
    at = node
  }

  way
}
