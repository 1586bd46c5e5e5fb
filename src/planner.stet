// Decides which of a job's pieces to keep, rework or scrap, and how many to make new.
import graph
import ../share/mark { Design, Mark }
import ../share/plan { Batch, Line, Plan }
import ../share/rework

// How many of a mark a list calls for, and how many the shop has.
pub data Tally { design: Design, needed: Size, on_hand: Size }

pub fn Tally.spare(self) -> Size { max(0, @on_hand - @needed) }
fn Tally.missing(self) -> Size { max(0, @needed - @on_hand) }

// Takes one tally for each mark, and gives a line for each in the same order.
pub fn plan(tallies: [Tally]) -> Plan {
  claim every batch in result.batches {
    rework.gives(batch.from.shape, batch.steps, batch.to.shape)
  }

  // A piece that's needed as it is never goes to the saw or the skip.
  claim every line in result.lines { line.keep == min(line.needed, line.on_hand) }

  spares = tallies.filter(tally => tally.spare() > 0)
  gaps = tallies.filter(tally => tally.missing() > 0)
  options = possible_batches(spares, gaps)
  counts = best_counts(spares, gaps, options)
  var batches = List<Batch>()
  for i, option in options {
    if counts[i] > 0 { batches.push(Batch { ..option, count: counts[i] }) }
  }

  Plan { lines: tallies.map(tally => line_for(tally, batches)), batches }
}

fn line_for(tally: Tally, batches: [Batch]) -> Line {
  Tally { design, needed, on_hand } = tally
  rework_out = batches.sum(batch => if batch.from.mark == design.mark { batch.count } else { 0 })
  rework_in = batches.sum(batch => if batch.to.mark == design.mark { batch.count } else { 0 })
  (scrap, make) = (tally.spare() - rework_out, tally.missing() - rework_in)
  Line { design, needed, on_hand, keep: min(needed, on_hand), rework_out, scrap, rework_in, make }
}

// Every way that spare pieces could fill a gap, each with the most pieces that it could take.
fn possible_batches(spares: [Tally], gaps: [Tally]) -> List<Batch> {
  claim every batch in result { rework.gives(batch.from.shape, batch.steps, batch.to.shape) }

  var options = List<Batch>()
  for from in spares {
    for to in gaps {
      steps = rework.find(from.design.shape, to.design.shape) else continue
      options.push(Batch {
        from: from.design,
        to: to.design,
        count: min(from.spare(), to.missing()),
        steps,
      })
    }
  }

  options
}

data Edge { from: Int, to: Int, capacity: Int, cost: Int = 0 }

// Returns how many pieces to give each option. Taking the easiest rework first could use up the
// only piece that fits another gap. So pieces flow from spares to gaps, and the largest flow saves
// the most steel, at the least cost in cuts and holes.
fn best_counts(spares: [Tally], gaps: [Tally], options: [Batch]) -> List<u32> {
  (source, sink) = (0, 1)
  var nodes = Map<Mark, Int>()
  for i, tally in spares + gaps { nodes[tally.design.mark] = i + 2 }

  // The options come first, so that each one's edge has its position.
  edges = options.map(option => Edge {
    from: nodes[option.from.mark],
    to: nodes[option.to.mark],
    capacity: option.count,
    cost: option.steps.operations(),
  })
    + spares.map(tally => Edge {
      from: source,
      to: nodes[tally.design.mark],
      capacity: tally.spare(),
    })
    + gaps.map(tally => Edge {
      from: nodes[tally.design.mark],
      to: sink,
      capacity: tally.missing(),
    })

  network = graph.Network.from_edges(nodes.size + 2, edges.map(edge => (edge.from, edge.to)))
    else panic("every edge joins two of the nodes")
  most = gaps.sum(tally => tally.missing())
  capacities = edges.map(edge => u32(min(edge.capacity, most)))
  network.min_cost_flow(
    source,
    sink,
    capacities,
    edges.map(edge => u32(edge.cost)),
    most,
  ).edge_flows
}
