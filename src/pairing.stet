// Finds the best way to take one piece from each spare bar, as a flow through a network.
import ../share/rework
import ../share/shape { Shape }
import ./flow { Edge }

// So many bars of one shape, which are either spare or missing. Those that are missing are a gap.
pub data Bars { shape: Shape, count: Size }

// `count` of a spare's bars each give a piece for a gap. Those two are given by their positions.
pub data Pairing { spare: Size, gap: Size, count: Size }

// A gap that a spare could fill, by this many cuts and holes.
data Fit { gap: Size, operations: Int }

// `fits` has a list for each spare, in the order of the gaps.
pub type Candidates { spares: List<Bars>, gaps: List<Bars>, fits: List<List<Fit>> }

pub fn Candidates.of(take spares: List<Bars>, take gaps: List<Bars>) -> Candidates {
  fits = spares.map(spare => fits_for(spare.shape, gaps))
  Candidates { spares, gaps, fits }
}

fn fits_for(spare: Shape, gaps: [Bars]) -> List<Fit> {
  var fits = List<Fit>()
  for gap, missing in gaps {
    steps = rework.find(spare, missing.shape) else continue
    fits.push(Fit { gap, operations: steps.operations() })
  }

  fits
}

// The positions of the gaps that one spare could fill, from first to last.
pub fn Candidates.gaps_for(self, spare: Size) -> List<Size> { @fits[spare].map(it => it.gap) }

// Gives the pairings that save the most bars, then call for the least new steel, and then take the
// fewest cuts and holes. In a tie, the first spare takes the earliest gaps that it can, then the
// second does, and so on.
//
// Taking the easiest rework first could use up the only bar that fits another gap. So each gap's
// need flows to the spares that could meet it, and the best choice is the cheapest largest flow.
pub fn Candidates.best(self) -> List<Pairing> {
  flows = flow.best(@sink() + 1, @edges(), @source(), @sink())
  var chosen = List<Pairing>(), edge = 0
  for spare, fits in @fits {
    for fit in fits {
      if flows[edge] > 0 {
        chosen.push(Pairing { spare, gap: fit.gap, count: flows[edge] })
      }

      edge += 1
    }
  }

  chosen
}

// ## The network
//
// Its nodes are the spares, the gaps, the source and the sink. The flow starts at the gaps, since
// it's found sooner when the largest costs come first.

fn Candidates.gap_node(self, gap: Size) -> Size { @spares.size + gap }
fn Candidates.source(self) -> Size { @spares.size + @gaps.size }
fn Candidates.sink(self) -> Size { @source() + 1 }

fn Candidates.edges(self) -> List<Edge> {
  var edges = List<Edge>()

  // Doubling could run out of memory.
  edges.reserve_exact(@fits.sum(it => it.size) + @gaps.size + @spares.size)

  // The flow gives a tie to the earlier edge, so these have to come first, and in this order.
  for spare, fits in @fits {
    for Fit { gap, operations } in fits {
      edges.push(Edge { from: u32(@gap_node(gap)), to: u32(spare), cost: u32(operations) })
    }
  }

  for gap, cost in @filling_costs() {
    capacity = u32(@gaps[gap].count)
    edges.push(Edge { from: u32(@source()), to: u32(@gap_node(gap)), capacity, cost: u32(cost) })
  }

  most = @gaps.sum(it => it.count)
  for spare, bars in @spares {
    edges.push(Edge { from: u32(spare), to: u32(@sink()), capacity: u32(min(bars.count, most)) })
  }

  edges
}

// Gives each gap a cost, so that filling a longer one is cheaper, whatever work that takes.
//
// A plan that wastes steel can always be improved by filling a longer gap in place of one shorter
// one. So only the order of the lengths matters, and costs go by rank, since in millimeters they
// could overflow the flow's u32. Such a swap may pass pieces along a chain of other gaps, but it
// gives each gap one different piece at most, so it adds less work than a rank costs.
fn Candidates.filling_costs(self) -> List<Int> {
  most_operations =
    @fits.filter_map(fits => fits.max_by(it => it.operations)?.operations).max() else 0
  rank_cost = @gaps.size * most_operations + 1
  lengths = @gaps.map(it => it.shape.length)
  lengths.map(length => lengths.count(other => other > length) * rank_cost)
}
