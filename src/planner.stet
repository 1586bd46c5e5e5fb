// Decides which of a job's pieces to keep, rework or scrap, and how many to make new.
import graph
import ../share/cutting { max_pieces }
import ../share/mark { Design, Mark }
import ../share/plan { Batch, Cutting, Line, Plan }
import ../share/rework
import ./nesting { Shortage }

// How many of a mark a list calls for, and how many the shop has.
pub data Tally { design: Design, needed: Size, on_hand: Size }

pub fn Tally.spare(self) -> Size { max(0, @on_hand - @needed) }
fn Tally.missing(self) -> Size { max(0, @needed - @on_hand) }

// Takes one tally for each mark, and gives a line for each in the same order. It finds the best way
// to take one piece from each spare bar, and then cuts what's still missing from the rest of those
// bars.
pub fn plan(tallies: [Tally], pieces_per_bar: Int = max_pieces) -> Plan {
  claim has_sound_batches(result) and has_sound_cuttings(result)

  // A piece that's needed as it is never gets reworked or scrapped.
  claim result.lines.size == tallies.size
  claim every i in 0..tallies.size {
    (line, tally) = (result.lines[i], tallies[i])
    line.design == tally.design
      and line.needed == tally.needed
      and line.on_hand == tally.on_hand
      and line.keep == min(tally.needed, tally.on_hand)
  }

  spares = longest_first(tallies.filter(tally => tally.spare() > 0))
  gaps = longest_first(tallies.filter(tally => tally.missing() > 0))
  pairings = possible_pairings(spares, gaps)
  chosen = best_pairings(spares, gaps, pairings)
  var shortages = gaps.map(it => Shortage { design: it.design, count: it.missing() })
  for (pairing, count) in chosen { shortages[pairing.gap].count -= count }

  var batches = List<Batch>(), nested = List<Cutting>()
  for (pairing, count) in chosen {
    invariant every batch in batches {
      (any tally in tallies { tally.design == batch.from })
        and (any tally in tallies { tally.design == batch.to })
    }

    invariant every batch in batches {
      rework.gives(batch.from.shape, batch.steps, batch.to.shape)
        and rework.no_way_takes_less(batch.from.shape, batch.steps, batch.to.shape)
    }

    (from, to) = (spares[pairing.spare].design, gaps[pairing.gap].design)
    steps = rework.find(from.shape, to.shape) else panic("a pairing is made only if there's a way")
    batch = Batch { from, to, count, steps }
    filled = nesting.fill(batch, gaps_for(pairing.spare, pairings), edit shortages, pieces_per_bar)
    single = count - filled.sum(it => it.count)
    if single > 0 { batches.push(Batch { ..batch, count: single }) }
    nested.append(filled)
  }

  batches.sort_by(batch => (batch.from.mark.order(), batch.to.mark.order()))
  cuttings = merged(nested).sorted_by(it => it.from.mark.order())
  lines = tallies.map(tally => line_for(tally, batches, cuttings))
  prove every tally in tallies {
    any line in lines { line.design == tally.design }
  }

  planned = Plan { lines, batches, cuttings }
  check_cuttings(planned)
  planned
}

// Bars of one mark that give the same pieces may as well all be cut in the same way.
fn merged(cuttings: [Cutting]) -> List<Cutting> {
  var alike = Map<(Mark, List<Mark>), Cutting>()
  for it in cuttings {
    key = (it.from.mark, it.pieces.map(piece => piece.mark).sorted())
    alike.get_or_insert(key, Cutting { ..it, count: 0 }).count += it.count
  }

  alike.values()
}

// The nesting isn't proved, so nothing that it proposes reaches the shop unchecked.
fn check_cuttings(planned: Plan) {
  claim has_sound_cuttings(planned)

  shapes = planned.shapes()
  for it in planned.cuttings {
    if shapes.get(it.from.mark) != it.from.shape
        or not cutting.can_cut(it.from.shape, it.placed(shapes)) {
      panic("the nesting proposed pieces that can't be cut")
    }
  }
}

// The nesting takes gaps in this order, and it settles the plan's ties. It goes by shapes alone,
// since issuing a list gives it marks and reorders its tallies, and the shop has to get the plan
// that the checker saw.
fn longest_first(tallies: [Tally]) -> List<Tally> {
  tallies.sorted_by(
    it => (-it.design.shape.length, it.design.shape.profile[..], it.design.shape.holes[..])
  )
}

// Whether each batch turns one line's shape into another's, with the least work, and the lines
// count just the batches and the cuttings.
pub spec fn has_sound_batches(planned: Plan) -> Bool {
  Plan { lines, batches, cuttings } = planned
  (every batch in batches {
    rework.gives(batch.from.shape, batch.steps, batch.to.shape)
      and rework.no_way_takes_less(batch.from.shape, batch.steps, batch.to.shape)
      and (any line in lines { line.design == batch.from })
      and (any line in lines { line.design == batch.to })
  })
    and (every line in lines {
      mark = line.design.mark
      line.rework_out
          == batches.sum(it => if it.from.mark == mark { it.count } else { 0 })
            + cuttings.sum(it => if it.from.mark == mark { it.count } else { 0 })
        and line.rework_in
          == batches.sum(it => if it.to.mark == mark { it.count } else { 0 })
            + cuttings.sum(it => it.count * it.pieces.count(piece => piece.mark == mark))
    })
}

// Whether each cutting takes one line's shape, and can give each of its pieces its own line's
// shape.
pub spec fn has_sound_cuttings(planned: Plan) -> Bool {
  every it in planned.cuttings {
    (any line in planned.lines { line.design == it.from })
      and cutting.is_sound(it.from.shape, it.placed(planned.shapes()))
  }
}

fn line_for(tally: Tally, batches: [Batch], cuttings: [Cutting]) -> Line {
  Tally { design, needed, on_hand } = tally
  rework_out = batches.sum(batch => if batch.from.mark == design.mark { batch.count } else { 0 })
    + cuttings.sum(it => if it.from.mark == design.mark { it.count } else { 0 })
  rework_in = batches.sum(batch => if batch.to.mark == design.mark { batch.count } else { 0 })
    + cuttings.sum(it => it.count * it.pieces.count(piece => piece.mark == design.mark))
  (scrap, make) = (tally.spare() - rework_out, tally.missing() - rework_in)
  Line { design, needed, on_hand, keep: min(needed, on_hand), rework_out, scrap, rework_in, make }
}

// A spare mark that could be reworked to fill a gap. Each is given by its position.
data Pairing { spare: Size, gap: Size, operations: Int }

fn possible_pairings(spares: [Tally], gaps: [Tally]) -> List<Pairing> {
  var pairings = List<Pairing>()
  for spare, from in spares {
    for gap, to in gaps {
      steps = rework.find(from.design.shape, to.design.shape) else continue
      pairings.push(Pairing { spare, gap, operations: steps.operations() })
    }
  }

  pairings
}

// The gaps that one spare could fill. The pairings are in order of their spares, and then their
// gaps.
fn gaps_for(spare: Size, pairings: [Pairing]) -> List<Size> {
  first = pairings.partition_point(it => it.spare < spare)
  end = pairings.partition_point(it => it.spare <= spare)
  pairings[first..end].map(it => it.gap)
}

data Edge { ends: (Int, Int), capacity: Int, cost: Int = 0 }

// Returns the pairings to use, each with its number of pieces. Taking the easiest rework first
// could use up the only piece that fits another gap. So each gap's need flows to the spares that
// could meet it. The largest flow saves the most pieces, and the cheapest of those calls for the
// least new steel, and then the fewest cuts and holes.
fn best_pairings(spares: [Tally], gaps: [Tally], pairings: [Pairing]) -> List<(Pairing, Int)> {
  most = gaps.sum(tally => tally.missing())

  // The nodes are the spares, the gaps, and then these two. The flow starts at the gaps, since it's
  // found sooner when the largest costs come first.
  source = spares.size + gaps.size
  sink = source + 1
  var edges = pairings.map(it => Edge {
    ends: (spares.size + it.gap, it.spare),
    capacity: most,
    cost: it.operations,
  })

  for i, cost in filling_costs(gaps, pairings) {
    edges.push(Edge { ends: (source, spares.size + i), capacity: gaps[i].missing(), cost })
  }

  for i, tally in spares {
    edges.push(Edge { ends: (i, sink), capacity: min(tally.spare(), most) })
  }

  network = graph.Network.from_edges(sink + 1, edges.map(edge => edge.ends))
    else panic("every edge joins two of the nodes")
  (capacities, costs) = (edges.map(it => u32(it.capacity)), edges.map(it => u32(it.cost)))
  flows = network.min_cost_flow(source, sink, capacities, costs, most).edge_flows
  List.filled_by(pairings.size, i => (pairings[i], Int(flows[i]))).filter(((_, count)) => count > 0)
}

// Gives each gap a cost, so that filling a longer one is cheaper, whatever work that takes.
//
// A plan that wastes steel can always be improved by filling a longer gap in place of one shorter
// one. So only the order of the lengths matters, and costs go by rank, since in millimeters they
// could overflow the flow's u32. Such a swap may pass pieces along a chain of other gaps, but it
// gives each gap one different piece at most, so it adds less work than a rank costs.
fn filling_costs(gaps: [Tally], pairings: [Pairing]) -> List<Int> {
  most_operations = pairings.max_by(it => it.operations)?.operations else 0
  rank_cost = gaps.size * most_operations + 1
  lengths = gaps.map(it => it.design.shape.length)
  lengths.map(length => lengths.count(other => other > length) * rank_cost)
}
