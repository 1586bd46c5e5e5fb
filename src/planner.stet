// Decides which of a job's pieces to keep, rework or scrap, and how many to make new.
import ../share/cutting { max_pieces }
import ../share/mark { Design }
import ../share/plan { Batch, Cutting, Line, Plan }
import ../share/rework
import ./flow { Edge }
import ./nesting { Shortage }

// How many of a mark a list calls for, and how many the shop has.
pub data Tally { design: Design, needed: Size, on_hand: Size }

pub fn Tally.spare(self) -> Size { max(0, @on_hand - @needed) }
fn Tally.missing(self) -> Size { max(0, @needed - @on_hand) }

// Takes one tally for each mark, and gives a line for each in the same order. It finds the best way
// to take one piece from each spare bar, and then cuts what's still missing from the rest of those
// bars.
//
// Doing any of the plan's work leaves the rest of it as it was. Exactly one choice of pairings is
// the best, by measures that go by the shapes and add up bar by bar, so any part of it is still the
// best for the bars and gaps that are left. Then each bar takes what it can in a fixed order, which
// never depends on the pieces that later bars take, or that are made new.
pub fn plan(tallies: [Tally], pieces_per_bar: Int = max_pieces) -> Plan {
  claim has_sound_batches(result) and has_sound_cuttings(result)

  // A piece that's needed as it is never gets reworked or scrapped.
  claim result.lines.size == tallies.size
  claim every i in 0..tallies.size {
    (line, tally) = (result.lines[i], tallies[i])
    line.design == tally.design
      and line.needed == tally.needed
      and line.on_hand == tally.on_hand
      and line.keep == min(tally.needed, tally.on_hand)
  }

  spares = longest_first(tallies.filter(tally => tally.spare() > 0)).reversed()
  gaps = longest_first(tallies.filter(tally => tally.missing() > 0))
  pairings = possible_pairings(spares, gaps)
  chosen = best_pairings(spares, gaps, pairings)
  var shortages = gaps.map(it => Shortage { design: it.design, count: it.missing() })
  for (pairing, count) in chosen { shortages[pairing.gap].count -= count }

  var batches = List<Batch>(), nested = List<Cutting>()
  for (pairing, count) in chosen {
    invariant every batch in batches {
      (any tally in tallies { tally.design == batch.from })
        and (any tally in tallies { tally.design == batch.to })
    }

    invariant every batch in batches {
      rework.gives(batch.from.shape, batch.steps, batch.to.shape)
        and rework.no_way_takes_less(batch.from.shape, batch.steps, batch.to.shape)
    }

    (from, to) = (spares[pairing.spare].design, gaps[pairing.gap].design)
    steps = rework.find(from.shape, to.shape) else panic("a pairing is made only if there's a way")
    batch = Batch { from, to, count, steps }
    filled = nesting.fill(batch, gaps_for(pairing.spare, pairings), edit shortages, pieces_per_bar)
    single = count - filled.sum(it => it.count)
    if single > 0 { batches.push(Batch { ..batch, count: single }) }
    nested.append(filled)
  }

  batches.sort_by(batch => (batch.from.mark.order(), batch.to.mark.order()))
  cuttings = nested.sorted_by(it => it.from.mark.order())
  lines = tallies.map(tally => line_for(tally, batches, cuttings))
  prove every tally in tallies {
    any line in lines { line.design == tally.design }
  }

  planned = Plan { lines, batches, cuttings }
  check_cuttings(planned)
  planned
}

// The nesting isn't proved, so nothing that it proposes reaches the shop unchecked.
fn check_cuttings(planned: Plan) {
  claim has_sound_cuttings(planned)

  shapes = planned.shapes()
  for it in planned.cuttings {
    if shapes.get(it.from.mark) != it.from.shape
        or not cutting.can_cut(it.from.shape, it.placed(shapes)) {
      panic("the nesting proposed pieces that can't be cut")
    }
  }
}

// The nesting takes gaps in this order, and it settles the plan's ties. It goes by shapes alone,
// since issuing a list gives it marks and reorders its tallies, and the shop has to get the plan
// that the checker saw.
fn longest_first(tallies: [Tally]) -> List<Tally> {
  tallies.sorted_by(
    it => (-it.design.shape.length, it.design.shape.profile[..], it.design.shape.holes[..])
  )
}

// Whether each batch turns one line's shape into another's, with the least work, and the lines
// count just the batches and the cuttings.
pub spec fn has_sound_batches(planned: Plan) -> Bool {
  Plan { lines, batches, cuttings } = planned
  (every batch in batches {
    rework.gives(batch.from.shape, batch.steps, batch.to.shape)
      and rework.no_way_takes_less(batch.from.shape, batch.steps, batch.to.shape)
      and (any line in lines { line.design == batch.from })
      and (any line in lines { line.design == batch.to })
  })
    and (every line in lines {
      mark = line.design.mark
      line.rework_out
          == batches.sum(it => if it.from.mark == mark { it.count } else { 0 })
            + cuttings.sum(it => if it.from.mark == mark { it.count } else { 0 })
        and line.rework_in
          == batches.sum(it => if it.to.mark == mark { it.count } else { 0 })
            + cuttings.sum(it => it.count * it.pieces.count(piece => piece.mark == mark))
    })
}

// Whether each cutting takes one line's shape, and can give each of its pieces its own line's
// shape.
pub spec fn has_sound_cuttings(planned: Plan) -> Bool {
  every it in planned.cuttings {
    (any line in planned.lines { line.design == it.from })
      and cutting.is_sound(it.from.shape, it.placed(planned.shapes()))
  }
}

fn line_for(tally: Tally, batches: [Batch], cuttings: [Cutting]) -> Line {
  Tally { design, needed, on_hand } = tally
  rework_out = batches.sum(batch => if batch.from.mark == design.mark { batch.count } else { 0 })
    + cuttings.sum(it => if it.from.mark == design.mark { it.count } else { 0 })
  rework_in = batches.sum(batch => if batch.to.mark == design.mark { batch.count } else { 0 })
    + cuttings.sum(it => it.count * it.pieces.count(piece => piece.mark == design.mark))
  (scrap, make) = (tally.spare() - rework_out, tally.missing() - rework_in)
  Line { design, needed, on_hand, keep: min(needed, on_hand), rework_out, scrap, rework_in, make }
}

// A spare mark that could be reworked to fill a gap. Each is given by its position.
data Pairing { spare: Size, gap: Size, operations: Int }

fn possible_pairings(spares: [Tally], gaps: [Tally]) -> List<Pairing> {
  var pairings = List<Pairing>()
  for spare, from in spares {
    for gap, to in gaps {
      steps = rework.find(from.design.shape, to.design.shape) else continue
      pairings.push(Pairing { spare, gap, operations: steps.operations() })
    }
  }

  pairings
}

// The gaps that one spare could fill. The pairings are in order of their spares, and then their
// gaps.
fn gaps_for(spare: Size, pairings: [Pairing]) -> List<Size> {
  first = pairings.partition_point(it => it.spare < spare)
  end = pairings.partition_point(it => it.spare <= spare)
  pairings[first..end].map(it => it.gap)
}

// Returns the pairings to use, each with its number of pieces. Taking the easiest rework first
// could use up the only piece that fits another gap. So each gap's need flows to the spares that
// could meet it. The largest flow saves the most pieces, and the cheapest of those calls for the
// least new steel, and then the fewest cuts and holes.
//
// The spares are shortest first, and the gaps longest first. A tie goes to the earlier pairing, so
// the shortest bar takes the longest piece that it can. That leaves the most room in the long bars,
// whose pairings are returned first.
fn best_pairings(spares: [Tally], gaps: [Tally], pairings: [Pairing]) -> List<(Pairing, Int)> {
  most = gaps.sum(tally => tally.missing())

  // The nodes are the spares, the gaps, and then these two. The flow starts at the gaps, since it's
  // found sooner when the largest costs come first.
  source = spares.size + gaps.size
  sink = source + 1
  var edges = List<Edge>()
  edges.reserve_exact(pairings.size + gaps.size + spares.size)  // Doubling could run out of memory.
  for it in pairings {
    edges.push(Edge {
      from: u32(spares.size + it.gap),
      to: u32(it.spare),
      cost: u32(it.operations),
    })
  }

  for i, cost in filling_costs(gaps, pairings) {
    capacity = u32(gaps[i].missing())
    edges.push(Edge { from: u32(source), to: u32(spares.size + i), capacity, cost: u32(cost) })
  }

  for i, tally in spares {
    edges.push(Edge { from: u32(i), to: u32(sink), capacity: u32(min(tally.spare(), most)) })
  }

  flows = flow.best(sink + 1, edges, source, sink)
  List
    .filled_by(pairings.size, i => (pairings[i], Int(flows[i])))
    .filter(((_, count)) => count > 0)
    .sorted_by(((pairing, _)) => -pairing.spare)
}

// Gives each gap a cost, so that filling a longer one is cheaper, whatever work that takes.
//
// A plan that wastes steel can always be improved by filling a longer gap in place of one shorter
// one. So only the order of the lengths matters, and costs go by rank, since in millimeters they
// could overflow the flow's u32. Such a swap may pass pieces along a chain of other gaps, but it
// gives each gap one different piece at most, so it adds less work than a rank costs.
fn filling_costs(gaps: [Tally], pairings: [Pairing]) -> List<Int> {
  most_operations = pairings.max_by(it => it.operations)?.operations else 0
  rank_cost = gaps.size * most_operations + 1
  lengths = gaps.map(it => it.design.shape.length)
  lengths.map(length => lengths.count(other => other > length) * rank_cost)
}
