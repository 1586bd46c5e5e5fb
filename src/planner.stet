// Decides which of a job's pieces to keep, rework or scrap, and how many to make new.
import ../share/cutting { max_pieces }
import ../share/mark { Design }
import ../share/plan { Batch, Cutting, Line, Plan }
import ../share/rework
import ./nesting { Shortage }
import ./pairing { Bars, Candidates, Pairing }

// How many of a mark a list calls for, and how many the shop has.
pub data Tally { design: Design, needed: Size, on_hand: Size }

pub fn Tally.spare(self) -> Size { max(0, @on_hand - @needed) }
fn Tally.missing(self) -> Size { max(0, @needed - @on_hand) }

// Takes one tally for each mark, and gives a line for each in the same order. It finds the best way
// to take one piece from each spare bar, and then cuts what's still missing from the rest of those
// bars.
//
// Only tests set `pieces_per_bar`, to see the plan before any nesting, or to reach the limit with
// small bars.
pub fn plan(tallies: [Tally], pieces_per_bar: Int = max_pieces) -> Plan {
  claim has_sound_batches(result) and has_sound_cuttings(result) and lines_add_up_rework(result)

  // A piece that's needed as it is never gets reworked or scrapped.
  claim result.lines.size == tallies.size
  claim every i in 0..tallies.size {
    (line, tally) = (result.lines[i], tallies[i])
    line.design == tally.design
      and line.needed == tally.needed
      and line.on_hand == tally.on_hand
      and line.keep == min(tally.needed, tally.on_hand)
  }

  (spares, gaps) = (spares_in_order(tallies), gaps_in_order(tallies))
  candidates = Candidates.of(
    spares.map(it => Bars { shape: it.design.shape, count: it.spare() }),
    gaps.map(it => Bars { shape: it.design.shape, count: it.missing() }),
  )
  chosen = candidates.best()
  var shortages = gaps.map(it => Shortage { design: it.design, count: it.missing() })
  for it in chosen { shortages[it.gap].count -= it.count }

  var batches = List<Batch>(), nested = List<Cutting>()
  for Pairing { spare, gap, count } in in_nesting_order(chosen) {
    invariant every batch in batches {
      (any tally in tallies { tally.design == batch.from })
        and (any tally in tallies { tally.design == batch.to })
    }

    invariant every batch in batches {
      rework.gives(batch.from.shape, batch.steps, batch.to.shape)
        and rework.no_way_takes_less(batch.from.shape, batch.steps, batch.to.shape)
    }

    (from, to) = (spares[spare].design, gaps[gap].design)
    steps = rework.find(from.shape, to.shape) else panic("a pairing is made only if there's a way")
    batch = Batch { from, to, count, steps }
    filled = nesting.fill(batch, candidates.gaps_for(spare), edit shortages, pieces_per_bar)
    single = count - filled.sum(it => it.count)
    if single > 0 { batches.push(Batch { ..batch, count: single }) }
    nested.append(filled)
  }

  // This order is only for showing the plan, and has no say in what's done.
  batches.sort_by(batch => (batch.from.mark.order(), batch.to.mark.order()))
  cuttings = nested.sorted_by(it => it.from.mark.order())
  lines = tallies.map(tally => line_for(tally, batches, cuttings))
  prove every tally in tallies {
    any line in lines { line.design == tally.design }
  }

  planned = Plan { lines, batches, cuttings }
  check_cuttings(planned)
  planned
}

// The nesting isn't proved, so nothing that it proposes reaches the shop unchecked.
fn check_cuttings(planned: Plan) {
  claim has_sound_cuttings(planned)

  shapes = planned.shapes()
  for it in planned.cuttings {
    if shapes.get(it.from.mark) != it.from.shape
        or not cutting.can_cut(it.from.shape, it.placed(shapes)) {
      panic("the nesting proposed pieces that can't be cut")
    }
  }
}

fn line_for(tally: Tally, batches: [Batch], cuttings: [Cutting]) -> Line {
  Tally { design, needed, on_hand } = tally
  rework_out = batches.sum(batch => if batch.from.mark == design.mark { batch.count } else { 0 })
    + cuttings.sum(it => if it.from.mark == design.mark { it.count } else { 0 })
  rework_in = batches.sum(batch => if batch.to.mark == design.mark { batch.count } else { 0 })
    + cuttings.sum(it => it.count * it.pieces.count(piece => piece.mark == design.mark))
  (scrap, make) = (tally.spare() - rework_out, tally.missing() - rework_in)
  Line { design, needed, on_hand, keep: min(needed, on_hand), rework_out, scrap, rework_in, make }
}

// ## The rule for ties
//
// These orders settle all of a plan's ties. Changing any of them changes plans that the shop may be
// halfway through. They go by shapes alone, since issuing a list gives it marks and reorders its
// tallies, and the shop has to get the plan that the checker saw.
//
// They're also why doing any of a plan's work leaves the rest of it as it was. Exactly one choice
// of pairings is the best, by measures that go by the shapes and add up bar by bar, so any part of
// it is still the best for the bars and gaps that are left. Then each bar takes what it can in a
// fixed order, which never depends on the pieces that later bars take, or that are made new.

// In a tie the earlier spare chooses first. That's the shortest, which leaves the most room in the
// long bars. Bars of one length are in the opposite order to gaps too.
fn spares_in_order(tallies: [Tally]) -> List<Tally> {
  longest_first(tallies.filter(tally => tally.spare() > 0)).reversed()
}

// In a tie a spare takes the earliest gap that it can, and so does the nesting, which needs that to
// be the longest.
fn gaps_in_order(tallies: [Tally]) -> List<Tally> {
  longest_first(tallies.filter(tally => tally.missing() > 0))
}

// The longest bars are given further pieces first, beginning with those whose own piece is longest.
fn in_nesting_order(pairings: [Pairing]) -> List<Pairing> {
  pairings.sorted_by(it => (-it.spare, it.gap))
}

fn longest_first(tallies: [Tally]) -> List<Tally> {
  tallies.sorted_by(
    it => (-it.design.shape.length, it.design.shape.profile[..], it.design.shape.holes[..])
  )
}

// ## What the claims mean

// Whether each batch turns one line's shape into another's, with the least work.
pub spec fn has_sound_batches(planned: Plan) -> Bool {
  every batch in planned.batches {
    rework.gives(batch.from.shape, batch.steps, batch.to.shape)
      and rework.no_way_takes_less(batch.from.shape, batch.steps, batch.to.shape)
      and (any line in planned.lines { line.design == batch.from })
      and (any line in planned.lines { line.design == batch.to })
  }
}

// Whether each cutting takes one line's shape, and can give each of its pieces its own line's
// shape.
pub spec fn has_sound_cuttings(planned: Plan) -> Bool {
  every it in planned.cuttings {
    (any line in planned.lines { line.design == it.from })
      and cutting.is_sound(it.from.shape, it.placed(planned.shapes()))
  }
}

// Whether each line's rework figures count just the plan's batches and cuttings.
pub spec fn lines_add_up_rework(planned: Plan) -> Bool {
  Plan { lines, batches, cuttings } = planned
  every line in lines {
    mark = line.design.mark
    line.rework_out
        == batches.sum(it => if it.from.mark == mark { it.count } else { 0 })
          + cuttings.sum(it => if it.from.mark == mark { it.count } else { 0 })
      and line.rework_in
        == batches.sum(it => if it.to.mark == mark { it.count } else { 0 })
          + cuttings.sum(it => it.count * it.pieces.count(piece => piece.mark == mark))
  }
}
