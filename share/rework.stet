// How to turn a piece that's already cut into another shape. A shop can shorten a bar and drill
// it, but can't lengthen it or fill a hole.
import ./shape { Shape }

// A hole that's cut away has its center at least this far beyond the cut, in millimeters. Any
// nearer, and part of it would be left as a notch in the bar's end.
pub const clearance = 20

// The steps are done in this order, so `drill` is measured from the left end once that's been cut.
pub data Rework { is_turned: Bool, cut_left: Size, cut_right: Size, drill: List<Int> }

pub fn Rework.cuts(self) -> Int { [@cut_left, @cut_right].count(cut => cut > 0) }

pub fn Rework.operations(self) -> Int {
  claim result == cuts_and_holes(self)

  @cuts() + @drill.size
}

// The piece as it lies on the bench, before anything is cut.
pub fn Rework.laid(self, piece: Shape) -> Shape {
  if @is_turned { piece.turned() } else { piece }
}

// Returns the way that takes the fewest cuts and holes, or none if there's no way.
pub fn find(piece: Shape, wanted: Shape) -> Rework? {
  claim if result is some(found) { gives(piece, found, wanted) }
  claim if result is none {
    every rework: Rework { not gives(piece, rework, wanted) }
  }

  claim if result is some(found) { no_way_takes_less(piece, found, wanted) }

  // No part of an old hole is left in the steel, unless a hole is wanted just there.
  claim if result is some(found) {
    every hole in piece.holes {
      center = lands_at(piece, found, hole)
      if -20 < center < wanted.length + 20 { wanted.holes.has(center) }
    }
  }

  if piece.profile != wanted.profile or piece.length < wanted.length { return none }
  turned = find_one_way_round(piece, wanted, is_turned: true)
  as_drawn = find_one_way_round(piece, wanted, is_turned: false) else return turned
  if turned is some(other) and other.operations() < as_drawn.operations() {
    other
  } else {
    as_drawn
  }
}

fn find_one_way_round(piece: Shape, wanted: Shape, is_turned: Bool) -> Rework? {
  require piece.profile == wanted.profile
  claim if result is some(found) { gives(piece, found, wanted) }
  claim if result is none {
    every rework: Rework {
      rework.is_turned != is_turned or not gives(piece, rework, wanted)
    }
  }

  claim if result is some(found) {
    every other: Rework {
      if other.is_turned == is_turned and gives(piece, other, wanted) {
        cuts_and_holes(found) <= cuts_and_holes(other)
      }
    }
  }

  holes = piece.holes.map(hole => if is_turned { piece.length - hole } else { hole })
  prove every rework: Rework {
    if rework.is_turned == is_turned and gives(piece, rework, wanted) {
      fits(holes, rework.cut_left, wanted)
    }
  }

  spare = piece.length - wanted.length
  cuts = cuts_that_fit(holes, wanted, spare)
  best = try cuts.min_by(cut => steps_for(holes, wanted, is_turned, cut, spare).operations())
  steps = steps_for(holes, wanted, is_turned, best, spare)
  prove every hole in wanted.holes {
    holes.has(hole + best)
      == any old_hole in piece.holes { lands_at(piece, steps, old_hole) == hole }
  }

  prove gives(piece, steps, wanted)

  // Any other way takes at least the work that its cut calls for, and no cut calls for less than
  // ours.
  prove every other: Rework {
    if other.is_turned == is_turned and gives(piece, other, wanted) {
      work_at(holes, wanted, best, spare) <= cuts_and_holes(other)
    }
  } by {
    each_missing_hole_is_drilled(holes, wanted, other.cut_left, other.drill)
    prove work_at(holes, wanted, best, spare) <= work_at(holes, wanted, other.cut_left, spare)
  }

  steps
}

fn steps_for(holes: [Int], wanted: Shape, is_turned: Bool, cut_left: Int, spare: Int) -> Rework {
  claim cuts_and_holes(result) == work_at(holes, wanted, cut_left, spare)
  claim result.is_turned == is_turned
    and result.cut_left == cut_left
    and result.cut_right == spare - cut_left
  claim every hole: Int {
    result.drill.has(hole) == (wanted.holes.has(hole) and not holes.has(hole + cut_left))
  }

  drill = wanted.holes.filter(hole => not holes.has(hole + cut_left))
  Rework { is_turned, cut_left, cut_right: spare - cut_left, drill }
}

// Returns lengths that could be cut off the left end, where `spare` has to come off in all.
fn cuts_that_fit(holes: [Int], wanted: Shape, spare: Int) -> List<Int> {
  claim every cut in result { 0 <= cut <= spare and fits(holes, cut, wanted) }

  claim if result.is_empty() {
    every cut in 0..=spare { not fits(holes, cut, wanted) }
  }

  // A cut is left out only if it takes the most work that any could.
  claim every cut in 0..=spare {
    if fits(holes, cut, wanted) and saves_work(holes, wanted, cut, spare) { result.has(cut) }
  }

  // A hole that no cut can remove has to line up with a wanted one, which leaves few cuts to try.
  if holes.first_where(hole => spare - clearance < hole < wanted.length + clearance) is some(kept) {
    return those_that_fit(wanted.holes.map(hole => kept - hole), holes, wanted, spare)
  }

  tried = cuts_to_try(holes, wanted, spare)
  prove every cut in 0..=spare {
    if saves_work(holes, wanted, cut, spare) { tried.has(cut) }
  }

  fitting = those_that_fit(tried, holes, wanted, spare)
  if fitting.is_empty() {
    prove every cut in 0..=spare { not fits(holes, cut, wanted) } by {
      untried_cut_fails_too(holes, wanted, tried, cut)
    }
  }

  fitting
}

fn those_that_fit(cuts: [Int], holes: [Int], wanted: Shape, spare: Int) -> List<Int> {
  claim every cut in result { 0 <= cut <= spare and fits(holes, cut, wanted) }
  claim every cut in cuts {
    if 0 <= cut <= spare and fits(holes, cut, wanted) { result.has(cut) }
  }

  cuts.filter(cut => 0 <= cut <= spare and leaves_only_wanted_holes(holes, cut, wanted))
}

// The wanted bar can lie at either end of the piece, or where it reuses a hole, or just past a
// hole.
fn cuts_to_try(holes: [Int], wanted: Shape, spare: Int) -> List<Int> {
  claim has_every_stop(result, holes, wanted)
  claim result.has(spare)

  at_ends: List<Int> = [0, spare]
  reusing_a_hole = holes.flat_map(hole => wanted.holes.map(wanted_hole => hole - wanted_hole))
  cuts = at_ends + reusing_a_hole + holes.map(hole => hole + clearance)
  prove has_every_stop(cuts, holes, wanted)
  Set.of(cuts).into_list()  // Evenly spaced holes give the same cut many times over.
}

fn leaves_only_wanted_holes(holes: [Int], cut_left: Int, wanted: Shape) -> Bool {
  holes.all(hole => {
    center = hole - cut_left
    center <= -clearance or center >= wanted.length + clearance or wanted.holes.has(center)
  })
}

// ## What the claims mean

// Whether following these steps leaves exactly the wanted shape.
pub spec fn gives(piece: Shape, rework: Rework, wanted: Shape) -> Bool {
  piece.profile == wanted.profile
    and piece.length - rework.cut_left - rework.cut_right == wanted.length
    and (every hole in piece.holes {
      center = lands_at(piece, rework, hole)
      center <= -20 or center >= wanted.length + 20 or wanted.holes.has(center)
    })
    and (every hole in rework.drill { wanted.holes.has(hole) })
    and (every hole in wanted.holes {
      rework.drill.has(hole)
        != (any old_hole in piece.holes { lands_at(piece, rework, old_hole) == hole })
    })
}

pub spec fn no_way_takes_less(piece: Shape, rework: Rework, wanted: Shape) -> Bool {
  every other: Rework {
    if gives(piece, other, wanted) { cuts_and_holes(rework) <= cuts_and_holes(other) }
  }
}

pub spec fn cuts_and_holes(rework: Rework) -> Int {
  Int(rework.cut_left > 0) + Int(rework.cut_right > 0) + rework.drill.size
}

// Where an old hole ends up, measured from the finished bar's left end.
spec fn lands_at(piece: Shape, rework: Rework, hole: Int) -> Int {
  (if rework.is_turned { piece.length - hole } else { hole }) - rework.cut_left
}

// ## Why no way is missed

spec fn fits(holes: [Int], cut: Int, wanted: Shape) -> Bool {
  every hole in holes {
    hole - cut <= -clearance
      or hole - cut >= wanted.length + clearance
      or wanted.holes.has(hole - cut)
  }
}

spec fn has_every_stop(cuts: [Int], holes: [Int], wanted: Shape) -> Bool {
  cuts.has(0)
    and (every hole in holes { cuts.has(hole + clearance) })
    and (every hole in holes {
      every wanted_hole in wanted.holes { cuts.has(hole - wanted_hole) }
    })
}

// If the wanted bar fitted at a place that wasn't tried, it would also fit a millimeter further
// left, and so on until it came to one that was.
proof fn untried_cut_fails_too(holes: [Int], wanted: Shape, tried: [Int], cut: Int) {
  require cut >= 0 and has_every_stop(tried, holes, wanted)
  require every stop in tried { not (0 <= stop <= cut and fits(holes, stop, wanted)) }

  claim not fits(holes, cut, wanted)

  if cut > 0 { untried_cut_fails_too(holes, wanted, tried, cut - 1) }
}

// ## Why no way takes less work

// The cuts and holes that it takes if `cut` comes off the left end.
spec fn work_at(holes: [Int], wanted: Shape, cut: Int, spare: Int) -> Int {
  Int(cut > 0) + Int(cut < spare) + missing_holes(holes, wanted, cut).size
}

spec fn missing_holes(holes: [Int], wanted: Shape, cut: Int) -> [Int] {
  wanted.holes.filter(hole => not holes.has(hole + cut))
}

// Whether this cut leaves an end as it is, or reuses a hole.
spec fn saves_work(holes: [Int], wanted: Shape, cut: Int, spare: Int) -> Bool {
  cut == 0 or cut == spare or any hole in wanted.holes { holes.has(hole + cut) }
}

// No two wanted holes are at the same position, so each takes a drilling of its own.
proof fn each_missing_hole_is_drilled(holes: [Int], wanted: Shape, cut: Int, drill: [Int]) {
  require every hole in wanted.holes { holes.has(hole + cut) or drill.has(hole) }

  claim missing_holes(holes, wanted, cut).size <= drill.size

  prove every j in 0..wanted.holes.size {
    every i in 0..j { wanted.holes[i] < wanted.holes[j] }
  }

  pigeonhole(missing_holes(holes, wanted, cut), hole => hole, drill)
}
