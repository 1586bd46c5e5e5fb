// How to turn a piece that's already cut into another shape. A shop can shorten a bar and drill
// it, but can't lengthen it or fill a hole.
import ./shape { Shape }

// A hole that's cut away has its center at least this far beyond the cut, in millimeters. Any
// nearer, and part of it would be left as a notch in the bar's end.
pub const clearance = 20

// The steps are done in this order, so `drill` is measured from the left end once that's been cut.
pub data Rework { is_turned: Bool, cut_left: Size, cut_right: Size, drill: List<Int> }

pub fn Rework.cuts(self) -> Int { [@cut_left, @cut_right].count(cut => cut > 0) }

pub fn Rework.operations(self) -> Int {
  claim result == cuts_and_holes(self)

  @cuts() + @drill.size
}

// The piece as it lies on the bench, before anything is cut.
pub fn Rework.laid(self, piece: Shape) -> Shape {
  if @is_turned { piece.turned() } else { piece }
}

// Returns the way that takes the fewest cuts and holes, or none if there's no way.
pub fn find(piece: Shape, wanted: Shape) -> Rework? {
  claim if result is some(found) { gives(piece, found, wanted) }
  claim if result is none {
    every rework: Rework { not gives(piece, rework, wanted) }
  }

  claim if result is some(found) { no_way_takes_less(piece, found, wanted) }

  // No part of an old hole is left in the steel, unless a hole is wanted just there.
  claim if result is some(found) {
    every hole in piece.holes {
      center = lands_at(piece, found, hole)
      if -20 < center < wanted.length + 20 { wanted.holes.has(center) }
    }
  }

  if piece.profile != wanted.profile or piece.length < wanted.length { return none }
  turned = find_one_way_round(piece, wanted, is_turned: true)
  as_drawn = find_one_way_round(piece, wanted, is_turned: false) else return turned
  if turned is some(other) and other.operations() < as_drawn.operations() {
    other
  } else {
    as_drawn
  }
}

fn find_one_way_round(piece: Shape, wanted: Shape, is_turned: Bool) -> Rework? {
  require piece.profile == wanted.profile and piece.length >= wanted.length
  claim if result is some(found) { gives(piece, found, wanted) }
  claim if result is none {
    every rework: Rework {
      rework.is_turned != is_turned or not gives(piece, rework, wanted)
    }
  }

  claim if result is some(found) {
    every other: Rework {
      if other.is_turned == is_turned and gives(piece, other, wanted) {
        cuts_and_holes(found) <= cuts_and_holes(other)
      }
    }
  }

  holes = laid_holes(piece, is_turned)
  prove every rework: Rework {
    if rework.is_turned == is_turned and gives(piece, rework, wanted) {
      fits(holes, rework.cut_left, wanted)
    }
  }

  spare = piece.length - wanted.length
  best = try best_cut(holes, wanted, spare)
  steps = steps_for(holes, wanted, is_turned, best, spare)
  prove every hole in wanted.holes {
    holes.has(hole + best)
      == any old_hole in piece.holes { lands_at(piece, steps, old_hole) == hole }
  }

  prove gives(piece, steps, wanted)

  // Any other way takes at least the work that its cut calls for, and no cut calls for less than
  // ours.
  prove every other: Rework {
    if other.is_turned == is_turned and gives(piece, other, wanted) {
      work_at(holes, wanted, best, spare) <= cuts_and_holes(other)
    }
  } by {
    each_missing_hole_is_drilled(holes, wanted, other.cut_left, other.drill)
    prove work_at(holes, wanted, best, spare) <= work_at(holes, wanted, other.cut_left, spare)
  }

  steps
}

fn laid_holes(piece: Shape, is_turned: Bool) -> List<Int> {
  claim is_in_order(result) and every hole in result { hole > 0 }
  claim every hole: Int {
    result.has(hole) == piece.holes.has(if is_turned { piece.length - hole } else { hole })
  }

  if is_turned { piece.holes.reversed().map(hole => piece.length - hole) } else { piece.holes }
}

fn steps_for(holes: [Int], wanted: Shape, is_turned: Bool, cut_left: Int, spare: Int) -> Rework {
  proved require is_in_order(holes)
  claim cuts_and_holes(result) == work_at(holes, wanted, cut_left, spare)
  claim result.is_turned == is_turned
    and result.cut_left == cut_left
    and result.cut_right == spare - cut_left
  claim every hole: Int {
    result.drill.has(hole) == (wanted.holes.has(hole) and not holes.has(hole + cut_left))
  }

  var drill = List<Int>(), at: Size = 0
  for done, hole in wanted.holes {
    invariant at <= holes.size
    invariant drill == wanted.holes[..done].filter(it => not holes.has(it + cut_left))

    at = count_below(holes, hole + cut_left, guess: at)
    if holes.get(at) != hole + cut_left { drill.push(hole) }
  }

  Rework { is_turned, cut_left, cut_right: spare - cut_left, drill }
}

// Returns the length to cut off the left end, where `spare` has to come off in all.
fn best_cut(holes: [Int], wanted: Shape, spare: Int) -> Int? {
  proved require is_in_order(holes) and spare >= 0 and every hole in holes { hole > 0 }
  claim if result is some(best) { 0 <= best <= spare and fits(holes, best, wanted) }
  claim every cut in 0..=spare {
    if fits(holes, cut, wanted) {
      result is some(best)
        and work_at(holes, wanted, best, spare) <= work_at(holes, wanted, cut, spare)
    }
  }

  cuts = cuts_to_try(holes, wanted, spare)
  var best: Int? = none, least_work = 0, first: Size = 0, end: Size = 0
  for done, cut in cuts {
    invariant first <= holes.size and end <= holes.size
    invariant if best is some(it) {
      0 <= it <= spare
        and fits(holes, it, wanted)
        and least_work == work_at(holes, wanted, it, spare)
    }

    invariant every it in cuts[..done] {
      if fits(holes, it, wanted) {
        best is not none and least_work <= work_at(holes, wanted, it, spare)
      }
    }

    first = count_below(holes, cut - clearance + 1, guess: first)
    end = count_below(holes, cut + wanted.length + clearance, guess: end)
    left_in = holes[first..end]
    prove every hole: Int {
      left_in.has(hole) == (holes.has(hole) and is_left_in(hole, cut, wanted))
    }

    proof each_hole_left_in_saves_one(holes, wanted, cut, left_in)

    // Its work is known before it's known to fit, and few cuts beat the best so far.
    work = Int(cut > 0) + Int(cut < spare) + wanted.holes.size - left_in.size
    if (best is none or work < least_work) and are_all_wanted(left_in, cut, wanted) {
      (best, least_work) = (cut, work)
    }
  }

  best
}

// The wanted bar can lie at either end of the piece, or just past a hole with the next one clear of
// it, or where the first hole that's left in lines up with a wanted one.
fn cuts_to_try(holes: [Int], wanted: Shape, spare: Int) -> List<Int> {
  proved require is_in_order(holes) and spare >= 0 and every hole in holes { hole > 0 }
  claim result.has(0) and result.has(spare) and every cut in result { 0 <= cut <= spare }
  claim every cut in 0..=spare { covers(result, holes, cut, wanted) }

  sieve = Sieve(wanted.holes)
  var cuts: List<Int> = [0, spare], least_cut = 0  // It takes this much to lose the holes so far.
  for i, hole in holes {
    invariant least_cut == if i == 0 { 0 } else { holes[i - 1] + clearance }
    invariant cuts.has(0) and cuts.has(spare) and every cut in cuts { 0 <= cut <= spare }
    invariant every cut in 0..=spare { cut >= least_cut or covers(cuts, holes, cut, wanted) }

    if least_cut > spare { break }
    if hole - least_cut >= wanted.length + clearance { cuts.push(least_cut) }
    spec earlier = cuts
    for done, wanted_hole in wanted.holes {
      invariant every cut in earlier { cuts.has(cut) }
      invariant every cut in cuts { 0 <= cut <= spare }
      invariant every it in wanted.holes[..done] {
        if least_cut <= hole - it <= spare and fits(holes, hole - it, wanted) {
          cuts.has(hole - it)
        }
      }

      cut = hole - wanted_hole
      if cut < least_cut { break }

      // Where holes are scattered, the very next one rules out most cuts.
      is_ruled_out = holes.get(i + 1) is some(next)
        and next - cut < wanted.length + clearance
        and not sieve.may_have(next - cut)
      if cut <= spare and not is_ruled_out { cuts.push(cut) }
    }

    least_cut = hole + clearance
  }

  cuts
}

// Says in one step that a position isn't in a list, or else that it may be.
type Sieve { slots: [Bool; 2048] }

fn Sieve.new(positions: [Int]) -> Sieve {
  claim every position in positions { result.may_have(position) }

  var slots = [false; 2048]
  for position in positions { slots[position.floor_mod(2048)] = true }
  Sieve { slots }
}

fn Sieve.may_have(self, position: Int) -> Bool { @slots[position.floor_mod(2048)] }

// Each limit is near the one before, so walking from the last answer beats a binary search.
fn count_below(holes: [Int], limit: Int, guess: Size) -> Size {
  proved require is_in_order(holes) and guess <= holes.size
  claim result <= holes.size and every i in 0..holes.size { (holes[i] < limit) == (i < result) }

  var count = guess
  while count < holes.size and holes[count] < limit { count += 1 }
  while count > 0 and holes[count - 1] >= limit { count -= 1 }
  count
}

// This starts from the right, since most cuts are chosen to line up the holes on the left.
fn are_all_wanted(holes: [Int], cut: Int, wanted: Shape) -> Bool {
  claim result == every hole in holes { wanted.holes.has(hole - cut) }

  var at = wanted.holes.size
  for i in reverse 0..holes.size {
    at = count_below(wanted.holes, holes[i] - cut, guess: at)
    if wanted.holes.get(at) != holes[i] - cut { return false }
  }

  true
}

// ## What the claims mean

// Whether following these steps leaves exactly the wanted shape.
pub spec fn gives(piece: Shape, rework: Rework, wanted: Shape) -> Bool {
  piece.profile == wanted.profile
    and piece.length - rework.cut_left - rework.cut_right == wanted.length
    and (every hole in piece.holes {
      center = lands_at(piece, rework, hole)
      center <= -20 or center >= wanted.length + 20 or wanted.holes.has(center)
    })
    and (every hole in rework.drill { wanted.holes.has(hole) })
    and (every hole in wanted.holes {
      rework.drill.has(hole)
        != (any old_hole in piece.holes { lands_at(piece, rework, old_hole) == hole })
    })
}

pub spec fn no_way_takes_less(piece: Shape, rework: Rework, wanted: Shape) -> Bool {
  every other: Rework {
    if gives(piece, other, wanted) { cuts_and_holes(rework) <= cuts_and_holes(other) }
  }
}

pub spec fn cuts_and_holes(rework: Rework) -> Int {
  Int(rework.cut_left > 0) + Int(rework.cut_right > 0) + rework.drill.size
}

// Where an old hole ends up, measured from the finished bar's left end.
spec fn lands_at(piece: Shape, rework: Rework, hole: Int) -> Int {
  (if rework.is_turned { piece.length - hole } else { hole }) - rework.cut_left
}

// ## Why no way is missed

spec fn is_in_order(holes: [Int]) -> Bool {
  every j in 0..holes.size {
    every i in 0..j { holes[i] < holes[j] }
  }
}

// Whether any part of a hole stays in the steel if `cut` comes off the left end.
spec fn is_left_in(hole: Int, cut: Int, wanted: Shape) -> Bool {
  -clearance < hole - cut < wanted.length + clearance
}

spec fn fits(holes: [Int], cut: Int, wanted: Shape) -> Bool {
  every hole in holes {
    not is_left_in(hole, cut, wanted) or wanted.holes.has(hole - cut)
  }
}

spec fn loses_every_hole(holes: [Int], cut: Int, wanted: Shape) -> Bool {
  every hole in holes { not is_left_in(hole, cut, wanted) }
}

// A cut that fits may go untried only if it loses every hole, and so does one that's tried.
spec fn covers(tried: [Int], holes: [Int], cut: Int, wanted: Shape) -> Bool {
  not fits(holes, cut, wanted)
    or tried.has(cut)
    or (loses_every_hole(holes, cut, wanted)
      and any it in tried { loses_every_hole(holes, it, wanted) })
}

// ## Why no way takes less work

// The cuts and holes that it takes if `cut` comes off the left end.
spec fn work_at(holes: [Int], wanted: Shape, cut: Int, spare: Int) -> Int {
  Int(cut > 0) + Int(cut < spare) + missing_holes(holes, wanted, cut).size
}

spec fn missing_holes(holes: [Int], wanted: Shape, cut: Int) -> [Int] {
  wanted.holes.filter(hole => not holes.has(hole + cut))
}

proof fn each_hole_left_in_saves_one(holes: [Int], wanted: Shape, cut: Int, left_in: [Int]) {
  require is_in_order(left_in)
  require every hole: Int {
    left_in.has(hole) == (holes.has(hole) and is_left_in(hole, cut, wanted))
  }

  claim if fits(holes, cut, wanted) {
    missing_holes(holes, wanted, cut).size == wanted.holes.size - left_in.size
  }

  prove is_in_order(wanted.holes)

  if fits(holes, cut, wanted) {
    reused = wanted.holes.filter(hole => holes.has(hole + cut))
    pigeonhole(reused, hole => hole + cut, left_in)
    pigeonhole(left_in, hole => hole - cut, reused)
  }
}

// No two wanted holes are at the same position, so each takes a drilling of its own.
proof fn each_missing_hole_is_drilled(holes: [Int], wanted: Shape, cut: Int, drill: [Int]) {
  require every hole in wanted.holes { holes.has(hole + cut) or drill.has(hole) }

  claim missing_holes(holes, wanted, cut).size <= drill.size

  prove is_in_order(wanted.holes)

  pigeonhole(missing_holes(holes, wanted, cut), hole => hole, drill)
}
