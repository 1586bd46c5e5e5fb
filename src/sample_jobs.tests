// What the planner's tests share: jobs as it takes them, written out or drawn at random.
import random { Rng }
import ../share/mark { Design, Mark }
import ../share/plan { Plan }
import ../share/shape { Shape, bar }
import ./planner { Tally }

pub fn tally(mark: Int, shape: Shape, needed: Size = 0, on_hand: Size = 0) -> Tally {
  Tally { design: Design { mark: Mark(mark), shape }, needed, on_hand }
}

pub fn new_steel(planned: Plan) -> Int {
  planned.lines.sum(line => line.make * line.design.shape.length)
}

// ## Drawn jobs

// Its bars are so alike that most spare ones could fill several gaps.
pub fn tangled_job(edit rng: Rng, mark_count: Size, most_of_each: Size) -> List<Tally> {
  List.filled_by(mark_count, i => {
    length = 60 + 10 * rng.below(4) + rng.below(2)
    holes = [10, 20, 40, 50].filter(_ => rng.below(3) == 0)
    shape = bar(length, holes, profile: if rng.below(8) == 0 { "HEA160" } else { "IPE200" })
    tally(i + 1, shape, needed: rng.below(most_of_each + 1), on_hand: rng.below(most_of_each + 1))
  })
}

// A few long marks are on hand, and shorter ones are wanted. Holes often line up, or nearly do.
pub fn split_job(edit rng: Rng) -> List<Tally> {
  (most, grid) = ([2, 5, 9999][rng.below(3)], [5, 10, 15][rng.below(3)])
  List.filled_by(2 + rng.below(9), i => {
    is_long = rng.below(3) == 0
    length = grid * (1 + rng.below(if is_long { 30 } else { 9 })) + Int(rng.below(5) == 0)
    drawn = List.filled_by(
      rng.below(if is_long { 6 } else { 3 }),
      _ => grid * rng.below(length / grid + 1) + Int(rng.below(9) == 0),
    )
    holes = Set.of(drawn.filter(it => 0 < it < length)).into_list().sorted()
    shape = bar(length, holes, profile: if rng.below(12) == 0 { "HEA160" } else { "IPE200" })
    (many, few) = (rng.below(most + 1), rng.below(2))
    if is_long {
      tally(i + 1, shape, needed: few, on_hand: many)
    } else {
      tally(i + 1, shape, needed: many * (1 + rng.below(4)), on_hand: few)
    }
  })
}

// Its bars have so few kinds of holes that many plans are equally good, and some bars give several.
fn tied_job(edit rng: Rng) -> List<Tally> {
  most = [1, 3, 9999][rng.below(3)]
  List.filled_by(4 + rng.below(20), i => {
    is_made = rng.below(2) == 0
    length = 500 * (if is_made { 10 + rng.below(15) } else { 2 + rng.below(15) })
    shape = bar(length, [50, length - 50][..rng.below(3)])
    count = 1 + rng.below(most)
    if is_made { tally(i + 1, shape, on_hand: count) } else { tally(i + 1, shape, needed: count) }
  })
}

// As in the plant, no two of its marks have one shape.
pub fn any_job(edit rng: Rng) -> List<Tally> {
  job = match rng.below(3) {
    0 => tied_job(edit rng)
    1 => split_job(edit rng)
    else => tangled_job(edit rng, 4 + rng.below(20), most_of_each: [1, 5, 9999][rng.below(3)])
  }

  Map.of(job, it => (it.design.shape.standard(), it)).values()
}
