import random { Rng }
import ./shape { bar }

fn steps(
  cut_left: Size,
  cut_right: Size,
  drill: List<Int> = [],
  is_turned: Bool = false,
) -> Rework {
  Rework { is_turned, cut_left, cut_right, drill }
}

test "a piece is shortened, drilled or both" {
  expect find(bar(1000, [100]), bar(800, [100])) == steps(0, 200)
  expect find(bar(1000, [100]), bar(1000, [100, 400])) == steps(0, 0, drill: [400])
  expect find(bar(1000, [50, 950]), bar(800, [50, 750])) == steps(0, 200, drill: [750])
}

test "a piece is turned if that lines up its holes" {
  expect find(bar(1000, [100]), bar(1000, [50, 900])) == steps(0, 0, drill: [50], is_turned: true)
}

test "both ends are cut if that's the only way to lose the old holes" {
  expect find(bar(1000, [50, 500, 950]), bar(600, [300])) == steps(200, 200)
  expect find(bar(1000, [50, 950]), bar(860)) == steps(70, 70)
}

test "a cut never goes through a hole, or just beside one" {
  expect find(bar(1000, [50, 950]), bar(930, [50])) == steps(0, 70)
  expect find(bar(1000, [50, 950]), bar(each(931, 949, 950, 951), [50])) is none
}

test "a piece can't grow, change its profile or lose a hole in its middle" {
  expect find(bar(1000), bar(1001)) is none
  expect find(bar(1000), bar(900, profile: "HEA200")) is none
  expect find(bar(1000, [500]), bar(each(1000, 600))) is none
}

// ## Against a plain version

type SmallLength = Int where 1 <= it <= 16

// A short bar with holes on a 10 mm grid, so that they often line up with another's.
pub data Sketch { tens: SmallLength, holes: List<SmallLength> }

pub fn Sketch.shape(self) -> Shape {
  chosen = @holes[..min(3, @holes.size)]
  bar(
    @tens * 10,
    List.filled_by(@tens, i => i).filter(at => chosen.any(it => it == at)).map(at => at * 10),
  )
}

// Tries the saw at every millimeter, with the piece each way round.
pub fn fewest_operations(piece: Shape, wanted: Shape) -> Int? {
  if piece.profile != wanted.profile { return none }
  var counts = List<Int>()
  for laid in [copy piece, piece.turned()] {
    for start in 0..=laid.length - wanted.length {
      end = start + wanted.length
      left_in = laid.holes.filter(at => at + 20 > start and at - 20 < end).map(at => at - start)
      if left_in.any(at => not wanted.holes.has(at)) { continue }
      cuts = [start != 0, end != laid.length].count(is_cut => is_cut)
      counts.push(cuts + wanted.holes.size - left_in.size)
    }
  }

  counts.min()
}

test "the way that's found takes the fewest cuts and holes" (piece: Sketch, wanted: Sketch) {
  expect find(piece.shape(), wanted.shape())?.operations()
    == fewest_operations(piece.shape(), wanted.shape())
}

// Its holes are `pitch` apart, but for a few that are missing or out of place.
fn punched(edit rng: Rng, length: Int, pitch: Int) -> Shape {
  start = 1 + rng.below(pitch)
  spaced = List.filled_by(40, i => start + i * pitch + Int(rng.below(30) == 0))
  bar(length, spaced.filter(at => at < length and rng.below(20) > 0))
}

test "bars that are punched all along take the fewest cuts and holes too" (seed: u32) {
  var rng = random.new(seed)
  (length, pitch) = (1 + rng.below(3000), 2 + rng.below(60))
  piece = punched(edit rng, length, pitch * (1 + rng.below(3)))
  wanted = punched(edit rng, 1 + rng.below(length), pitch)
  expect find(piece, wanted)?.operations() == fewest_operations(piece, wanted)
}
