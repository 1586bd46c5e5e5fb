import ../share/rework { Sketch }
import ../share/shape { Shape, bar }

fn tally(mark: Int, shape: Shape, needed: Size = 0, on_hand: Size = 0) -> Tally {
  Tally { design: Design { mark: Mark(mark), shape }, needed, on_hand }
}

fn moves(planned: Plan) -> List<Text> {
  planned.batches.map(batch => "{batch.count} {batch.from.mark.label()} to {batch.to.mark.label()}")
}

fn new_steel(planned: Plan) -> Int {
  planned.lines.sum(line => line.make * line.design.shape.length)
}

expect plan([]) == Plan { lines: [], batches: [] }

test "pieces are kept first, then reworked, and only then scrapped or made" {
  planned = plan([
    tally(1, bar(6000, [50, 5950]), needed: 2, on_hand: 9),
    tally(2, bar(5800, [50, 5750]), needed: 4, on_hand: 1),
    tally(3, bar(6200), needed: 5),
  ])

  expect moves(planned) == ["3 B1 to B2"]
  expect planned.lines.map(line => (line.keep, line.scrap, line.make))
    == [(2, 4, 0), (1, 0, 0), (0, 0, 5)]
}

test "a long piece is saved for the gap that only it can fill" {
  planned = plan([
    tally(1, bar(6000, [100]), on_hand: 1),
    tally(2, bar(4000), on_hand: 1),
    tally(3, bar(3000, [100]), needed: 1),
    tally(4, bar(5000, [100, 200, 300]), needed: 1),
  ])

  expect moves(planned) == ["1 B1 to B4", "1 B2 to B3"]
}

test "of two spare pieces, the one that takes less work is used" {
  planned = plan([
    tally(1, bar(4000), on_hand: 1),
    tally(2, bar(6000, [100, 200]), on_hand: 1),
    tally(3, bar(3000, [100, 200]), needed: 1),
  ])

  expect moves(planned) == ["1 B2 to B3"]
}

// The beams that were made, B1, are now wanted shorter, as B2, along with stubs, B3.
fn beams_and_stubs(made: Size) -> (List<Text>, Int) {
  planned = plan([
    tally(1, bar(12_000, [50, 11_950]), on_hand: made),
    tally(2, bar(11_800, [50, 120, 11_680, 11_750]), needed: 10),
    tally(3, bar(300, [50]), needed: 10),
  ])

  (moves(planned), new_steel(planned))
}

test "long beams become stubs only once no long beam is missing" {
  expect beams_and_stubs(10) == (["10 B1 to B2"], 3000)
  expect beams_and_stubs(12) == (["10 B1 to B2", "2 B1 to B3"], 2400)
  expect beams_and_stubs(4) == (["4 B1 to B2"], 73_800)
}

test "a millimeter of new steel outweighs ten holes" {
  planned = plan([
    tally(1, bar(6000), on_hand: 1),
    tally(2, bar(5000), needed: 1),
    tally(3, bar(5001, List.filled_by(10, i => 100 * (i + 1))), needed: 1),
  ])

  expect moves(planned) == ["1 B1 to B3"] and new_steel(planned) == 5000
}

test "where the new steel is equal, the piece becomes the one that takes less work" {
  planned = plan([
    tally(1, bar(6000), on_hand: 1),
    tally(2, bar(5000, [100, 200, 300]), needed: 1),
    tally(3, bar(5000, [100]), needed: 1),
  ])

  expect moves(planned) == ["1 B1 to B3"] and new_steel(planned) == 5000
}

test "with too few pieces to go round, the shortest bar is the one that's made new" {
  planned = plan([
    tally(1, bar(6000), on_hand: 1),
    tally(2, bar(4000), on_hand: 1),
    tally(3, bar(5000, [100, 200, 300]), needed: 1),
    tally(4, bar(3500, [100, 200]), needed: 1),
    tally(5, bar(500), needed: 1),
  ])

  expect moves(planned) == ["1 B1 to B3", "1 B2 to B4"] and new_steel(planned) == 500
}

test "steel isn't saved by leaving an unwanted hole" {
  planned = plan([
    tally(1, bar(6000, [3000]), on_hand: 1),
    tally(2, bar(5000), needed: 1),
    tally(3, bar(1000), needed: 1),
  ])

  expect moves(planned) == ["1 B1 to B3"] and new_steel(planned) == 5000
}

// ## Against a plain version

type Few = Int where 0 <= it <= 2

// Tries every use for every piece, even one that could have been kept. Returns the fewest pieces
// that have to be scrapped, and the fewest cuts and holes with which that can be done.
fn best_by_trying(pieces: [Shape], wanted: [Shape]) -> (Int, Int) {
  piece = pieces.first() else return (0, 0)
  without = best_by_trying(pieces[1..], wanted)
  var best = (without.0 + 1, without.1)
  for i, shape in wanted {
    if wanted[..i].has(shape) { continue }
    steps = rework.find(piece, shape) else continue
    (scrapped, operations) = best_by_trying(pieces[1..], wanted[..i] + wanted[i + 1..])
    best = min(best, (scrapped, operations + steps.operations()))
  }

  best
}

fn each_piece(tallies: [Tally], count: fn(Tally) -> Size) -> List<Shape> {
  tallies.flat_map(it => List.filled(count(it), it.design.shape))
}

test "no other plan scraps fewer pieces, or reworks as many spares with less work" (
  marks: [(Sketch, Few, Few); 5],
) {
  tallies = List.filled_by(5, i => tally(i + 1, marks[i].0.shape(), marks[i].1, marks[i].2))
  planned = plan(tallies)
  scrapped = planned.lines.sum(line => line.scrap)
  operations = planned.batches.sum(batch => batch.count * batch.steps.operations())

  expect scrapped
    == best_by_trying(each_piece(tallies, it => it.on_hand), each_piece(tallies, it => it.needed)).0
  expect (scrapped, operations) == best_by_trying(
    each_piece(tallies, it => it.spare()),
    each_piece(tallies, it => it.missing()),
  )
}
