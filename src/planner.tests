import ../share/rework { Sketch }
import ../share/shape { Shape, bar, max_holes, max_length }
import ./state { max_parts }

fn tally(mark: Int, shape: Shape, needed: Size = 0, on_hand: Size = 0) -> Tally {
  Tally { design: Design { mark: Mark(mark), shape }, needed, on_hand }
}

fn moves(planned: Plan) -> List<Text> {
  planned.batches.map(batch => "{batch.count} {batch.from.mark.label()} to {batch.to.mark.label()}")
}

fn new_steel(planned: Plan) -> Int {
  planned.lines.sum(line => line.make * line.design.shape.length)
}

expect plan([]) == Plan { lines: [], batches: [] }

test "pieces are kept first, then reworked, and only then scrapped or made" {
  planned = plan([
    tally(1, bar(6000, [50, 5950]), needed: 2, on_hand: 9),
    tally(2, bar(5800, [50, 5750]), needed: 4, on_hand: 1),
    tally(3, bar(6200), needed: 5),
  ])

  expect moves(planned) == ["3 B1 to B2"]
  expect planned.lines.map(line => (line.keep, line.scrap, line.make))
    == [(2, 4, 0), (1, 0, 0), (0, 0, 5)]
}

test "a long piece is saved for the gap that only it can fill" {
  planned = plan([
    tally(1, bar(6000, [100]), on_hand: 1),
    tally(2, bar(4000), on_hand: 1),
    tally(3, bar(3000, [100]), needed: 1),
    tally(4, bar(5000, [100, 200, 300]), needed: 1),
  ])

  expect moves(planned) == ["1 B1 to B4", "1 B2 to B3"]
}

test "of two spare pieces, the one that takes less work is used" {
  planned = plan([
    tally(1, bar(4000), on_hand: 1),
    tally(2, bar(6000, [100, 200]), on_hand: 1),
    tally(3, bar(3000, [100, 200]), needed: 1),
  ])

  expect moves(planned) == ["1 B2 to B3"]
}

// The beams that were made, B1, are now wanted shorter, as B2, along with stubs, B3.
fn beams_and_stubs(made: Size) -> (List<Text>, Int) {
  planned = plan([
    tally(1, bar(12_000, [50, 11_950]), on_hand: made),
    tally(2, bar(11_800, [50, 120, 11_680, 11_750]), needed: 10),
    tally(3, bar(300, [50]), needed: 10),
  ])

  (moves(planned), new_steel(planned))
}

test "long beams become stubs only once no long beam is missing" {
  expect beams_and_stubs(10) == (["10 B1 to B2"], 3000)
  expect beams_and_stubs(12) == (["10 B1 to B2", "2 B1 to B3"], 2400)
  expect beams_and_stubs(4) == (["4 B1 to B2"], 73_800)
}

test "a millimeter of new steel outweighs ten holes" {
  planned = plan([
    tally(1, bar(6000), on_hand: 1),
    tally(2, bar(5000), needed: 1),
    tally(3, bar(5001, List.filled_by(10, i => 100 * (i + 1))), needed: 1),
  ])

  expect moves(planned) == ["1 B1 to B3"] and new_steel(planned) == 5000
}

test "where the new steel is equal, the piece becomes the one that takes less work" {
  planned = plan([
    tally(1, bar(6000), on_hand: 1),
    tally(2, bar(5000, [100, 200, 300]), needed: 1),
    tally(3, bar(5000, [100]), needed: 1),
  ])

  expect moves(planned) == ["1 B1 to B3"] and new_steel(planned) == 5000
}

test "with too few pieces to go round, the shortest bar is the one that's made new" {
  planned = plan([
    tally(1, bar(6000), on_hand: 1),
    tally(2, bar(4000), on_hand: 1),
    tally(3, bar(5000, [100, 200, 300]), needed: 1),
    tally(4, bar(3500, [100, 200]), needed: 1),
    tally(5, bar(500), needed: 1),
  ])

  expect moves(planned) == ["1 B1 to B3", "1 B2 to B4"] and new_steel(planned) == 500
}

test "steel isn't saved by leaving an unwanted hole" {
  planned = plan([
    tally(1, bar(6000, [3000]), on_hand: 1),
    tally(2, bar(5000), needed: 1),
    tally(3, bar(1000), needed: 1),
  ])

  expect moves(planned) == ["1 B1 to B3"] and new_steel(planned) == 5000
}

test "costs don't overflow with the most parts and holes, and the widest range of lengths" {
  holes = List.filled_by(max_holes, i => i + 1)
  wanted =
    List.filled_by(max_parts, i => tally(i + 2, bar(max_length - 49 * i, holes), needed: 9999))
  planned = plan(wanted + [tally(1, bar(max_length), on_hand: 10_000)])
  expect moves(planned) == ["9999 B1 to B2", "1 B1 to B3"]
}

// ## Against a plain version

type Few = Int where 0 <= it <= 2

// Outcomes compare field by field, in the order in which plans are chosen.
data Outcome { scrapped: Int, steel: Int, operations: Int }

Outcome is Ordered

// Tries every use for every piece, and returns what each plan comes to.
fn all_outcomes(pieces: [Shape], wanted: [Shape]) -> List<Outcome> {
  piece = pieces.first()
    else return [Outcome { scrapped: 0, steel: wanted.sum(it => Int(it.length)), operations: 0 }]
  var outcomes = Set<Outcome>()
  for rest in all_outcomes(pieces[1..], wanted) {
    outcomes.add(Outcome { ..rest, scrapped: rest.scrapped + 1 })
  }

  for i, shape in wanted {
    if wanted[..i].has(shape) { continue }
    steps = rework.find(piece, shape) else continue
    for rest in all_outcomes(pieces[1..], wanted[..i] + wanted[i + 1..]) {
      outcomes.add(Outcome { ..rest, operations: rest.operations + steps.operations() })
    }
  }

  outcomes.into_list()
}

fn each_piece(tallies: [Tally], count: fn(Tally) -> Size) -> List<Shape> {
  tallies.flat_map(it => List.filled(count(it), it.design.shape))
}

fn expect_best_plan(tallies: [Tally]) {
  planned = plan(tallies)
  chosen = Outcome {
    scrapped: planned.lines.sum(line => line.scrap),
    steel: new_steel(planned),
    operations: planned.batches.sum(batch => batch.count * batch.steps.operations()),
  }

  // Not even a plan that scraps more pieces calls for less new steel.
  keeping =
    all_outcomes(each_piece(tallies, it => it.spare()), each_piece(tallies, it => it.missing()))
  expect keeping.map(it => it.steel).min() == chosen.steel
  expect keeping.min() == chosen

  // Not even a plan that reworks needed pieces scraps fewer.
  others = all_outcomes(each_piece(tallies, it => it.on_hand), each_piece(tallies, it => it.needed))
  expect others.map(it => it.scrapped).min() == chosen.scrapped
}

test "a plan has the least scrap, then the least new steel, and then the least work" (
  marks: [(Sketch, Few, Few); 5],
) {
  expect_best_plan(List.filled_by(5, i => tally(i + 1, marks[i].0.shape(), marks[i].1, marks[i].2)))
}

type RailLength = Int where max_holes < it <= max_length - 2
type HoleCount = Int where 0 <= it <= max_holes

test "that order holds where bars differ by a millimeter or two, and by up to 100 holes" (
  shortest: RailLength,
  made: [(Few, Few); 2],
  wanted: [(Few, HoleCount, Few); 3],
) {
  var tallies = List<Tally>()
  for (extra, on_hand) in made {
    tallies.push(tally(tallies.size + 1, bar(shortest + extra), on_hand: on_hand))
  }

  for (extra, hole_count, needed) in wanted {
    holes = List.filled_by(hole_count, i => i + 1)
    tallies.push(tally(tallies.size + 1, bar(shortest + extra, holes), needed: needed))
  }

  expect_best_plan(tallies)
}
