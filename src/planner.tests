import random
import ../share/mark { Mark }
import ../share/part { list_positions }
import ../share/rework { Sketch, fewest_operations }
import ../share/shape { Shape, bar, max_holes, max_length }
import ./sample_jobs { new_steel, split_job, tally, tangled_job }
import ./state { max_parts, shape_key }

fn moves(planned: Plan) -> List<Text> {
  planned.batches.map(batch => "{batch.count} {batch.from.mark.label()} to {batch.to.mark.label()}")
}

expect plan([]) == Plan { lines: [], batches: [], cuttings: [] }

test "pieces are kept first, then reworked, and only then scrapped or made" {
  planned = plan([
    tally(1, bar(6000, [50, 5950]), needed: 2, on_hand: 9),
    tally(2, bar(5800, [50, 5750]), needed: 4, on_hand: 1),
    tally(3, bar(6200), needed: 5),
  ])

  expect moves(planned) == ["3 B1 to B2"]
  expect planned.lines.map(line => (line.keep, line.scrap, line.make))
    == [(2, 4, 0), (1, 0, 0), (0, 0, 5)]
}

test "a long piece is saved for the gap that only it can fill" {
  planned = plan([
    tally(1, bar(6000, [100]), on_hand: 1),
    tally(2, bar(4000), on_hand: 1),
    tally(3, bar(3000, [100]), needed: 1),
    tally(4, bar(5000, [100, 200, 300]), needed: 1),
  ])

  expect moves(planned) == ["1 B1 to B4", "1 B2 to B3"]
}

test "of two spare pieces, the one that takes less work is used" {
  planned = plan([
    tally(1, bar(4000), on_hand: 1),
    tally(2, bar(6000, [100, 200]), on_hand: 1),
    tally(3, bar(3000, [100, 200]), needed: 1),
  ])

  expect moves(planned) == ["1 B2 to B3"]
}

test "in a tie, the shorter bar takes the longer piece, which leaves the other room for two" {
  planned = plan([
    tally(1, bar(12_000), on_hand: 1),
    tally(2, bar(7000), on_hand: 1),
    tally(3, bar(6500), needed: 1),
    tally(4, bar(5900), needed: 2),
  ])

  expect moves(planned) == ["1 B2 to B3"] and new_steel(planned) == 0
}

test "in a tie, the shortest bars choose first, and take the longest pieces that they can" {
  planned = plan([
    tally(1, bar(6000), on_hand: 3),
    tally(2, bar(6100), on_hand: 2),
    tally(3, bar(5000), needed: 3),
    tally(4, bar(5100), needed: 2),
  ])

  expect moves(planned) == ["1 B1 to B3", "2 B1 to B4", "2 B2 to B3"]
}

test "of two equally long pieces, a bar becomes the one whose hole is nearer its end" {
  planned = plan([
    tally(1, bar(6000), on_hand: 1),
    tally(2, bar(5000, [200]), needed: 1),
    tally(3, bar(5000, [100]), needed: 1),
  ])

  expect moves(planned) == ["1 B1 to B3"]
}

test "of two equally long bars, the one whose hole is further from its end is used" {
  planned = plan([
    tally(1, bar(6000, [50]), on_hand: 1),
    tally(2, bar(6000, [60]), on_hand: 1),
    tally(3, bar(5000), needed: 1),
  ])

  expect moves(planned) == ["1 B2 to B3"] and planned.lines.map(it => it.scrap) == [1, 0, 0]
}

// The beams that were made, B1, are now wanted shorter, as B2, along with stubs, B3.
fn beams_and_stubs(made: Size) -> (List<Text>, Int) {
  planned = plan([
    tally(1, bar(12_000, [50, 11_950]), on_hand: made),
    tally(2, bar(11_800, [50, 120, 11_680, 11_750]), needed: 10),
    tally(3, bar(300, [50]), needed: 10),
  ])

  (moves(planned), new_steel(planned))
}

test "long beams become stubs only once no long beam is missing" {
  expect beams_and_stubs(10) == (["10 B1 to B2"], 3000)
  expect beams_and_stubs(12) == (["10 B1 to B2"], 0)  // The other two give all ten stubs.
  expect beams_and_stubs(4) == (["4 B1 to B2"], 73_800)
}

test "a millimeter of new steel outweighs ten holes" {
  planned = plan([
    tally(1, bar(6000), on_hand: 1),
    tally(2, bar(5000), needed: 1),
    tally(3, bar(5001, List.filled_by(10, i => 100 * (i + 1))), needed: 1),
  ])

  expect moves(planned) == ["1 B1 to B3"] and new_steel(planned) == 5000
}

test "where the new steel is equal, the piece becomes the one that takes less work" {
  planned = plan([
    tally(1, bar(6000), on_hand: 1),
    tally(2, bar(5000, [100, 200, 300]), needed: 1),
    tally(3, bar(5000, [100]), needed: 1),
  ])

  expect moves(planned) == ["1 B1 to B3"] and new_steel(planned) == 5000
}

test "with too few pieces to go round, the shortest bar is the one that's made new" {
  planned = plan([
    tally(1, bar(6000), on_hand: 1),
    tally(2, bar(4000), on_hand: 1),
    tally(3, bar(5000, [100, 200, 300]), needed: 1),
    tally(4, bar(3500, [100, 200]), needed: 1),
    tally(5, bar(1000), needed: 1),
  ])

  expect moves(planned) == ["1 B1 to B3", "1 B2 to B4"] and new_steel(planned) == 1000
}

test "steel isn't saved by leaving an unwanted hole" {
  planned = plan([
    tally(1, bar(6000, [3000]), on_hand: 1),
    tally(2, bar(5000), needed: 1),
    tally(3, bar(1000), needed: 1),
  ])

  expect moves(planned) == ["1 B1 to B3"] and new_steel(planned) == 5000
}

test "costs don't overflow with the most parts and holes, and the widest range of lengths" {
  holes = List.filled_by(max_holes, i => i + 1)
  wanted =
    List.filled_by(max_parts, i => tally(i + 2, bar(max_length - 49 * i, holes), needed: 9999))
  planned = plan(wanted + [tally(1, bar(max_length), on_hand: 10_000)])
  expect moves(planned) == ["9999 B1 to B2", "1 B1 to B3"]
}

// ## Against a plain version

type Few = Int where 0 <= it <= 2

// Outcomes compare field by field, in the order in which plans are chosen.
data Outcome { scrapped: Int, steel: Int, operations: Int }

Outcome is Ordered

// Tries every use for every piece, and returns what each plan comes to.
fn all_outcomes(pieces: [Shape], wanted: [Shape]) -> List<Outcome> {
  piece = pieces.first()
    else return [Outcome { scrapped: 0, steel: wanted.sum(it => Int(it.length)), operations: 0 }]
  var outcomes = Set<Outcome>()
  for rest in all_outcomes(pieces[1..], wanted) {
    outcomes.add(Outcome { ..rest, scrapped: rest.scrapped + 1 })
  }

  for i, shape in wanted {
    if wanted[..i].has(shape) { continue }
    operations = fewest_operations(piece, shape) else continue
    for rest in all_outcomes(pieces[1..], wanted[..i] + wanted[i + 1..]) {
      outcomes.add(Outcome { ..rest, operations: rest.operations + operations })
    }
  }

  outcomes.into_list()
}

fn each_piece(tallies: [Tally], count: fn(Tally) -> Size) -> List<Shape> {
  tallies.flat_map(it => List.filled(count(it), it.design.shape))
}

fn spare_pieces(mark: Tally) -> Size { mark.on_hand - min(mark.on_hand, mark.needed) }
fn missing_pieces(mark: Tally) -> Size { mark.needed - min(mark.on_hand, mark.needed) }

// src/nesting.tests shows that cutting several pieces from a bar only improves on this plan.
fn expect_best_plan(tallies: [Tally]) {
  planned = plan(tallies, pieces_per_bar: 1)
  chosen = Outcome {
    scrapped: planned.lines.sum(line => line.scrap),
    steel: new_steel(planned),
    operations: planned.batches.sum(batch => batch.count * batch.steps.operations()),
  }

  // Not even a plan that scraps more pieces calls for less new steel.
  keeping = all_outcomes(each_piece(tallies, spare_pieces), each_piece(tallies, missing_pieces))
  expect keeping.map(it => it.steel).min() == chosen.steel
  expect keeping.min() == chosen

  // Not even a plan that reworks needed pieces scraps fewer.
  others = all_outcomes(each_piece(tallies, it => it.on_hand), each_piece(tallies, it => it.needed))
  expect others.map(it => it.scrapped).min() == chosen.scrapped
}

test "a plan has the least scrap, then the least new steel, and then the least work" (
  marks: [(Sketch, Few, Few); 5],
) {
  expect_best_plan(List.filled_by(5, i => tally(i + 1, marks[i].0.shape(), marks[i].1, marks[i].2)))
}

type RailLength = Int where max_holes < it <= max_length - 2
type HoleCount = Int where 0 <= it <= max_holes

test "that order holds where bars differ by a millimeter or two, and by up to 100 holes" (
  shortest: RailLength,
  made: [(Few, Few); 2],
  wanted: [(Few, HoleCount, Few); 3],
) {
  var tallies = List<Tally>()
  for (extra, on_hand) in made {
    tallies.push(tally(tallies.size + 1, bar(shortest + extra), on_hand: on_hand))
  }

  for (extra, hole_count, needed) in wanted {
    holes = List.filled_by(hole_count, i => i + 1)
    tallies.push(tally(tallies.size + 1, bar(shortest + extra, holes), needed: needed))
  }

  expect_best_plan(tallies)
}

// ## Jobs that are too large to try every way
//
// Any plan can be turned into any other by passing pieces round in circles, from mark to mark and
// through the yard, where scrap goes and new steel comes from. So a plan is the best just if no
// such circle, however long, improves it.

// Pieces that a plan reworks. Each mark is given by its position among the tallies.
data Move { from: Int, to: Int, count: Int }

// One step in a circle, and what it adds to the outcome.
data Step { from: Int, to: Int, cost: Outcome }

const no_cost = Outcome { scrapped: 0, steel: 0, operations: 0 }

fn Outcome.plus(self, other: Outcome) -> Outcome {
  Outcome {
    scrapped: @scrapped + other.scrapped,
    steel: @steel + other.steel,
    operations: @operations + other.operations,
  }
}

fn possible_steps(tallies: [Tally], chosen: [Move]) -> List<Step> {
  yard = tallies.size
  var steps = List<Step>()
  for i, mark in tallies {
    given = chosen.sum(it => if it.from == i { it.count } else { 0 })
    if given < spare_pieces(mark) { steps.push(step(yard, i, scrapped: -1)) }
    if given > 0 { steps.push(step(i, yard, scrapped: 1)) }

    received = chosen.sum(it => if it.to == i { it.count } else { 0 })
    length = Int(mark.design.shape.length)
    if received < missing_pieces(mark) { steps.push(step(i, yard, steel: -length)) }
    if received > 0 { steps.push(step(yard, i, steel: length)) }

    for j, other in tallies {
      if spare_pieces(mark) == 0 or missing_pieces(other) == 0 { continue }
      work = fewest_operations(mark.design.shape, other.design.shape) else continue
      steps.push(step(i, j, operations: work))
      if chosen.any(it => it.from == i and it.to == j) { steps.push(step(j, i, operations: -work)) }
    }
  }

  steps
}

fn step(from: Int, to: Int, scrapped: Int = 0, steel: Int = 0, operations: Int = 0) -> Step {
  Step { from, to, cost: Outcome { scrapped, steel, operations } }
}

// This is Bellman and Ford's search. The cheapest way to reach each place stops getting cheaper,
// within as many rounds as there are places, unless some circle pays.
fn can_improve(tallies: [Tally], chosen: [Move]) -> Bool {
  steps = possible_steps(tallies, chosen)
  var cheapest = List.filled(tallies.size + 1, no_cost)
  for _ in 0..=tallies.size {
    before = copy cheapest
    for it in steps {
      cost = cheapest[it.from].plus(it.cost)
      if cost < cheapest[it.to] { cheapest[it.to] = cost }
    }

    if cheapest == before { return false }
  }

  true
}

// Numbers the marks in a random order, so that the planner can't get by on following the list.
fn expect_no_better_plan(take marks: List<Tally>, edit rng: random.Rng) {
  rng.shuffle(edit marks)
  for i in 0..marks.size { marks[i].design.mark = Mark(i + 1) }
  chosen = plan(marks).batches
    .map(it => Move { from: Int(it.from.mark) - 1, to: Int(it.to.mark) - 1, count: it.count })
  expect not can_improve(marks, chosen)
}

// Each made bar can become the wanted bar at its own place in the chain, or the next one. The next
// takes more work, since that cuts off the holes at its left end, which have to be drilled again.
fn made_link(place: Int, end_holes: Size) -> Shape {
  bar(400, List.filled_by(end_holes, i => i + 1) + [100, 150 + 4 * place])
}

fn wanted_link(place: Int, previous: Int, length: Int) -> Shape {
  holes = List.filled_by(8, i => i + 1) + [70, 100, 120 + 4 * previous, 150 + 4 * place]
  bar(length, holes.sorted())
}

test "the search for a better plan agrees with trying every way" (seed: u32) {
  var rng = random.new(seed), chosen = List<Move>()
  marks = tangled_job(edit rng, 6, most_of_each: 2)
  var spare = marks.map(spare_pieces), missing = marks.map(missing_pieces), operations = 0
  for _ in 0..rng.below(100) {
    (from, to) = (rng.below(marks.size), rng.below(marks.size))
    if spare[from] == 0 or missing[to] == 0 { continue }
    operations += fewest_operations(marks[from].design.shape, marks[to].design.shape) else continue
    spare[from] -= 1
    missing[to] -= 1
    chosen.push(Move { from, to, count: 1 })
  }

  steel = List.filled_by(marks.size, i => missing[i] * marks[i].design.shape.length).sum()
  best = all_outcomes(each_piece(marks, spare_pieces), each_piece(marks, missing_pieces)).min()
  expect can_improve(marks, chosen)
    == (best != Outcome { scrapped: spare.sum(), steel, operations })
}

test "no exchange of pieces improves a plan for up to 60 marks" (seed: u32) {
  var rng = random.new(seed)
  (mark_count, most_of_each) = (10 + rng.below(51), [1, 5, 9999][rng.below(3)])
  expect_no_better_plan(tangled_job(edit rng, mark_count, most_of_each), edit rng)
}

// Gives each of the plan's reworks and cuttings by its shapes, in an order that doesn't depend on
// marks.
fn without_marks(planned: Plan) -> List<Text> {
  var work = planned.batches.map(
    it => Text("{it.count} of {shape_key(it.from.shape)} to {shape_key(it.to.shape)}")
  )
  for it in planned.cuttings {
    pieces = it.placed(planned.shapes())
      .map(piece => "{piece.start} to {piece.end()}: {list_positions(piece.shape.holes)}")
    work.push("{it.count} of {shape_key(it.from.shape)} to {pieces.join("; ")}")
  }

  work.sorted()
}

test "a plan doesn't depend on the shapes' marks, or on their order" (seed: u32) {
  var rng = random.new(seed)
  job = if rng.below(2) == 0 {
    tangled_job(edit rng, 12, most_of_each: 3)
  } else {
    split_job(edit rng)
  }

  marks = Map.of(job, it => (shape_key(it.design.shape), it)).values()
  var others = copy marks
  rng.shuffle(edit others)
  for i in 0..others.size { others[i].design.mark = Mark.placeholder(i + 1) }
  expect without_marks(plan(others)) == without_marks(plan(marks))
}

test "a millimeter is saved by passing pieces along a chain of any length" {
  links = each(1..=40)
  made = List.filled_by(links, i => tally(i + 1, made_link(i, 8), on_hand: 3))
  wanted = List.filled_by(links + 1, i => {
    length = if i == 0 { 366 } else if i == links { 367 } else { 368 }
    tally(101 + i, wanted_link(i, i - 1, length), needed: 3)
  })

  planned = plan(made + wanted)
  expect moves(planned) == List.filled_by(links, i => "3 B{i + 1} to B{102 + i}")
  expect new_steel(planned) == 3 * 366
}

test "no exchange improves a plan whose marks form a chain, or a ring, of up to 40 links" (
  seed: u32,
) {
  var rng = random.new(seed), marks = List<Tally>()
  (places, is_ring, unevenness) = (6 + rng.below(35), rng.below(2) == 0, 1 + rng.below(3))
  for place in 0..places {
    // The short bars are far apart, so choosing which to make new moves the pieces between them.
    is_short = place == 0 or place == places - 1 or rng.below(places) == 0
    length = if is_short { 365 + rng.below(3) } else { 368 }
    wanted = wanted_link(place, (place - 1).floor_mod(places), length)
    marks.push(tally(0, wanted, needed: 2 + rng.below(unevenness)))
    if is_ring or place < places - 1 {
      marks.push(tally(0, made_link(place, rng.below(9)), on_hand: 2 + rng.below(unevenness)))
    }
  }

  expect_no_better_plan(marks, edit rng)
}
