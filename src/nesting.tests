import random
import ../share/cutting { could_be_cut }
import ../share/plan { Plan }
import ../share/rework { fewest_operations }
import ../share/shape { bar }
import ./planner
import ./sample_jobs { new_steel, split_job, tally }

// The bars are B1, and the wanted shapes are B2 and so on.
fn plan_for(made: Shape, on_hand: Size, wanted: [(Shape, Size)]) -> Plan {
  needs = List.filled_by(wanted.size, i => tally(i + 2, wanted[i].0, needed: wanted[i].1))
  planner.plan([tally(1, made, on_hand: on_hand)] + needs)
}

fn layouts(planned: Plan) -> List<Text> {
  planned.cuttings.map(it => {
    pieces = it.pieces.map(piece => {
      "{piece.mark.label()} at {piece.start}{if piece.is_turned { " turned" } else { "" }}"
    })

    "{it.count} × {pieces.join(", ")}"
  })
}

// How many are scrapped, and how many are made new.
fn losses(planned: Plan) -> (Int, Int) {
  (planned.lines.sum(it => it.scrap), planned.lines.sum(it => it.make))
}

test "four beams give eight halves" {
  planned = plan_for(bar(12_000), 4, [(bar(5900), 8)])
  expect layouts(planned) == ["4 × B2 at 0, B2 at 5905"] and planned.batches == []
  expect planned.lines.map(it => (it.rework_out, it.rework_in)) == [(4, 0), (0, 8)]
}

test "only as many bars give a second piece as need to" {
  planned = plan_for(bar(12_000), 4, [(bar(5900), 5)])
  expect layouts(planned) == ["1 × B2 at 0, B2 at 5905"]
  expect planned.batches.map(it => it.count) == [3] and losses(planned) == (0, 0)
}

test "the saw takes 5 mm between pieces, and nothing at the bar's ends" {
  expect layouts(plan_for(bar(12_005), 1, [(bar(6000), 2)])) == ["1 × B2 at 0, B2 at 6005"]
  short = plan_for(bar(12_004), 1, [(bar(6000), 2)])
  expect layouts(short) == [] and losses(short) == (0, 1)
}

test "a bar gives 100 pieces at most" {
  planned = plan_for(bar(12_000), 1, [(bar(100), 120)])
  expect planned.cuttings.map(it => it.pieces.size) == [100] and losses(planned) == (0, 20)
}

test "a hole between two pieces is 20 mm clear of each" {
  expect layouts(plan_for(bar(12_000, [6000]), 1, [(bar(5980), 2)])) == ["1 × B2 at 0, B2 at 6020"]
  expect losses(plan_for(bar(12_000, [6000]), 1, [(bar(5981), 2)])) == (1, 2)
}

test "a piece is turned to use an old hole" {
  expect layouts(plan_for(bar(12_000, [50, 11_950]), 1, [(bar(5990, [50]), 2)]))
    == ["1 × B2 at 0, B2 at 6010 turned"]
}

test "a piece keeps clear of the hole that its neighbor uses" {
  wanted: List<(Shape, Size)> = [(bar(1000), 1), (bar(1000, [10]), 1)]
  expect layouts(plan_for(bar(2010, [990]), 1, wanted)) == ["1 × B3 at 0 turned, B2 at 1010"]
  short = plan_for(bar(2009, [990]), 1, wanted)
  expect layouts(short) == [] and short.lines.map(it => it.make) == [0, 1, 0]
}

test "bars that give the same pieces are one cutting, whichever piece each began with" {
  planned = plan_for(bar(12_000), 2, [(bar(5900), 1), (bar(5900, [50]), 1), (bar(5800), 2)])
  expect planned.cuttings.size == 2
  alike = plan_for(bar(2010, [990]), 3, [(bar(1000), 3), (bar(1000, [10]), 3)])
  expect layouts(alike) == ["3 × B3 at 0 turned, B2 at 1010"]
}

test "the longest pieces get the room" {
  planned = plan_for(bar(12_000), 1, [(bar(1500), 2), (bar(4000), 1), (bar(7000), 1)])
  expect layouts(planned) == ["1 × B4 at 0, B3 at 7005"] and new_steel(planned) == 3000
}

test "bars that are still needed aren't cut" {
  planned =
    planner.plan([tally(1, bar(12_000), needed: 2, on_hand: 3), tally(2, bar(3000), needed: 5)])
  expect layouts(planned) == ["1 × B2 at 0, B2 at 3005, B2 at 6010"]
  expect planned.lines.map(it => (it.keep, it.make)) == [(2, 0), (0, 2)]
}

test "the two beams that are left over give all ten stubs" {
  wanted: List<(Shape, Size)> = [(bar(11_800, [50, 120, 11_680, 11_750]), 10), (bar(300, [50]), 10)]
  planned = plan_for(bar(12_000, [50, 11_950]), 12, wanted)
  expect layouts(planned) == ["2 × B3 at 0, B3 at 305, B3 at 610, B3 at 915, B3 at 11700 turned"]
  expect planned.batches.map(it => it.count) == [10] and losses(planned) == (0, 0)
}

// ## Against the rules, tried at every millimeter

// What lies in each spare bar, including those that are scrapped.
fn spare_bars(planned: Plan) -> List<(Shape, List<Placed>)> {
  var bars = planned.cuttings.map(it => (it.from.shape, it.placed(planned.shapes())))
  for it in planned.batches {
    bars.push(
      (it.steps.laid(it.from.shape), [Placed { start: it.steps.cut_left, shape: it.to.shape }])
    )
  }

  for line in planned.lines {
    if line.scrap > 0 { bars.push((line.design.shape, [])) }
  }

  bars
}

// Whether a piece fits anywhere, once pieces that add up to less than it have been taken out.
fn could_gain(whole: Shape, pieces: [Placed], wanted: Shape, pieces_per_bar: Int) -> Bool {
  for shape in [copy wanted, wanted.turned()] {
    for start in 0..=whole.length - shape.length {
      added = Placed { start, shape }
      var staying = pieces.filter(it => it.end() + 5 <= start or added.end() + 5 <= it.start)
      staying.sort_by(it => -it.shape.length)
      staying.truncate(pieces_per_bar - 1)
      lost = pieces.sum(it => Int(it.shape.length)) - staying.sum(it => Int(it.shape.length))
      if lost < shape.length and could_be_cut(whole, staying + [added]) { return true }
    }
  }

  false
}

test "no piece is made new that a spare bar has room for, or could give in place of less" (
  seed: u32,
) {
  var rng = random.new(seed)
  pieces_per_bar = [2, 3, 100, 100][rng.below(4)]
  planned = planner.plan(split_job(edit rng), pieces_per_bar: pieces_per_bar)
  for (whole, pieces) in spare_bars(planned) {
    expect pieces.size <= pieces_per_bar and (pieces.is_empty() or could_be_cut(whole, pieces))
    for line in planned.lines {
      expect line.make == 0 or not could_gain(whole, pieces, line.design.shape, pieces_per_bar)
    }
  }
}

test "a plan is never worse than the best that takes one piece from each bar" (seed: u32) {
  var rng = random.new(seed)
  tallies = split_job(edit rng)
  (planned, single) = (planner.plan(tallies), planner.plan(tallies, pieces_per_bar: 1))
  expect losses(planned).0 <= losses(single).0 and losses(planned).1 <= losses(single).1
  expect new_steel(planned) <= new_steel(single)
  if losses(single).1 == 0 { expect planned == single }

  for it in planned.batches {
    expect it.count > 0 and it.steps.operations() == fewest_operations(it.from.shape, it.to.shape)
  }
}

test "each cutting is listed once, with its pieces in order, and packed left if it's plain" (
  seed: u32,
) {
  var rng = random.new(seed)
  planned = planner.plan(split_job(edit rng))
  kinds = planned.cuttings.map(it => (it.from.mark, it.pieces.map(piece => piece.mark).sorted()))
  expect Set.of(kinds).size == kinds.size
  for it in planned.cuttings {
    expect it.count > 0 and it.pieces.size > 1
    var next = 0
    for piece in it.placed(planned.shapes()) {
      expect if it.from.shape.holes.is_empty() { piece.start == next } else { piece.start >= next }
      next = piece.end() + 5
    }
  }
}
