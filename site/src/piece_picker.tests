import random
import ../../share/cutting { Placed, could_be_cut }
import ../../share/mark { Mark }
import ../../share/shape { bar }

fn lot(mark: Int, shape: Shape, count: PieceCount? = 1, start: Start? = 0) -> Lot {
  Lot { id: mark, design: Design { mark: Mark(mark), shape }, count, start }
}

fn laid_out(whole: Shape, lots: [Lot]) -> Layout {
  lay_out(whole, lots, Map.of(lots, it => (it.design.mark, it.design.shape)))
}

fn starts(layout: Layout) -> List<Int> {
  if layout is :possible(pieces) { pieces.map(it => it.start) } else { [] }
}

test "a lot's pieces lie 5 mm apart from its start, and all are listed in order along the bar" {
  lots = [lot(2, bar(1000), count: 2, start: 3000), lot(3, bar(500), start: 70)]
  expect starts(laid_out(bar(6000, [50]), lots)) == [70, 3000, 4005]
  expect starts(laid_out(bar(6000), lots)) == [0, 1005, 2010]
}

test "a bar gives 100 pieces, but no more" {
  hundred = lot(2, bar(100), count: 100)
  expect starts(laid_out(bar(12_000), [hundred])).size == 100
  expect laid_out(bar(12_000), [hundred, lot(3, bar(50))])
    == :refused("A bar gives up to 100 pieces.")
}

test "wherever pieces lay on a plain bar, their marks are enough" (seed: u32) {
  var rng = random.new(seed), placed = List<Placed>(), next = rng.below(2)
  for _ in 0..=rng.below(6) {
    length = 2 + rng.below(40)
    placed.push(Placed { start: next, shape: bar(length, [1 + rng.below(length - 1)]) })
    next += length + [5, 5, 5, 6, 30][rng.below(5)]
  }

  whole = bar(placed[placed.size - 1].end() + rng.below(2))
  rng.shuffle(edit placed)
  lots = List.filled_by(placed.size, i => lot(i + 2, placed[i].shape, start: none))
  expect could_be_cut(whole, placed) and laid_out(whole, lots) is :possible(_)
}
