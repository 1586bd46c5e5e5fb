import ./rework { Sketch }
import ./shape { bar }

fn at(start: Int, shape: Shape, is_turned: Bool = false) -> Placed {
  Piece { mark: Mark(1), start, is_turned }.placed(shape)
}

test "neighbors are 5 mm apart, in whichever order they're given" {
  (first, second) = (at(0, bar(7000)), at(7005, bar(4000)))
  expect can_cut(bar(12_000), [first, second]) and can_cut(bar(12_000), [second, first])
  expect not can_cut(bar(12_000), [first, at(each(0, 100, 7000, 7004), bar(4000))])
}

test "a piece lies within the bar, and has its profile" {
  expect can_cut(bar(12_000), [at(each(0, 1, 7999, 8000), bar(4000))])
  expect not can_cut(bar(12_000), [at(0, bar(4000, profile: "HEA200"))])
}

test "a piece can't stick out, however far" {
  start = each(-1, 8001, Int.min_value(), Int.max_value())
  expect not can_cut(bar(12_000, [50]), [at(0, bar(10)), at(start, bar(4000))])
}

test "a bar gives from 1 to 100 pieces" {
  count = each(0, 1, 100, 101)
  expect can_cut(bar(12_000), List.filled_by(count, i => at(105 * i, bar(100))))
    == (count is 1 | 100)
}

test "a hole that one piece uses has to be 20 mm clear of its neighbor" {
  holed = at(0, bar(1000, [10]), is_turned: true)
  expect can_cut(bar(2010, [990]), [holed, at(1010, bar(1000))])
  expect not can_cut(bar(2010, [990]), [holed, at(1009, bar(1000))])
  expect not can_cut(bar(2010, [990]), [at(0, bar(1000, [10])), at(1010, bar(1000))])
}

test "drilling is measured from the piece's left end as it lies, and leaves out old holes" {
  expect at(6010, bar(5990, [50, 120]), is_turned: true).drill(bar(12_000, [50, 11_950])) == [5870]
}

test "a fault names the piece that's to blame" {
  (first, whole) = (at(0, bar(4000)), bar(12_000, [9000]))
  expect find_fault(whole, [first, at(4005, bar(4000, profile: "HEA200"))]) == :other_profile(1)
  expect find_fault(whole, [first, at(4005, bar(7996))]) == :too_long(12_001)
  expect find_fault(whole, [first, at(4006, bar(7995))]) == :sticks_out(1)
  expect find_fault(whole, [at(5000, bar(10)), first, at(4004, bar(10))]) == :too_close(1, 2)
  expect find_fault(whole, [first, at(4981, bar(4000))]) == :stray_hole(1, 9000)
}

test "two plain halves can't be cut from a bar with a hole near each end, wherever they lie" {
  for first in 0..=15 {
    for second in first + 5995..=6010 {
      expect not can_cut(bar(12_000, [50, 11_950]), [at(first, bar(5990)), at(second, bar(5990))])
    }
  }
}

// ## Against a plain version

// Marks each millimeter that a piece or its saw cut takes, and looks at each hole.
pub fn could_be_cut(whole: Shape, pieces: [Placed]) -> Bool {
  var is_taken = List.filled(whole.length + 5, false)
  for Placed { start, shape } in pieces {
    if shape.profile != whole.profile or start < 0 or start + shape.length > whole.length {
      return false
    }

    for millimeter in start..start + shape.length + 5 {
      if is_taken[millimeter] { return false }
      is_taken[millimeter] = true
    }

    for hole in whole.holes {
      is_clear = start - hole >= 20 or hole - (start + shape.length) >= 20
      if not is_clear and not shape.holes.any(own => start + own == hole) { return false }
    }
  }

  1 <= pieces.size <= 100
}

type Start = Int where -5 <= it <= 400

test "a cutting is allowed just if the plain version allows it" (
  holed: Sketch,
  first: (Start, Sketch, Bool),
  second: (Start, Sketch, Bool),
) {
  whole = bar(400, holed.shape().holes)
  pieces = [first, second].map(it => at(it.0, it.1.shape(), is_turned: it.2))
  expect can_cut(whole, pieces) == could_be_cut(whole, pieces)
}
