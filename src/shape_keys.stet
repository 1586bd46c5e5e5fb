// The text by which the store looks up a shape's mark.
part of state

pub fn shape_key(shape: Shape) -> Text {
  claim result == spelling(shape.standard())

  "{shape.profile} {shape.length} {list_positions(shape.standard().holes)}"
}

// ## Why no two shapes are spelled alike

pub spec fn spelling(shape: Shape) -> [u8] {
  shape.profile.bytes + [' '] + (signed_decimal(shape.length) + [' '] + listing(shape.holes))
}

spec fn listing(holes: [Int]) -> [u8] { holes.map(at => signed_decimal(at)).join(", ") }

// Neither a profile nor a length has a space in it.
pub proof fn shapes_are_spelled_apart(a: Shape, b: Shape) {
  about spelling(a), spelling(b)
  claim if spelling(a) == spelling(b) { a == b }

  holes_are_listed_apart(a.holes, b.holes)
}

proof fn holes_are_listed_apart(a: [Int], b: [Int]) {
  claim if listing(a) == listing(b) { a == b }

  first_hole_ends_at_a_comma(a)
  first_hole_ends_at_a_comma(b)
  if a.size > 1 and b.size > 1 { holes_are_listed_apart(a[1..], b[1..]) }
}

proof fn first_hole_ends_at_a_comma(holes: [Int]) {
  claim listing(holes).is_empty() == holes.is_empty()
  claim if holes.size > 0 { listing(holes).cut(',').0 == signed_decimal(holes[0]) }
  claim if holes.size == 1 { listing(holes).cut(',').1 is none }
  claim if holes.size > 1 {
    listing(holes).cut(',').1 == some([' '] + listing(holes[1..]))
  }

  if holes.size > 1 {
    prove listing(holes) == signed_decimal(holes[0]) + [','] + ([' '] + listing(holes[1..]))
  }

  if holes.size > 0 {
    cut_join(signed_decimal(holes[0]), ',', [' '] + listing(holes[1..]))
  }
}
