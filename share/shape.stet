// The shape of a bar, and when two shapes count as the same.
import ./profile { Profile }

pub const max_length = 50_000
pub const max_holes = 100

// Lengths and positions are in millimeters, and a position is measured from the left end.
pub type Length = Int where 1 <= it <= max_length

pub data Shape { profile: Profile, length: Length, holes: List<Int> }
  where holes.size <= max_holes, holes.all(hole => 0 < hole < length), is_ascending(holes)

pub fn is_ascending(positions: [Int]) -> Bool {
  claim result == (every i in 1..positions.size { positions[i - 1] < positions[i] })

  for i in 1..positions.size {
    if positions[i - 1] >= positions[i] { return false }
  }

  true
}

// The same bar, turned end for end.
pub fn Shape.turned(self) -> Shape {
  claim is_mirror_image(self, result)

  Shape { profile: @profile, length: @length, holes: @holes.reversed().map(hole => @length - hole) }
}

// The bar as its mark shows it, which is the way round that has its holes nearer the left end.
pub fn Shape.standard(self) -> Shape {
  claim result.matches(self) and result.is_standard()

  turned = @turned()
  if turned.holes < @holes { turned } else { self }
}

// Each hole is as far from the left end of one bar as its twin is from the right end of the other.
pub spec fn is_mirror_image(a: Shape, b: Shape) -> Bool {
  a.profile == b.profile
    and a.length == b.length
    and a.holes.size == b.holes.size
    and (every i in 0..a.holes.size { b.holes[i] + a.holes[a.holes.size - 1 - i] == a.length })
}

// Whether two bars are identical, or would be if one were turned end for end.
pub spec fn Shape.matches(self, other: Shape) -> Bool {
  opaque
  self == other or is_mirror_image(self, other)
}

pub spec fn Shape.is_standard(self) -> Bool { @holes == standard_holes(self) }

// A mark goes by the standard shape, so this says which parts share one.
pub proof fn only_matching_bars_share_a_standard_shape(a: Shape, b: Shape) {
  claim (a.standard() == b.standard()) == a.matches(b)
}

// ## Why two bars that match a third match each other

spec fn mirrored_holes(shape: Shape) -> [Int] {
  shape.holes.reversed().map(hole => shape.length - hole)
}

spec fn standard_holes(shape: Shape) -> [Int] {
  opaque
  if mirrored_holes(shape) < shape.holes { mirrored_holes(shape) } else { shape.holes }
}

pub proof fn matching_bars_have_the_same_standard_holes(a: Shape, b: Shape) {
  about a.matches(b)
  claim a.matches(b)
    == (a.profile == b.profile and a.length == b.length and standard_holes(a) == standard_holes(b))

  if a.profile == b.profile and a.length == b.length {
    prove is_mirror_image(a, b) == (mirrored_holes(a) == b.holes)
    prove is_mirror_image(a, b) == (mirrored_holes(b) == a.holes)
  }
}
