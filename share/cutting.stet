// Cutting several pieces from one bar. The bar lies as its mark is drawn, and each piece may lie
// either way round.
import ./mark { Mark }
import ./rework { Rework, clearance }
import ./shape { Shape, is_mirror_image }

// The saw takes this many millimeters.
pub const kerf = 5

pub const max_pieces = 100

// `start` is measured from the uncut bar's left end.
pub data Piece { mark: Mark, start: Int, is_turned: Bool }

// What this many bars give, such as "4 × B2, 2 × B3".
pub fn describe(pieces: [Piece], bars: Int) -> Text {
  var totals = Map<Mark, Int>()
  for piece in pieces { totals.get_or_insert(piece.mark, 0) += bars }
  totals.map((mark, count) => "{count} × {mark.label()}").join(", ")
}

// A piece, with its shape the way round that it lies in the bar.
pub data Placed { start: Int, shape: Shape }

// `drawn` is the shape of the piece's mark.
pub fn Piece.placed(self, drawn: Shape) -> Placed {
  claim result.start == @start
  claim if @is_turned { is_mirror_image(drawn, result.shape) } else { result.shape == drawn }

  Placed { start: @start, shape: if @is_turned { drawn.turned() } else { drawn } }
}

pub fn Placed.end(self) -> Int { @start + @shape.length }

// The pieces can be in any order.
pub fn can_cut(bar: Shape, pieces: [Placed]) -> Bool {
  claim result == is_sound(bar, pieces)

  if not (1 <= pieces.size <= max_pieces) { return false }
  if not pieces.all(piece => piece.fits(bar)) { return false }
  for i, piece in pieces {
    if not pieces[..i].all(other => are_apart(piece, other)) { return false }
  }

  true
}

fn Placed.fits(self, bar: Shape) -> Bool {
  @shape.profile == bar.profile
    and 0 <= @start <= bar.length - @shape.length
    and bar.holes.all(hole => {
      hole <= @start - clearance or hole >= @end() + clearance or @shape.holes.has(hole - @start)
    })
}

fn are_apart(a: Placed, b: Placed) -> Bool {
  a.end() + kerf <= b.start or b.end() + kerf <= a.start
}

// The holes that the bar doesn't have yet, measured from the piece's left end as it lies.
pub fn Placed.drill(self, bar: Shape) -> List<Int> {
  // Sawing the piece out and drilling these leaves exactly its shape, as a single rework would.
  claim if is_within(bar, self) {
    cut_right = bar.length - @start - @shape.length
    steps = Rework { is_turned: false, cut_left: @start, cut_right, drill: result }
    rework.gives(bar, steps, @shape)
  }

  @shape.holes.filter(hole => not bar.holes.has(@start + hole))
}

// ## What the claims mean

pub spec fn is_sound(bar: Shape, pieces: [Placed]) -> Bool {
  1 <= pieces.size <= 100
    and (every piece in pieces { is_within(bar, piece) })
    and (every i in 0..pieces.size {
      every j in 0..pieces.size {
        (a, b) = (pieces[i], pieces[j])
        if i != j and a.start <= b.start { b.start - (a.start + a.shape.length) >= 5 }
      }
    })
}

// Whether the bar has the steel for a piece, with no part of a hole that the piece doesn't want.
spec fn is_within(bar: Shape, piece: Placed) -> Bool {
  Placed { start, shape } = piece
  shape.profile == bar.profile
    and start >= 0
    and start + shape.length <= bar.length
    and (every hole in bar.holes {
      if -20 < hole - start < shape.length + 20 { shape.holes.has(hole - start) }
    })
}
