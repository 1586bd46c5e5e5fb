// Cutting several pieces from one bar. The bar lies as its mark is drawn, and each piece may lie
// either way round.
import ./mark { Mark }
import ./rework { Rework, clearance }
import ./shape { Shape, is_mirror_image }

// The saw takes this many millimeters.
pub const kerf = 5

pub const max_pieces = 100

// `start` is measured from the uncut bar's left end.
pub data Piece { mark: Mark, start: Int, is_turned: Bool }

// What this many bars give, such as "4 × B2, 2 × B3".
pub fn describe(pieces: [Piece], bars: Int) -> Text {
  var totals = Map<Mark, Int>()
  for piece in pieces { totals.get_or_insert(piece.mark, 0) += bars }
  totals.map((mark, count) => "{count} × {mark.label()}").join(", ")
}

// A piece, with its shape the way round that it lies in the bar.
pub data Placed { start: Int, shape: Shape }

// `drawn` is the shape of the piece's mark.
pub fn Piece.placed(self, drawn: Shape) -> Placed {
  claim result.start == @start
  claim if @is_turned { is_mirror_image(drawn, result.shape) } else { result.shape == drawn }

  Placed { start: @start, shape: if @is_turned { drawn.turned() } else { drawn } }
}

pub fn Placed.end(self) -> Int { @start + @shape.length }

// The pieces can be in any order.
pub fn can_cut(bar: Shape, pieces: [Placed]) -> Bool {
  claim result == is_sound(bar, pieces)

  find_fault(bar, pieces) is none
}

// Why a cutting is impossible. A piece is given by its place in the list.
pub type Fault =
  | no_pieces
  | too_many_pieces
  | other_profile(piece: Size)
  | too_long(total: Int)
  | sticks_out(piece: Size)
  | too_close(first: Size, second: Size)
  | stray_hole(piece: Size, hole: Int)

pub fn find_fault(bar: Shape, pieces: [Placed]) -> Fault? {
  claim (result is none) == is_sound(bar, pieces)

  if pieces.is_empty() { return :no_pieces }
  if pieces.size > max_pieces { return :too_many_pieces }
  if pieces.find_where(it => it.shape.profile != bar.profile) is some(i) {
    return :other_profile(i)
  }

  if pieces.find_where(it => not (0 <= it.start <= bar.length - it.shape.length)) is some(i) {
    total = pieces.sum(it => it.shape.length + kerf) - kerf
    return if total > bar.length { :too_long(total) } else { :sticks_out(i) }
  }

  for i, piece in pieces {
    if pieces[..i].find_where(other => not are_apart(piece, other)) is some(j) {
      return :too_close(j, i)
    }
  }

  for i, piece in pieces {
    if bar.holes.first_where(hole => not piece.allows(hole)) is some(hole) {
      return :stray_hole(i, hole)
    }
  }

  none
}

pub fn Fault.explain(self, bar: Shape, pieces: [Piece]) -> Text {
  match self {
    :no_pieces => "A cutting has to give a piece. Record a bar that gave none as scrapped."
    :too_many_pieces => "A bar gives up to {max_pieces} pieces."
    :other_profile(i) => "The bar is {bar.profile}, and {pieces[i].mark.label()} isn't."
    :too_long(total) => "The pieces take {total} mm, with {kerf} mm for the saw between them, and the bar is {bar.length} mm long."
    :sticks_out(i) => "The {pieces[i].name()} would stick out of the {bar.length} mm bar."
    :too_close(i, j) => "The {pieces[i].name()} and the {pieces[j].name()} overlap, or don't leave {kerf} mm for the saw."
    :stray_hole(i, hole) => "The bar's hole at {hole} mm would be left in the {pieces[i].name()}, or within {clearance} mm of it."
  }
}

fn Piece.name(self) -> Text { "{@mark.label()} that begins at {@start} mm" }

// Whether one of the bar's holes is clear of this piece, or is one of its own.
fn Placed.allows(self, hole: Int) -> Bool {
  hole <= @start - clearance or hole >= @end() + clearance or @shape.holes.has(hole - @start)
}

fn are_apart(a: Placed, b: Placed) -> Bool {
  a.end() + kerf <= b.start or b.end() + kerf <= a.start
}

// The holes that the bar doesn't have yet, measured from the piece's left end as it lies.
pub fn Placed.drill(self, bar: Shape) -> List<Int> {
  // Sawing the piece out and drilling these leaves exactly its shape, as a single rework would.
  claim if is_within(bar, self) {
    cut_right = bar.length - @start - @shape.length
    steps = Rework { is_turned: false, cut_left: @start, cut_right, drill: result }
    rework.gives(bar, steps, @shape)
  }

  @shape.holes.filter(hole => not bar.holes.has(@start + hole))
}

// ## What the claims mean

pub spec fn is_sound(bar: Shape, pieces: [Placed]) -> Bool {
  1 <= pieces.size <= 100
    and (every piece in pieces { is_within(bar, piece) })
    and (every i in 0..pieces.size {
      every j in 0..pieces.size {
        (a, b) = (pieces[i], pieces[j])
        if i != j and a.start <= b.start { b.start - (a.start + a.shape.length) >= 5 }
      }
    })
}

// Whether the bar has the steel for a piece, with no part of a hole that the piece doesn't want.
spec fn is_within(bar: Shape, piece: Placed) -> Bool {
  Placed { start, shape } = piece
  shape.profile == bar.profile
    and start >= 0
    and start + shape.length <= bar.length
    and (every hole in bar.holes {
      if -20 < hole - start < shape.length + 20 { shape.holes.has(hole - start) }
    })
}
