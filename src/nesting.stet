// Cuts further pieces from bars that the plan already takes one piece from.
import ../share/cutting { Piece, Placed, kerf }
import ../share/mark { Design }
import ../share/plan { Batch, Cutting }
import ../share/rework { Rework, clearance }
import ../share/shape { Length, Shape }

// A mark, and how many of it would still be made new.
pub data Shortage { design: Design, count: Size }

// Cuts what it can of the shortages from the rest of a batch's bars, and takes that off their
// counts. Returns the cuttings that give several pieces, and the batch's other bars stay as they
// were.
//
// `fitting` has the positions of the shortages to try, longest first. None that's left is longer
// than the batch's own piece, or the planner would have chosen that one. So a piece that finds no
// room was kept out by pieces that are each at least as long, and it's never worth taking one out
// again.
pub fn fill(
  batch: Batch,
  fitting: [Size],
  edit shortages: List<Shortage>,
  pieces_per_bar: Int,
) -> List<Cutting> {
  if fitting.all(at => shortages[at].count == 0) { return [] }
  bar = batch.from.shape
  var first = Nest { count: batch.count, offcuts: [Placed { start: 0, shape: bar }] }
  first.cut(bar, 0, batch.to, batch.steps)

  var waiting: List<Nest> = [first], cuttings = List<Cutting>()
  while waiting.pop() is some(popped) {
    var nest = popped
    while nest.tried < fitting.size {
      edit shortage = shortages[fitting[nest.tried]]
      if nest.take_all(bar, edit shortage, pieces_per_bar) is some(others) { waiting.push(others) }
      nest.tried += 1
    }

    if nest.pieces.size > 1 {
      pieces = nest.pieces.sorted_by(it => it.start)
      cuttings.push(Cutting { from: batch.from, count: nest.count, pieces })
    }
  }

  cuttings
}

// Bars that are cut alike so far. They're planned together, since there can be millions. `tried`
// counts the shortages that they've been offered.
data Nest { count: Size, pieces: List<Piece> = [], offcuts: List<Placed>, tried: Size = 0 }

// Adds pieces of one mark until there's no more room or need. If the last of them are too few to go
// round, this keeps the bars that get one, and returns the others.
fn Nest.take_all(edit self, bar: Shape, edit shortage: Shortage, pieces_per_bar: Int) -> Nest? {
  var others: Nest? = none, at = 0
  while shortage.count > 0 and @pieces.size < pieces_per_bar and at < @offcuts.size {
    steps = rework.find(@offcuts[at].shape, shortage.design.shape) else {
      at += 1
      continue
    }

    if shortage.count < @count {
      others = Nest { ..self, count: @count - shortage.count }
      @count = shortage.count
    }

    @cut(bar, at, shortage.design, steps)
    shortage.count -= @count
  }

  others
}

// Takes a piece out of one of the offcuts, and leaves what's on each side of it.
fn Nest.cut(edit self, bar: Shape, at: Size, design: Design, steps: Rework) {
  used = @offcuts.remove(at)

  // A rework turns the steel, but here that stays put and the piece is turned.
  start = used.start + (if steps.is_turned { steps.cut_right } else { steps.cut_left })
  @pieces.push(Piece { mark: design.mark, start, is_turned: steps.is_turned })

  end = start + design.shape.length
  if offcut(bar, end + kerf, used.end()) is some(right) { @offcuts.insert(at, right) }
  if offcut(bar, used.start, start - kerf) is some(left) { @offcuts.insert(at, left) }
}

// The usable steel between two positions, as a bar of its own. No piece there could use a hole at
// or beyond either end, so the ends are trimmed until they're clear of those.
fn offcut(bar: Shape, from: Int, to: Int) -> Placed? {
  var start = from, end = to
  for hole in bar.holes {
    if hole <= start { start = max(start, hole + clearance) }
  }

  for _, hole in reverse bar.holes {
    if hole >= end { end = min(end, hole - clearance) }
  }

  length = try Length.of(end - start)
  holes = bar.holes.filter(hole => start < hole < end).map(hole => hole - start)
  Placed { start, shape: Shape { profile: bar.profile, length, holes } }
}
