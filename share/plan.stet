// What the shop should do with a job's pieces. src/planner.stet works it out.
import ./cutting { Piece, Placed }
import ./mark { Design, Mark }
import ./rework { Rework }
import ./shape { Shape }

// One mark's figures. `rework_out` of its pieces become other marks, and `rework_in` of it
// are cut from other marks.
pub data Line {
  design: Design,
  needed: Size,
  on_hand: Size,
  keep: Size,
  rework_out: Size,
  scrap: Size,
  rework_in: Size,
  make: Size,
} where keep + rework_out + scrap == on_hand, keep + rework_in + make == needed

// Pieces of one mark that are to be reworked into another.
pub data Batch { from: Design, to: Design, count: Size, steps: Rework }

// Bars of one mark that each give several pieces, which are in order along the bar. The plan's
// lines have the pieces' shapes.
pub data Cutting { from: Design, count: Size, pieces: List<Piece> }

pub data Plan { lines: List<Line>, batches: List<Batch>, cuttings: List<Cutting> }

pub type Shapes = Map<Mark, Shape>

pub fn Plan.shapes(self) -> Shapes {
  claim every mark, shape in result {
    any line in @lines { line.design == Design { mark, shape } }
  }

  Map.of(@lines, line => (line.design.mark, line.design.shape))
}

pub fn Cutting.placed(self, shapes: Shapes) -> List<Placed> {
  @pieces.map(it => it.placed(shapes.get(it.mark) else panic("each piece's mark has a line")))
}
