// What the shop should do with a job's pieces. src/planner.stet works it out.
import ./mark { Design }
import ./rework { Rework }

// One mark's figures. `rework_out` of its pieces become other marks, and `rework_in` pieces of
// other marks become it.
pub data Line {
  design: Design,
  needed: Size,
  on_hand: Size,
  keep: Size,
  rework_out: Size,
  scrap: Size,
  rework_in: Size,
  make: Size,
} where keep + rework_out + scrap == on_hand, keep + rework_in + make == needed

// Pieces of one mark that are to be reworked into another.
pub data Batch { from: Design, to: Design, count: Size, steps: Rework }

pub data Plan { lines: List<Line>, batches: List<Batch> }
