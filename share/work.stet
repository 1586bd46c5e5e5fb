// What the shop can do with pieces, and what that does to its counts.
import ./mark { Mark }
import ./part { Quantity }

pub type Operation = made | reworked(into: Mark) | scrapped

pub data Work { mark: Mark, operation: Operation, count: Quantity }

// How many more pieces of a mark there are once this work is done. Claims about counts go by this,
// so it mustn't call the two functions below.
pub spec fn Work.gain(self, mark: Mark) -> Int {
  pieces = if mark == @mark { Int(@count) } else { 0 }
  match @operation {
    :made => pieces
    :scrapped => -pieces
    :reworked(into) => (if mark == into { Int(@count) } else { 0 }) - pieces
  }
}

// The mark that has more pieces afterward.
pub fn Work.adds_to(self) -> Mark? {
  match @operation {
    :made => @mark
    :reworked(into) => into
    :scrapped => none
  }
}

// The mark that has fewer.
pub fn Work.takes_from(self) -> Mark? {
  if @operation is :made { none } else { @mark }
}

pub fn Work.describe(self) -> Text {
  pieces: Text = "{@count} × {@mark.label()}"
  match @operation {
    :made => "Made {pieces}"
    :reworked(into) => "Reworked {pieces} into {into.label()}"
    :scrapped => "Scrapped {pieces}"
  }
}
