// What the shop can do with pieces, and what that does to its counts.
import ./cutting { Piece }
import ./mark { Mark }

// In a cutting, each bar gives all of the pieces.
pub type Operation = made | reworked(into: Mark) | scrapped | cut(pieces: List<Piece>)

// A cutting can be of all the bars on hand, which may be more than one part's quantity.
pub type Count = Int where it >= 1, "Enter a number of 1 or more."

pub data Work { mark: Mark, operation: Operation, count: Count }

// How many more pieces of a mark there are once this work is done. Claims about counts go by this,
// so it mustn't call the two functions below.
pub spec fn Work.gain(self, mark: Mark) -> Int {
  pieces = if mark == @mark { Int(@count) } else { 0 }
  match @operation {
    :made => pieces
    :scrapped => -pieces
    :reworked(into) => (if mark == into { Int(@count) } else { 0 }) - pieces
    :cut(given) => given.sum(it => if it.mark == mark { Int(@count) } else { 0 }) - pieces
  }
}

// The marks that have more pieces afterward. A mark gains `count` for each time that it's listed.
pub fn Work.adds_to(self) -> List<Mark> {
  match @operation {
    :made => [@mark]
    :reworked(into) => [into]
    :scrapped => []
    :cut(pieces) => pieces.map(it => it.mark)
  }
}

// The marks that have fewer.
pub fn Work.takes_from(self) -> List<Mark> {
  if @operation is :made { [] } else { [@mark] }
}

pub fn Work.describe(self) -> Text {
  pieces: Text = "{@count} × {@mark.label()}"
  match @operation {
    :made => "Made {pieces}"
    :reworked(into) => "Reworked {pieces} into {into.label()}"
    :scrapped => "Scrapped {pieces}"
    :cut(given) => "Cut {pieces} into {cutting.describe(given, @count)}"
  }
}
