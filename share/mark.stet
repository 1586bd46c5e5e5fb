// A piece mark, and the shape that it stands for.
import ./part { Part }
import ./shape { Shape }

// Issued marks are numbered from 1, across the whole plant.
pub type Mark = distinct Int

// A shape gets its mark when it's first issued. Until then a draft shows a placeholder, so that
// nobody writes down a number that later goes to another shape.
pub fn Mark.placeholder(number: Int) -> Mark { Mark(-number) }

pub fn Mark.is_issued(self) -> Bool { Int(self) > 0 }

// A key for sorting, by which placeholders come last, as they will once they're issued.
pub fn Mark.order(self) -> (Bool, Int) { (not @is_issued(), Int(self).abs()) }

// What's written on the steel, such as B12.
pub fn Mark.label(self) -> Text {
  if @is_issued() { "B{Int(self)}" } else { "New {-Int(self)}" }
}

// What any search for a mark looks in. Each has its own rule for matching a word.
pub fn searched_text(mark: Mark, shape: Shape) -> Text {
  "{mark.label()} {shape.profile} {shape.length}"
}

pub data Design { mark: Mark, shape: Shape }

pub data MarkedPart { part: Part, mark: Mark }

pub fn MarkedPart.design(self) -> Design { Design { mark: @mark, shape: @part.shape.standard() } }

pub spec fn only_matching_parts_share_a_mark(parts: [MarkedPart]) -> Bool {
  every a in parts {
    every b in parts { (a.mark == b.mark) == a.part.shape.matches(b.part.shape) }
  }
}
