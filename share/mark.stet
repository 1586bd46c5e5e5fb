// A piece mark, and the shape that it stands for.
import ./shape { Shape }

// Marks are numbered from 1, across the whole plant.
pub type Mark = distinct Int

// What's written on the steel, such as B12.
pub fn Mark.label(self) -> Text { "B{Int(self)}" }

pub data Design { mark: Mark, shape: Shape }
