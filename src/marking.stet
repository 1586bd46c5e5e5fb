// Gives parts their marks.
import ../share/mark { Mark, MarkedPart }
import ../share/part { Part }
import ../share/shape { Shape }
import ./state { IssuedMark, State, shape_key }

fn issued_mark(db: State, shape: Shape) -> Mark? {
  db.marks.find(it => it.shape, shape_key(shape))?.0
}

// For showing a draft. Parts whose shape has never been issued share a placeholder.
pub fn preview(db: State, parts: [Part]) -> List<MarkedPart> {
  var placeholders = Map<Shape, Mark>(), marked = List<MarkedPart>()
  for part in parts {
    next = Mark.placeholder(placeholders.size + 1)
    mark = issued_mark(db, part.shape) else placeholders.get_or_insert(part.shape.standard(), next)
    marked.push(MarkedPart { part, mark })
  }

  marked
}

// For issuing a draft. Each shape that has never been issued gets the next mark, for good.
pub fn assign(edit db: State, parts: [Part], now: Moment) -> List<MarkedPart> {
  for part in parts {
    if issued_mark(db, part.shape) is none {
      db.marks.insert(Mark(db.marks.size() + 1), IssuedMark {
        shape: part.shape.standard(),
        issued_at: now,
      })
    }
  }

  preview(db, parts)
}
