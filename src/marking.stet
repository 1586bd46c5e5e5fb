// Gives parts their marks.
import ../share/mark { Mark, MarkedPart, only_matching_parts_share_a_mark }
import ../share/part { Part }
import ../share/shape { Shape }
import ./state { IssuedMark, State, shape_key }

fn issued_mark(db: State, shape: Shape) -> Mark? {
  claim every mark: Mark { (result == mark) == stands_for(db, mark, shape) }

  db.marks.find(it => it.shape, shape_key(shape))?.0
}

// For showing a draft. Parts whose shape has never been issued share a placeholder.
pub fn preview(db: State, parts: [Part]) -> List<MarkedPart> {
  claim result.map(it => it.part) == parts
  claim every it in result { has_its_shapes_mark(db, it) }
  claim if db.has_valid_marks() { only_matching_parts_share_a_mark(result) }

  var placeholders = Map<Shape, Mark>(), marked = List<MarkedPart>()
  for done, part in parts {
    invariant marked.map(it => it.part) == parts[..done]
    invariant every it in marked { has_its_shapes_mark(db, it) }
    invariant every it in marked {
      stands_for(db, it.mark, it.part.shape)
        or any shape, mark in placeholders { mark == it.mark and shape.matches(it.part.shape) }
    }

    invariant every shape, mark in placeholders {
      shape.is_standard() and -placeholders.size <= Int(mark) < 0
    }

    invariant every a, first in placeholders {
      every b, second in placeholders { a == b or first != second }
    }

    next = Mark.placeholder(placeholders.size + 1)
    mark = issued_mark(db, part.shape) else placeholders.get_or_insert(part.shape.standard(), next)
    marked.push(MarkedPart { part, mark })
  }

  marked
}

// For issuing a draft. Each shape that has never been issued gets the next mark, for good.
pub fn assign(edit db: State, parts: [Part], now: Moment) -> List<MarkedPart> {
  claim result.map(it => it.part) == parts
  claim every it in result { stands_for(db, it.mark, it.part.shape) }
  claim only_matching_parts_share_a_mark(result)
  claim if (old db).has_valid_marks() { db.has_valid_marks() }
  claim only_adds_marks(old db, db)

  var marked = List<MarkedPart>()
  for done, part in parts {
    invariant marked.map(it => it.part) == parts[..done]
    invariant every it in marked { stands_for(db, it.mark, it.part.shape) }
    invariant only_matching_parts_share_a_mark(marked)
    invariant if (old db).has_valid_marks() { db.has_valid_marks() }
    invariant only_adds_marks(old db, db)

    mark = issued_mark(db, part.shape) else add_mark(edit db, part.shape, now)
    marked.push(MarkedPart { part, mark })
  }

  marked
}

fn add_mark(edit db: State, shape: Shape, now: Moment) -> Mark {
  claim stands_for(db, result, shape) and (old db).marks.row(result) is none
  claim if (old db).has_valid_marks() { db.has_valid_marks() }
  claim only_adds_marks(old db, db)

  mark = Mark(db.marks.size() + 1)
  db.marks.insert(mark, IssuedMark { shape: shape.standard(), issued_at: now })
  mark
}

// ## What the claims mean

spec fn only_adds_marks(before: State, after: State) -> Bool {
  every mark: Mark {
    before.marks.row(mark) is none or identical(after.marks.row(mark), before.marks.row(mark))
  }
}

// Whether this mark has been issued for this shape, either way round.
spec fn stands_for(db: State, mark: Mark, shape: Shape) -> Bool {
  db.marks.row(mark) is some(issued) and issued.shape.matches(shape)
}

// A part has whichever mark has been issued for its shape, and otherwise a placeholder.
spec fn has_its_shapes_mark(db: State, marked: MarkedPart) -> Bool {
  (every mark: Mark {
    if stands_for(db, mark, marked.part.shape) { marked.mark == mark }
  }) and (stands_for(db, marked.mark, marked.part.shape) or not marked.mark.is_issued())
}
