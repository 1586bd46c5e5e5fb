// Gives parts their marks.
import ../share/mark { Mark, MarkedPart, only_matching_parts_share_a_mark }
import ../share/part { Part }
import ../share/profile { IssuedProfiles }
import ../share/shape { Shape }
import ./state { IssuedMark, State, shape_key }

fn issued_mark(db: State, shape: Shape) -> Mark? {
  claim every mark: Mark { (result == mark) == db.stands_for(mark, shape) }

  db.marks.find(it => it.shape, shape_key(shape))?.0
}

// A part has to be read with these before it's saved, or it could miss its mark.
pub fn issued_profiles(db: State) -> IssuedProfiles {
  IssuedProfiles.of(db.marks.all().map(row => row.value().shape.profile))
}

// For showing a draft. Parts whose shape has never been issued share a placeholder.
pub fn preview(db: State, parts: [Part]) -> List<MarkedPart> {
  claim is_preview(result, db, parts)

  var placeholders = Map<Shape, Mark>(), marked = List<MarkedPart>()
  for done, part in parts {
    invariant marked.map(it => it.part) == parts[..done]
    invariant every it in marked { has_its_shapes_mark(db, it) }
    invariant every it in marked {
      db.stands_for(it.mark, it.part.shape)
        or any shape, mark in placeholders { mark == it.mark and shape.matches(it.part.shape) }
    }

    invariant every shape, mark in placeholders {
      shape.is_standard() and -placeholders.size <= Int(mark) < 0
    }

    invariant every a, first in placeholders {
      every b, second in placeholders { a == b or first != second }
    }

    next = Mark.placeholder(placeholders.size + 1)
    mark = issued_mark(db, part.shape) else placeholders.get_or_insert(part.shape.standard(), next)
    marked.push(MarkedPart { part, mark })
  }

  marked
}

// For issuing a draft. Each shape that has never been issued gets the next mark, for good.
pub fn assign(edit db: State, parts: [Part], now: Moment) -> List<MarkedPart> {
  claim result.map(it => it.part) == parts
  claim every it in result { db.stands_for(it.mark, it.part.shape) }
  claim only_matching_parts_share_a_mark(result)
  claim if (old db).has_one_mark_per_shape() { db.has_one_mark_per_shape() }
  claim only_adds_valid_marks(old db, db)

  var marked = List<MarkedPart>()
  for part in parts {
    mark = issued_mark(db, part.shape) else add_mark(edit db, part.shape, now)
    marked.push(MarkedPart { part, mark })
  }

  marked
}

fn add_mark(edit db: State, shape: Shape, now: Moment) -> Mark {
  proved require every mark: Mark { not db.stands_for(mark, shape) }
  claim db.stands_for(result, shape) and (old db).marks.row(result) is none
  claim if (old db).has_one_mark_per_shape() { db.has_one_mark_per_shape() }
  claim only_adds_valid_marks(old db, db)

  mark = Mark(db.marks.size() + 1)
  db.marks.insert(mark, IssuedMark { shape: shape.standard(), issued_at: now })
  mark
}

// ## What the claims mean

spec fn only_adds_valid_marks(before: State, after: State) -> Bool {
  every mark: Mark {
    if before.marks.row(mark) is none and after.marks.row(mark) is some(added) {
      mark.is_issued() and added.shape.is_standard()
    } else {
      identical(after.marks.row(mark), before.marks.row(mark))
    }
  }
}

pub spec fn is_preview(marked: [MarkedPart], db: State, parts: [Part]) -> Bool {
  marked.map(it => it.part) == parts
    and (every it in marked { has_its_shapes_mark(db, it) })
    and if db.has_valid_marks() { only_matching_parts_share_a_mark(marked) }
}

// A part has whichever mark has been issued for its shape, and otherwise a placeholder.
spec fn has_its_shapes_mark(db: State, marked: MarkedPart) -> Bool {
  (every mark: Mark {
    if db.stands_for(mark, marked.part.shape) { marked.mark == mark }
  }) and (db.stands_for(marked.mark, marked.part.shape) or not marked.mark.is_issued())
}
