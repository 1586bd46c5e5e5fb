// How one parts list differs from an earlier one.
import ./mark { MarkedPart }
import ./part { Part }

pub type Change =
  | added(MarkedPart)
  | changed(before: MarkedPart, after: MarkedPart)
  | removed(MarkedPart)

// The part as it was last listed.
pub fn Change.latest(self) -> MarkedPart {
  match self {
    :added(marked) | :changed(_, marked) | :removed(marked) => marked
  }
}

// A change without its marks, since a placeholder is renumbered when other parts change.
pub data PartChange { key part_id: Text, before: Part?, after: Part? }

pub fn Change.unmarked(self) -> PartChange {
  part_id = @latest().part.id
  match self {
    :added(after) => PartChange { part_id, before: none, after: after.part }
    :changed(before, after) => PartChange { part_id, before: before.part, after: after.part }
    :removed(before) => PartChange { part_id, before: before.part, after: none }
  }
}

pub fn between(earlier: [MarkedPart], later: [MarkedPart]) -> List<Change> {
  claim shows_each_difference(result, earlier, later)

  earlier_by_id = Map.of(earlier, it => (it.part.id, it))
  var changes = List<Change>()
  for done, after in later {
    invariant every change in changes { is_real(change, earlier, later) }
    invariant every it in later[..done] { has_part(earlier, it.part) or shows_coming(changes, it) }

    match earlier_by_id.get(after.part.id) {
      none => changes.push(:added(after))
      some(before) => if before.part != after.part { changes.push(:changed(before, after)) }
    }
  }

  later_ids = Set.of(later.map(it => it.part.id))
  for done, before in earlier {
    invariant every change in changes { is_real(change, earlier, later) }
    invariant every it in later { has_part(earlier, it.part) or shows_coming(changes, it) }
    invariant every it in earlier[..done] { has_id(later, it.part.id) or shows_going(changes, it) }

    if not later_ids.has(before.part.id) { changes.push(:removed(before)) }
  }

  changes
}

// ## What the claim means

// Whether the changes are all real, and leave out no part that has come, gone or been altered.
pub spec fn shows_each_difference(
  changes: [Change],
  earlier: [MarkedPart],
  later: [MarkedPart],
) -> Bool {
  (every change in changes { is_real(change, earlier, later) })
    and (every after in later {
      has_part(earlier, after.part) or shows_coming(changes, after)
    })
    and if earlier.all_distinct(it => it.part.id) {
      every before in earlier { has_part(later, before.part) or shows_going(changes, before) }
    }
}

spec fn is_real(change: Change, earlier: [MarkedPart], later: [MarkedPart]) -> Bool {
  match change {
    :added(after) => later.has(after) and not has_id(earlier, after.part.id)
    :changed(before, after) => earlier.has(before)
      and later.has(after)
      and before.part.id == after.part.id
      and before.part != after.part
    :removed(before) => earlier.has(before) and not has_id(later, before.part.id)
  }
}

spec fn shows_coming(changes: [Change], marked: MarkedPart) -> Bool {
  any change in changes {
    change is :added(after) | :changed(_, after) and after == marked
  }
}

spec fn shows_going(changes: [Change], marked: MarkedPart) -> Bool {
  any change in changes {
    change is :removed(before) | :changed(before, _) and before == marked
  }
}

spec fn has_part(list: [MarkedPart], part: Part) -> Bool {
  any it in list { it.part == part }
}

spec fn has_id(list: [MarkedPart], id: Str) -> Bool {
  any it in list { it.part.id == id }
}
