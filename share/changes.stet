// How one parts list differs from an earlier one.
import ./mark { MarkedPart }
import ./part { Part }

pub type Change =
  | added(MarkedPart)
  | changed(before: MarkedPart, after: MarkedPart)
  | removed(MarkedPart)

// The part as it was last listed.
pub fn Change.latest(self) -> MarkedPart {
  match self {
    :added(marked) | :changed(_, marked) | :removed(marked) => marked
  }
}

// A change without its marks, since a placeholder is renumbered when other parts change.
pub data PartChange { key part_id: Text, before: Part?, after: Part? }

pub fn Change.unmarked(self) -> PartChange {
  part_id = @latest().part.id
  match self {
    :added(after) => PartChange { part_id, before: none, after: after.part }
    :changed(before, after) => PartChange { part_id, before: before.part, after: after.part }
    :removed(before) => PartChange { part_id, before: before.part, after: none }
  }
}

pub fn between(earlier: [MarkedPart], later: [MarkedPart]) -> List<Change> {
  earlier_by_id = Map.of(earlier, it => (it.part.id, it))
  var changes = List<Change>()
  for after in later {
    match earlier_by_id.get(after.part.id) {
      none => changes.push(:added(after))
      some(before) => if before.part != after.part { changes.push(:changed(before, after)) }
    }
  }

  later_ids = Set.of(later.map(it => it.part.id))
  for before in earlier {
    if not later_ids.has(before.part.id) { changes.push(:removed(before)) }
  }

  changes
}
