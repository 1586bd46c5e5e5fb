// A job's draft list, which drafters change. The shop sees none of it until it's issued.
import calls { Edit, Seen }
import server/backend { Tx, User }
import ../share/changes { PartChange }
import ../share/mark { MarkedPart }
import ../share/part { Part, TypedPart }
import ../share/sheet
import ./access
import ./checking
import ./marking
import ./state { DraftList, State, max_parts }

export query list(user: User, db: State, job_id: Text) -> List<MarkedPart> {
  claim if succeeds {
    db.draft(job_id) is some(draft) and marking.is_preview(result, db, draft.parts)
  }

  marking.preview(db, access.draft(db, user, job_id, :see_drafts).parts)
}

export mutation add(user: User, edit db: State, edit tx: Tx, job_id: Text, typed: TypedPart) {
  var draft = access.draft(db, user, job_id, :draft)
  part = read_part(db, typed, tx.new_id())
  check_name_is_free(draft, part)
  save(edit db, job_id, draft, draft.parts + [part])
}

export mutation update(
  user: User,
  edit db: State,
  job_id: Text,
  part_id: Text,
  change: Edit<TypedPart>,
) -> TypedPart {
  draft = access.draft(db, user, job_id, :draft)
  saved = draft.parts.first_where(it => it.id == part_id)
    else fail calls.not_found("Someone has removed that part.")
  part = read_part(db, change.over(saved.typed()), part_id)
  check_name_is_free(draft, part)
  save(edit db, job_id, draft, draft.parts.map(it => if it.id == part_id { part } else { it }))
  part.typed()
}

export mutation remove(user: User, edit db: State, job_id: Text, seen: Seen<Part>) {
  draft = access.draft(db, user, job_id, :draft)
  saved = draft.parts.first_where(it => it.id == seen.value.id) else return
  seen.check_unchanged(saved)
  save(edit db, job_id, draft, draft.parts.filter(it => it.id != saved.id))
}

// Saves every row or none. A row replaces any part that has its name.
export mutation paste(
  user: User,
  edit db: State,
  edit tx: Tx,
  job_id: Text,
  text: Text,
  seen: Seen<List<Part>>,
) {
  draft = access.draft(db, user, job_id, :draft)
  rows = sheet.read_parts(text, marking.issued_profiles(db)) catch problem {
    fail calls.invalid(problem.message)
  }

  seen.check_unchanged(draft.parts)

  var by_name = Map.of(draft.parts, it => (it.name_key(), it))
  for row in rows {
    id = copy (by_name.get(row.name_key())?.id else tx.new_id())
    by_name[row.name_key()] = Part { ..row, id }
  }

  save(edit db, job_id, draft, by_name.values())
}

// Puts one part back as it was last issued.
export mutation revert(user: User, edit db: State, job_id: Text, seen: Seen<PartChange>) {
  draft = access.draft(db, user, job_id, :draft)
  part_id = seen.value.part_id
  pending = changes.between(db.issued_parts(job_id), marking.preview(db, draft.parts))
  change = pending.first_where(it => it.latest().part.id == part_id)
    else fail calls.invalid("That change has already been issued or taken back.")
  seen.check_unchanged(change.unmarked())

  issued = Map.of(db.issued_parts(job_id), it => (it.part.id, it.part))
  var parts = draft.parts.filter(it => it.id != part_id)
  if issued.get(part_id) is some(original) {
    check_name_is_free(draft, original)
    parts.push(original)
    parts.sort_by(it => issued.position(it.id) else issued.size)
  }

  save(edit db, job_id, draft, parts)
}

fn read_part(db: State, typed: TypedPart, id: Str) -> Part {
  typed.to_part(id, marking.issued_profiles(db)) catch problem {
    fail calls.invalid(problem.message, field: problem.field)
  }
}

fn check_name_is_free(draft: DraftList, part: Part) {
  key = part.name_key()
  if draft.parts.any(other => other.id != part.id and other.name_key() == key) {
    fail calls.invalid("Another part has that name.", field: "name")
  }
}

fn save(edit db: State, job_id: Str, draft: DraftList, parts: List<Part>) {
  if parts == draft.parts { return }
  if parts.size > max_parts {
    fail calls.invalid("A job can have up to {max_parts} parts. Put the rest in another.")
  }

  // A checker's reason stays in view for as long as there are changes that it may be about.
  var changed = DraftList { ..draft, parts, version: draft.version + 1 }
  if draft.stage is :awaiting_check(_) or not checking.has_changes(db, job_id, changed) {
    changed.stage = :drafting
  }

  db.put_draft(job_id, changed)
}
