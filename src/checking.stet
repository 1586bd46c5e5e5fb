// Checking a draft, and issuing it to the shop as the job's next revision.
import calls { Seen }
import server/backend { Tx, User }
import ../share/changes { Change }
import ../share/mark { MarkedPart }
import ../share/plan { Plan }
import ./access
import ./account
import ./marking
import ./roles
import ./state { DraftList, Revision, State, Stock }
import ./tallies

pub type Note = state.Note
pub type Stage = state.Stage

// Stands for a whole draft as someone saw it.
pub data Version { key job_id: Text, number: Int }

// What issuing a draft would do.
pub data Proposal {
  version: Version,
  stage: Stage,
  revision: Int,
  changes: List<Change>,
  plan: Plan,
}

export query proposal(user: User, db: State, job_id: Text) -> Proposal {
  claim if succeeds {
    db.draft(job_id) is some(shown)
      and result.version == Version { job_id, number: shown.version }
      and any marked: List<MarkedPart> {
        marking.is_preview(marked, db, shown.parts)
          and changes.shows_each_difference(result.changes, db.issued_parts(job_id), marked)
          and tallies.is_plan_for(result.plan, db, job_id, marked)
      }
  }

  draft = access.draft(db, user, job_id, :see_drafts)
  parts = marking.preview(db, draft.parts)
  Proposal {
    version: Version { job_id, number: draft.version },
    stage: draft.stage,
    revision: db.revision_count(job_id) + 1,
    changes: changes.between(db.issued_parts(job_id), parts),
    plan: tallies.plan_for(db, job_id, parts),
  }
}

export query stage(user: User, db: State, job_id: Text) -> Stage {
  access.draft(db, user, job_id, :see_drafts).stage
}

pub fn has_changes(db: State, job_id: Str, draft: DraftList) -> Bool {
  draft.parts != db.issued_parts(job_id).map(it => it.part)
}

export mutation ask_for_check(user: User, edit db: State, seen: Seen<Version>) {
  draft = access.draft(db, user, seen.value.job_id, :draft)
  check_can_decide(db, draft, seen)
  db.put_draft(seen.value.job_id, DraftList {
    ..draft,
    stage: :awaiting_check(account.name_of(db, user.id)),
  })
}

export mutation send_back(user: User, edit db: State, seen: Seen<Version>, note: Note) {
  draft = access.draft(db, user, seen.value.job_id, :issue)
  check_can_decide(db, draft, seen)
  if note.is_blank() {
    fail calls.invalid("Say what needs to change.", field: "note")
  }

  sent_back = Stage.sent_back(account.name_of(db, user.id), note)
  db.put_draft(seen.value.job_id, DraftList {
    ..draft,
    version: draft.version + 1,
    stage: sent_back,
  })
}

export mutation issue(user: User, edit db: State, edit tx: Tx, seen: Seen<Version>, note: Note) {
  job_id = seen.value.job_id
  draft = access.draft(db, user, job_id, :issue)
  check_can_decide(db, draft, seen)

  parts = marking.assign(edit db, draft.parts, tx.now)
  for marked in parts {
    if not db.stock.has((job_id, marked.mark)) { db.stock.insert((job_id, marked.mark), Stock {}) }
  }

  revision = Revision { parts, note, issued_by: user.id, issued_at: tx.now }
  db.revisions.insert((job_id, db.revision_count(job_id) + 1), revision)
  db.put_draft(job_id, DraftList { parts: draft.parts, version: draft.version + 1 })
}

fn check_can_decide(db: State, draft: DraftList, seen: Seen<Version>) {
  job_id = seen.value.job_id
  if not has_changes(db, job_id, draft) {
    fail calls.invalid("This list has no changes that are waiting to be issued.")
  }

  message = "The list has changed since you saw it. Look over it again first."
  seen.check_unchanged(Version { job_id, number: draft.version }, message)
}

// Nothing calls this, but it's proved. A checker looks at a proposal in `earlier`, and issues it in
// `db`, after anyone has done anything. Unless that's refused, the shop gets the parts that they
// saw.
pub fn issues_what_was_seen(
  user: User,
  earlier: State,
  edit db: State,
  edit tx: Tx,
  job_id: Text,
  note: Note,
) -> ProofOnly<Bool> {
  proved require db.follows(earlier, job_id)
  claim if succeeds { result }

  // A checker isn't refused while the draft is as they saw it, and has something to issue.
  claim if roles.with_rank(user.role) is :checker and earlier.draft(job_id) is some(seen) {
    if (old db).draft(job_id) == seen and has_changes(old db, job_id, seen) { succeeds }
  }

  shown = proposal(user, earlier, job_id)
  issue(user, edit db, edit tx, Seen.of(shown.version), note)
  (number, issued) = (db.revision_count(job_id), db.issued_parts(job_id))
  proof_only(number == shown.revision and earlier.draft(job_id)?.parts == issued.map(it => it.part))
}
