// The revisions that have been issued for a job.
import calls
import server/backend { User }
import ../share/changes { Change }
import ../share/mark { MarkedPart }
import ./access
import ./account
import ./state { Revision, State }

pub data Heading { key number: Int, note: Text, checker: Text, issued_at: Moment }

pub fn heading(db: State, number: Int, revision: Revision) -> Heading {
  Heading {
    number,
    note: revision.note,
    checker: account.name_of(db, revision.issued_by),
    issued_at: revision.issued_at,
  }
}

// Gives the newest first.
export query list(user: User, db: State, job_id: Text) -> List<Heading> {
  _ = access.job(db, user, job_id, :see_issued)
  db.revisions.all().under(job_id).reversed().map(row => heading(db, row.key().1, row.value()))
}

// `changes` are from the revision before.
pub data Contents { number: Int, changes: List<Change>, parts: List<MarkedPart> }

// With no number, this gives the latest, or none if there isn't one yet.
export query contents(user: User, db: State, job_id: Text, number: Int?) -> Contents? {
  _ = access.job(db, user, job_id, :see_issued)
  wanted = number else db.revision_count(job_id)
  if number is none and wanted == 0 { return none }
  revision =
    db.revisions.get((job_id, wanted)) else fail calls.not_found("There's no such revision.")
  earlier = db.revisions.get((job_id, wanted - 1))?.parts else []
  Contents {
    number: wanted,
    changes: changes.between(earlier, revision.parts),
    parts: revision.parts,
  }
}
