// The plant's jobs. Each has a parts list of its own.
import calls { Edit }
import unicode
import server/backend { Tx, User }
import ./access
import ./checking { Stage }
import ./revisions { Heading }
import ./state { Job, State }
import ./tallies

pub type JobName = state.JobName

pub data JobSummary {
  key id: Text,
  name: JobName,
  revision: Heading?,
  needed: Int,
  ready: Int,
  spare: Int,     // These pieces are to be reworked or scrapped.
  draft: Stage?,  // It's none if the draft has no changes, or if the user may not see it.
}

// This has only what the shop may see.
fn summary(db: State, id: Str, job: Job) -> JobSummary {
  number = db.revision_count(id)
  counts = tallies.for_list(db, id, db.issued_parts(id))
  JobSummary {
    id,
    name: job.name,
    revision: db.revisions.get((id, number)).map(it => revisions.heading(db, number, it)),
    needed: counts.sum(it => it.needed),
    ready: counts.sum(it => it.on_hand - it.spare()),
    spare: counts.sum(it => it.spare()),
    draft: none,
  }
}

fn with_draft(db: State, user: User, issued: JobSummary) -> JobSummary {
  draft = access.draft(db, user, issued.id, :see_drafts)
  if not checking.has_changes(db, issued.id, draft) { return issued }
  JobSummary { ..issued, draft: draft.stage }
}

// Gives the newest first.
export query list(user: User, db: State) -> List<JobSummary> {
  issued = access.jobs(db, user).reversed().map(((id, job)) => summary(db, id, job))
  if access.may(user, :see_drafts) { issued.map(it => with_draft(db, user, it)) } else { issued }
}

export query one(user: User, db: State, id: Text) -> JobSummary {
  issued = summary(db, id, access.job(db, user, id, :see_issued))
  if access.may(user, :see_drafts) { with_draft(db, user, issued) } else { issued }
}

export mutation add(user: User, edit db: State, edit tx: Tx, name: JobName) -> Text {
  access.permit(user, :draft)
  id = tx.new_id()
  check_name_is_free(db, id, name)
  db.jobs.insert(id, Job { name })
  db.add_draft(id)
  id
}

export mutation rename(user: User, edit db: State, id: Text, change: Edit<JobName>) -> JobName {
  name = change.over(access.job(db, user, id, :draft).name)
  check_name_is_free(db, id, name)
  db.jobs.put(id, Job { name })
  name
}

fn check_name_is_free(db: State, id: Str, name: Str) {
  (holder, _) = db.jobs.find(it => it.name, unicode.name_key(name)) else return
  if holder != id { fail calls.invalid("Another job has that name.") }
}
