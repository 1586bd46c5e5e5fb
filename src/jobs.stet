// The plant's jobs. Each has a parts list of its own.
import calls { Edit }
import unicode
import server/backend { Tx, User }
import ./access
import ./checking { Stage }
import ./revisions { Heading }
import ./state { Job, State }
import ./tallies

pub type JobName = state.JobName

pub data JobSummary {
  key id: Text,
  name: JobName,
  revision: Heading?,
  needed: Int,
  ready: Int,
  spare: Int,     // These pieces are to be reworked or scrapped.
  draft: Stage?,  // It's none if the draft has no changes, or if the user may not see it.
}

fn summary(db: State, user: User, id: Str, job: Job) -> JobSummary {
  number = db.revision_count(id)
  counts = tallies.for_list(db, id, db.issued_parts(id))
  JobSummary {
    id,
    name: job.name,
    revision: db.revisions.get((id, number)).map(it => revisions.heading(db, number, it)),
    needed: counts.sum(it => it.needed),
    ready: counts.sum(it => it.on_hand - it.spare()),
    spare: counts.sum(it => it.spare()),
    draft: stage_of_changes(db, user, id),
  }
}

fn stage_of_changes(db: State, user: User, id: Str) -> Stage? {
  if not access.may(user, :see_drafts) { return none }
  draft = access.draft(db, user, id, :see_drafts)
  if checking.has_changes(db, id, draft) { draft.stage } else { none }
}

// Gives the newest first.
export query list(user: User, db: State) -> List<JobSummary> {
  access.jobs(db, user).reversed().map(((id, job)) => summary(db, user, id, job))
}

export query one(user: User, db: State, id: Text) -> JobSummary {
  summary(db, user, id, access.job(db, user, id, :see_issued))
}

export mutation add(user: User, edit db: State, edit tx: Tx, name: JobName) -> Text {
  access.permit(user, :draft)
  id = tx.new_id()
  check_name_is_free(db, id, name)
  db.jobs.insert(id, Job { name })
  db.add_draft(id)
  id
}

export mutation rename(user: User, edit db: State, id: Text, change: Edit<JobName>) -> JobName {
  name = change.over(access.job(db, user, id, :draft).name)
  check_name_is_free(db, id, name)
  db.jobs.put(id, Job { name })
  name
}

fn check_name_is_free(db: State, id: Str, name: Str) {
  (holder, _) = db.jobs.find(it => it.name, unicode.name_key(name)) else return
  if holder != id { fail calls.invalid("Another job has that name.") }
}
