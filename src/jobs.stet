// The plant's jobs. Each has a parts list of its own.
import calls
import unicode
import server/backend { Tx, User }
import ./access
import ./state { DraftList, Job, State }

pub type JobName = state.JobName

pub data JobSummary { key id: Text, name: JobName }

// Gives the newest first.
export query list(user: User, db: State) -> List<JobSummary> {
  access.jobs(db, user).reversed().map(((id, job)) => JobSummary { id, name: job.name })
}

export query one(user: User, db: State, id: Text) -> JobSummary {
  JobSummary { id, name: access.job(db, user, id, :see_issued).name }
}

export mutation add(user: User, edit db: State, edit tx: Tx, name: JobName) -> Text {
  access.permit(user, :draft)
  id = tx.new_id()
  check_name_is_free(db, id, name)
  db.jobs.insert(id, Job { name })
  db.put_draft(id, DraftList {})
  id
}

fn check_name_is_free(db: State, id: Str, name: Str) {
  (holder, _) = db.jobs.find(it => it.name, unicode.name_key(name)) else return
  if holder != id {
    fail calls.invalid("Another job has that name.", field: "name")
  }
}
