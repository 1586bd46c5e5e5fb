// Who may see and do what. Queries and mutations get their rows from these functions, and don't
// test the user themselves.
import calls
import server/backend { User }
import server/private_rows
import server/store
import ../share/mark { Design, Mark }
import ./roles { Action }
import ./state { DraftList, IssuedMark, Job, State, drawing_office }

pub fn may(user: User, action: Action) -> Bool { roles.may(roles.with_rank(user.role), action) }

pub fn permit(user: User, action: Action) {
  if not may(user, :see_issued) { fail calls.forbidden(refusal(:see_issued)) }
  if not may(user, action) { fail calls.forbidden(refusal(action)) }
}

table refusal(action: Action) -> Str {
  :see_issued    => "You've joined. Now ask an admin to give you a role."
  :see_drafts    => "The shop sees a list once a checker has issued it."
  :draft         => "Only a drafter can change a job or its parts."
  :issue         => "Only a checker can issue a list or send it back."
  :record        => "Only a shop worker can record pieces."
  :manage_people => "Only an admin can do that."
}

// The jobs that the user may see, with their ids.
pub fn jobs(db: State, user: User) -> List<(Text, Job)> {
  permit(user, :see_issued)
  db.jobs.all().to_list().filter(((id, _)) => may_see_job(db, user, id))
}

pub fn job(db: State, user: User, id: Str, action: Action) -> Job {
  permit(user, action)
  if not may_see_job(db, user, id) { fail no_such_job() }
  db.jobs.get(id) else fail no_such_job()
}

fn may_see_job(db: State, user: User, id: Str) -> Bool {
  may(user, :see_drafts) or db.revision_count(id) > 0
}

// This is the only way for a query or a mutation to look inside a draft.
pub fn draft(db: State, user: User, job_id: Str, action: Action) -> DraftList {
  claim if succeeds { roles.with_rank(user.role) is :drafter | :checker | :admin }
  claim if succeeds { db.draft(job_id) == result }

  permit(user, action)
  permit(user, :see_drafts)
  stored = db.drafts.get(job_id) else fail no_such_job()
  stored.read(private_rows.read_as(drawing_office))
    else panic("put_draft gives each draft that owner")
}

fn no_such_job() -> calls.CallError { calls.not_found("There's no such job.") }

// Leaves out the drafts, unless the user may see them. privacy.stet can't follow a loop that's
// given the drafts, so give it this. A table's copy shares its rows.
pub fn visible_state(db: State, user: User) -> State {
  var snapshot = copy db
  if not may(user, :see_drafts) { snapshot.drafts = store.Table() }
  snapshot
}

pub fn designs(db: State, user: User) -> List<Design> {
  claim if succeeds { result.all_distinct(design => design.mark) }
  claim if succeeds {
    every it in result { db.marks.row(it.mark)?.shape == it.shape }
  }

  claim if succeeds {
    every mark: Mark {
      if db.marks.row(mark) is not none {
        any it in result { it.mark == mark }
      }
    }
  }

  permit(user, :see_issued)
  db.marks.all().map(row => Design { mark: row.key(), shape: row.value().shape })
}

pub fn issued_mark(db: State, user: User, mark: Mark) -> IssuedMark {
  permit(user, :see_issued)
  db.marks.get(mark) else fail calls.not_found("That mark has never been issued.")
}
