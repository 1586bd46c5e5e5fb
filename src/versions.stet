// The rules that let a draft's version number stand for all of its parts.
part of state

// A draft can't be removed either, or it could come back with a number that it had before.
fn versions_follow_parts(before: State, after: State, reader: private_rows.Reader) -> Bool {
  after.drafts.all_changes(before.drafts, (_, old_draft, new_draft) => {
    was = old_draft?.read(reader) else return true
    now = new_draft?.read(reader) else return false
    now.version > was.version or (now.version == was.version and now.parts == was.parts)
  })
}

// ## For claims

pub spec fn State.draft(self, job_id: Str) -> DraftList? {
  @drafts.row(job_id)?.read(private_rows.read_as(drawing_office))
}

// Whether a job's draft has a higher version than in `earlier`, or else hasn't been changed or
// issued since.
pub spec fn State.follows(self, earlier: State, job_id: Str) -> Bool {
  was = earlier.draft(job_id) else return true
  now = @draft(job_id) else return false
  if now.version != was.version { return now.version > was.version }
  now.parts == was.parts
    and @revisions.count_in(:under(job_id)) == earlier.revisions.count_in(:under(job_id))
}

// Each change follows the one before it, so this covers any number of them.
pub proof fn following_carries_over(first: State, second: State, third: State, job_id: Str) {
  require second.follows(first, job_id) and third.follows(second, job_id)

  claim third.follows(first, job_id)
}

// Whether each new revision is its job's latest, has the parts that the draft had, and uses up the
// draft's version.
spec fn only_issues_drafts(before: State, after: State) -> Bool {
  every job_id: Text {
    every number: Int {
      if before.revisions.row((job_id, number)) is none
          and after.revisions.row((job_id, number)) is some(revision) {
        number == after.revisions.count_in(:under(job_id))
          and before.draft(job_id) is some(was)
          and after.draft(job_id) is some(now)
          and revision.parts.map(it => it.part) == was.parts
          and now.version > was.version
      }
    }
  }
}
