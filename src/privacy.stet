// Proves that no query tells anyone outside the drawing office what's in a draft. Nothing calls
// this code.
import extra/data_table { Query }
import server/backend { User }
import ./account
import ./checking
import ./jobs
import ./marks
import ./parts
import ./revisions
import ./roles
import ./shop
import ./state { DraftList, State }

// Every query that takes the State, with its arguments. Add a case for each new one.
pub type Question =
  | me
  | proposal(job_id: Text)
  | stage(job_id: Text)
  | parts(job_id: Text)
  | jobs
  | job(id: Text)
  | marks(Query)
  | mark(number: Int)
  | revisions(job_id: Text)
  | revision(job_id: Text, number: Int?)
  | worklist(job_id: Text)
  | log(job_id: Text, before: Text?)

// Replacing a draft makes no difference to any reply, or to any refusal.
pub fn drafts_stay_in_the_office(
  user: User,
  edit db: State,
  changed_job: Text,
  draft: DraftList,
  question: Question,
) -> ProofOnly<Bool> fails nothing {
  claim result

  if roles.with_rank(user.role) is :drafter | :checker | :admin { return proof_only(true) }
  original = copy db
  db.put_draft(changed_job, draft)
  match question {
    :me => agree(original, db, it => account.me(user, it))
    :proposal(job_id) => agree(original, db, it => checking.proposal(user, it, job_id))
    :stage(job_id) => agree(original, db, it => checking.stage(user, it, job_id))
    :parts(job_id) => agree(original, db, it => parts.list(user, it, job_id))
    :jobs => agree(original, db, it => jobs.list(user, it))
    :job(id) => agree(original, db, it => jobs.one(user, it, id))
    :marks(query) => agree(original, db, it => marks.list(user, it, query))
    :mark(number) => agree(original, db, it => marks.one(user, it, number))
    :revisions(job_id) => agree(original, db, it => revisions.list(user, it, job_id))
    :revision(job_id, number) =>
      agree(original, db, it => revisions.contents(user, it, job_id, number))
    :worklist(job_id) => agree(original, db, it => shop.worklist(user, it, job_id))
    :log(job_id, before) => agree(original, db, it => shop.log(user, it, job_id, before))
  }
}

type Outcome<T, E> = replied(T) | refused(E)

inline fn agree<T: Owned, E>(a: State, b: State, ask: fn(State) -> T fails E) -> ProofOnly<Bool> {
  (first, second) = (outcome(a, ask), outcome(b, ask))
  proof_only(identical(first, second))
}

inline fn outcome<T: Owned, E>(db: State, ask: fn(State) -> T fails E) -> Outcome<T, E> {
  :replied(ask(db) catch refusal { return :refused(refusal) })
}
