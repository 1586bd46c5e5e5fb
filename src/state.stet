// What the server saves, and the rules that it follows. Rows are held in memory, and each change is
// synced to a log on disk before the reply is sent.
part ledger
part shape_keys
part valid_marks
part versions

import unicode
import server/members
import server/private_rows { Private }
import server/saved_state
import server/store
import ../share/mark { Mark, MarkedPart, only_matching_parts_share_a_mark }
import ../share/part { Part, list_positions }
import ../share/shape { Shape }
import ../share/work { Work }
import ./roles { Role }

// A form shows the message that follows each `where`.
pub type UserName = Text
  where not it.is_blank() and it.char_count() <= 100, "Enter a name of up to 100 characters."

pub type JobName = Text
  where not it.is_blank() and it.char_count() <= 80, "Name the job, in up to 80 characters."

pub data Job { name: JobName }

pub data JobIndexes { name: store.Index<Text> }

pub JobIndexes is store.Indexes<Text, Job> {
  fn add_keys(edit self, _id: Text, job: Job) { @name.add_unique(unicode.name_key(job.name)) }
}

// A plan compares each spare mark with each missing one, which is why a list's size is limited.
pub const max_parts = 1_000

// Whose turn it is with a draft. The people are given by name.
pub type Stage = drafting | awaiting_check(drafter: Text) | sent_back(checker: Text, reason: Note)

// A job's parts as the drafters now have them. `version` goes up with each change to them, and
// with each of a checker's decisions.
pub data DraftList { parts: List<Part> = [], version: Int = 0, stage: Stage = :drafting }

pub type Note = Text where it.char_count() <= 500, "Keep it to 500 characters."

// A job's parts as a checker issued them.
pub data Revision { parts: List<MarkedPart>, note: Note, issued_by: Text, issued_at: Moment }

// What a mark means, and since when.
pub data IssuedMark { shape: Shape, issued_at: Moment }

pub data MarkIndexes { shape: store.Index<Text> }

// The index is unique, so matching shapes can't have two marks.
pub MarkIndexes is store.Indexes<Mark, IssuedMark> {
  fn add_keys(edit self, _mark: Mark, issued: IssuedMark) {
    @shape.add_unique(shape_key(issued.shape))
  }
}

pub type State {
  // By user id. Show these to others, and not email addresses.
  pub names: store.Table<Text, UserName> = store.Table(),
  pub jobs: store.Table<Text, Job, store.InMemory, JobIndexes> = store.Table(),  // by id
  pub drafts: store.Table<Text, Private<DraftList>> = store.Table(),             // by job id
  pub marks: store.Table<Mark, IssuedMark, store.InMemory, MarkIndexes> = store.Table(),

  // By job id and number, which counts from 1.
  pub revisions: store.Table<(Text, Int), Revision> = store.Table(),

  // By job id and the entry's id.
  pub log: store.Table<(Text, Text), Entry, store.InMemory, EntryIndexes> = store.Table(),

  // A job has a row for each mark that it has ever been issued.
  pub stock: store.Table<(Text, Mark), Stock> = store.Table(),
}

pub State is store.Tables

pub fn State.shape_of(self, mark: Mark) -> Shape {
  @marks.get(mark)?.shape else panic("an issued mark is never removed")
}

pub fn State.revision_count(self, job_id: Str) -> Int { @revisions.count_under(job_id) }

// The list that the shop is working to, which is empty until the first is issued.
pub fn State.issued_parts(self, job_id: Str) -> List<MarkedPart> {
  @revisions.get((job_id, @revision_count(job_id)))?.parts else []
}

// Drafts belong to the drawing office as a whole, and access.stet says who is in that.
pub const drawing_office = "drawing office"

pub fn State.add_draft(edit self, job_id: Str) {
  @drafts.insert(job_id, Private(drawing_office, DraftList {}))
}

pub fn State.put_draft(edit self, job_id: Str, take draft: DraftList) {
  @drafts.put(job_id, Private(drawing_office, draft))
}

pub const database = saved_state.Database<State>.new()

// Users sign in with an email address that they've shown is theirs. Their session is in a cookie.
pub const store_options: saved_state.Options = saved_state.Options {
  members: members.Options {
    token_transport: :cookie,
    names: :confirmed_emails,
    // So that an admin who leaves can be removed by another. Any admin can then demote or disable
    // the rest.
    top_role: Role.admin.rank(),
  },
}

pub State is saved_state.Stored {
  keeps_members = true
  keeps_jobs = true
  staff_role = Role.admin.rank()  // The lowest rank for an export that takes `Staff`.

  // This runs after every change, and if a rule is broken, nothing is saved. Each rule that has a
  // `proved require` is also proved of every mutation.
  fn rules(before: State, after: State, edit tx: saved_state.Tx) {
    State { names, jobs, drafts, marks, revisions, log, stock: _ } = after
    role = roles.with_rank(tx.role)

    only_own_name = names.all_changes(before.names, (member_id, _, _) => member_id == tx.user_id)
    tx.guard_rule("only an admin can set someone else's name", only_own_name or role is :admin)

    by_drafter = jobs.all_changes(before.jobs, (_, _, _) => roles.may(role, :draft))
    kept_jobs = tx.keeps_rule("only a drafter adds or renames a job", by_drafter)
    proved require kept_jobs

    reader = private_rows.read_as(drawing_office)
    same_parts = drafts.all_changes(before.drafts, (_, old_draft, new_draft) => {
      old_draft?.read(reader)?.parts == new_draft?.read(reader)?.parts
    })

    kept_parts =
      tx.keeps_rule("only a drafter changes parts", same_parts or roles.may(role, :draft))
    proved require kept_parts

    kept_versions = tx.keeps_rule(
      "a draft's version goes up when its parts change",
      versions_follow_parts(before, after, reader),
    )
    proved require kept_versions

    marks_are_fixed = marks.all_old_rows(before.marks, _ => false)
    kept_marks =
      tx.keeps_rule("a mark never changes its shape, and is never removed", marks_are_fixed)
    proved require kept_marks

    revisions_are_fixed = revisions.all_old_rows(before.revisions, _ => false)
    kept_revisions = tx.keeps_rule("an issued revision never changes", revisions_are_fixed)
    proved require kept_revisions

    may_issue = roles.may(role, :issue)
    by_checker = marks.all_changes(before.marks, (_, _, _) => may_issue)
      and revisions.all_new_values(
        before.revisions,
        it => it.issued_by,
        id => id == tx.user_id and may_issue,
      )
    kept_issuers = tx.keeps_rule("only a checker issues, and in their own name", by_checker)
    proved require kept_issuers

    log_is_fixed = log.all_old_rows(before.log, _ => false)
    kept_log = tx.keeps_rule("a log entry is never changed or removed", log_is_fixed)
    proved require kept_log

    may_record = roles.may(role, :record)
    by_worker =
      log.all_new_values(before.log, it => it.worker_id, id => id == tx.user_id and may_record)
    kept_workers =
      tx.keeps_rule("only a shop worker records work, and in their own name", by_worker)
    proved require kept_workers

    if not tx.skips_proof {
      // The marks' index and `invariants` guard this, and refuse to start on rows that break it.
      proved require if before.has_valid_marks() { after.has_valid_marks() }

      // checking.issues_what_was_seen rests on these.
      proved require every job_id: Text { after.follows(before, job_id) }
      proved require only_issues_drafts(before, after)

      // `invariants` guards this too, and refuses to start on counts that break it.
      proved require stock_follows_log(before, after)

      // shop.record goes by the turnover to tell whether a screen has missed any work.
      proved require turnover_shows_moves(before, after)
    }
  }

  // These are true of all the rows. They're tested at every change, and when a new build starts.
  fn invariants(before: State, after: State, edit checks: saved_state.Checks) {
    State { marks, revisions, log, .. } = after

    from_b1 = marks.all_changes(before.marks, (mark, _, _) => mark.is_issued())
    kept_from_b1 = checks.keeps_rule("no issued mark is a placeholder", from_b1)
    proved require kept_from_b1

    marks_fit = revisions.all_changes(before.revisions, (_, _, revision) => {
      issued = revision else return true
      issued.parts.all(it => marks.get(it.mark)?.shape == it.part.shape.standard())
    })

    checks.guard_rule("an issued part has its mark's shape", marks_fit)

    ids_differ = revisions.all_changes(before.revisions, (_, _, revision) => {
      issued = revision else return true
      Set.of(issued.parts.map(it => it.part.id)).size == issued.parts.size
    })

    checks.guard_rule("no two parts of a revision have the same id", ids_differ)

    checks.guard_rule("a count is what the log adds up to", has_no_unexplained_moves(before, after))

    in_own_log = log.all_changes(before.log, ((job_id, _), _, row) => {
      entry = row else return true
      entry.job_id == job_id
    })

    kept_own_log = checks.keeps_rule("an entry is in its own job's log", in_own_log)
    proved require kept_own_log

    kept_undos =
      checks.keeps_rule("an undo reverses work that its job recorded", undos_match(before, after))
    proved require kept_undos
  }
}
