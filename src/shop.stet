// What the shop has to do for a job, and its record of what it has done.
import calls { Seen }
import json
import server/backend { Tx, User }
import ../share/cutting { Piece }
import ../share/mark { Mark }
import ../share/part { Quantity }
import ../share/plan { Plan }
import ../share/rework
import ../share/work { Count, Operation, Work }
import ./access
import ./account
import ./state { Entry, State, on_hand_changed_by }
import ./tallies

// `revision` is 0 if the job hasn't been issued. There's a pile for each of the plan's lines.
pub data Worklist { revision: Int, plan: Plan, piles: List<Pile> }

export query worklist(user: User, db: State, job_id: Text) -> Worklist {
  claim if succeeds {
    issued = db.revisions.row((job_id, result.revision))?.parts else []
    result.revision == db.revisions.count_in(:under(job_id))
      and tallies.is_plan_for(result.plan, db, job_id, issued)
      and every it in result.piles { it.job_id == job_id and it.is_current(db) }
  }

  _ = access.job(db, user, job_id, :see_issued)
  plan = tallies.plan_for(db, job_id, db.issued_parts(job_id))
  piles = plan.lines.map(line => pile(db, job_id, line.design.mark))
  Worklist { revision: db.revision_count(job_id), plan, piles }
}

// One mark's pieces, as a worker saw them. If any have come or gone since, a workmate may have
// recorded the very same pieces, and if the revision has changed, the work may no longer be wanted.
pub data Pile { job_id: Text, key mark: Mark, revision: Int, on_hand: Int, turnover: Int }

fn pile(db: State, job_id: Str, mark: Mark) -> Pile {
  Pile {
    job_id,
    mark,
    revision: db.revision_count(job_id),
    on_hand: db.on_hand(job_id, mark),
    turnover: db.turnover(job_id, mark),
  }
}

spec fn Pile.is_current(self, db: State) -> Bool {
  @revision == db.revision_count(@job_id)
    and @on_hand == db.on_hand(@job_id, @mark)
    and @turnover == db.turnover(@job_id, @mark)
}

// This takes any work that could have been done, and not only what the plan suggests, since steel
// that was cut just before a revision is no less real.
export mutation record(
  user: User,
  edit db: State,
  edit tx: Tx,
  seen: Seen<Pile>,
  operation: Operation,
  count: Count,
) {
  spec done = Work { mark: seen.value.mark, operation, count }
  claim if succeeds {
    on_hand_changed_by(old db, db, seen.value.job_id, it => done.gain(it))
  }

  // Nothing is recorded from a screen that has missed any work on the mark, or a revision.
  claim if succeeds { seen.value.is_current(old db) }

  claim if succeeds and operation is :cut(pieces) {
    is_possible_cutting(old db, seen.value.job_id, done.mark, pieces)
  }

  Pile { job_id, mark, .. } = seen.value
  _ = access.job(db, user, job_id, :record)
  check_is_on_job(db, job_id, mark)
  match operation {
    :reworked(into) => check_can_rework(db, job_id, mark, into)
    :cut(pieces) => check_can_cut(db, job_id, mark, pieces)
    :made | :scrapped => {}
  }

  work = Work { mark, operation, count }
  check_count_is_within_limit(work)
  check_is_current(db, seen)

  entry = Entry { job_id, work, worker_id: user.id, at: tx.now }
  check_has_enough_pieces(db, entry)
  db.add_entry(tx.new_id(), entry)
}

export mutation undo(user: User, edit db: State, edit tx: Tx, job_id: Text, entry_id: Text) {
  claim if succeeds {
    (old db).log.row((job_id, entry_id)) is some(undone)
      and on_hand_changed_by(old db, db, job_id, mark => -undone.gain(mark))
  }

  _ = access.job(db, user, job_id, :record)
  mistake = db.log.get((job_id, entry_id)) else fail calls.not_found("There's no such entry.")
  if mistake.undoes is not none {
    fail calls.invalid("An undo can't be undone. Record the work again.")
  }

  if is_undone(db, entry_id) { fail calls.invalid("That has already been undone.") }
  entry = Entry { job_id, work: mistake.work, undoes: entry_id, worker_id: user.id, at: tx.now }
  check_has_enough_pieces(db, entry)
  db.add_entry(tx.new_id(), entry)
}

// A cutting can be of any number of bars, and other work is limited as a part's quantity is.
fn check_count_is_within_limit(work: Work) {
  if work.operation is not :cut(_) and Quantity.of(work.count) is none {
    fail calls.invalid(quantity_message())
  }
}

// What the page's field says too. A `where` can't take its message from a constant, so this gets it
// by having Quantity refuse a number.
fn quantity_message() -> Text {
  _ = json.decode<Quantity>("0") catch refusal { return "{refusal.reason}" }
  panic("0 isn't a Quantity")
}

fn check_has_enough_pieces(db: State, entry: Entry) {
  lost = entry.takes_from()
  for mark in lost {
    on_hand = db.on_hand(entry.job_id, mark)
    count = lost.count(it => it == mark) * entry.work.count
    if on_hand < count {
      fail calls.invalid("That takes {count} of {mark.label()}, but the shop has {on_hand}.")
    }
  }
}

fn check_is_on_job(db: State, job_id: Str, mark: Mark) {
  if not db.stock.has((job_id, mark)) {
    fail calls.invalid("That mark has never been issued for this job.")
  }
}

fn check_can_rework(db: State, job_id: Str, from: Mark, into: Mark) {
  check_is_on_job(db, job_id, into)
  if from == into or rework.find(db.shape_of(from), db.shape_of(into)) is none {
    fail calls.invalid("{from.label()} can't be cut and drilled into {into.label()}.")
  }
}

fn check_can_cut(db: State, job_id: Str, from: Mark, pieces: [Piece]) {
  claim succeeds == is_possible_cutting(db, job_id, from, pieces)

  for piece in pieces { check_is_on_job(db, job_id, piece.mark) }
  if pieces.any(it => it.mark == from) {
    fail calls.invalid("{from.label()} can't be cut into {from.label()}.")
  }

  bar = db.shape_of(from)
  if cutting.find_fault(bar, placed(db, pieces)) is some(fault) {
    fail calls.invalid(fault.explain(bar, pieces))
  }
}

spec fn is_possible_cutting(db: State, job_id: Str, from: Mark, pieces: [Piece]) -> Bool {
  (every it in pieces {
    it.mark != from and db.stock.row((job_id, it.mark)) is not none
  }) and cutting.is_sound(db.shape_of(from), placed(db, pieces))
}

fn placed(db: State, pieces: [Piece]) -> List<cutting.Placed> {
  pieces.map(it => it.placed(db.shape_of(it.mark)))
}

fn check_is_current(db: State, seen: Seen<Pile>) {
  Pile { job_id, mark, .. } = seen.value
  now = pile(db, job_id, mark)
  message: Text = if now.revision != seen.value.revision {
    "Revision {now.revision} has just been issued. Look at it before you record this."
  } else {
    "Someone has just recorded {mark.label()}, and there are {now.on_hand} on hand. Check in the shop log that yours aren't the same pieces."
  }

  seen.check_unchanged(now, message)
}

// ## The log

pub data LogItem {
  key id: Text,
  work: Work,
  worker: Text,
  at: Moment,
  is_undo: Bool,
  is_undone: Bool,
}

// `next` is what to pass as `before` for the following page, if there is one.
pub data LogPage { items: List<LogItem>, next: Text? }

const page_size = 50

// Gives the newest entries first.
export query log(user: User, db: State, job_id: Text, before: Text?) -> LogPage {
  _ = access.job(db, user, job_id, :see_issued)
  page = db.log.all()
    .under(job_id)
    .reversed()
    .page(before else "", page_size, ((_, id), entry) => LogItem {
      id,
      work: entry.work,
      worker: account.name_of(db, entry.worker_id),
      at: entry.at,
      is_undo: entry.undoes is not none,
      is_undone: is_undone(db, id),
    })

  LogPage { items: page.items, next: page.next }
}

fn is_undone(db: State, entry_id: Str) -> Bool {
  db.log.find(it => it.undoes, entry_id) is not none
}
