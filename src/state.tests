// These tests break each rule on purpose. The mutations never do, so nothing else would notice if a
// rule were weakened or removed.
import ../share/cutting { Piece }
import ../share/part { Quantity }
import ../share/shape { bar }

fn joist() -> Part {
  Part { id: "1", name: "Joist", shape: bar(6000, [50]), quantity: 4 }
}

fn joists_as(mark: Int, issued_by: Str = "ann") -> Revision {
  Revision {
    parts: [MarkedPart { part: joist(), mark: Mark(mark) }],
    note: "",
    issued_by,
    issued_at: Moment.epoch(),
  }
}

fn mark_for(shape: Shape) -> IssuedMark { IssuedMark { shape, issued_at: Moment.epoch() } }

fn joists_made(count: Quantity, worker_id: Str = "ann") -> Entry {
  Entry {
    job_id: "barn",
    work: Work { mark: Mark(1), operation: :made, count },
    worker_id,
    at: Moment.epoch(),
  }
}

fn sample_state() -> State {
  var sample = State {}
  sample.jobs.insert("barn", Job { name: "Barn" })
  sample.put_draft("barn", DraftList { parts: [joist()], version: 1 })
  sample.marks.insert(Mark(1), mark_for(bar(6000, [50])))
  sample.marks.insert(Mark(2), mark_for(bar(5800, [50])))
  sample.revisions.insert(("barn", 1), joists_as(1))
  sample.add_entry("1", joists_made(3))
  sample
}

// Returns whether the rules let Ann make this edit to the sample, if she has this role.
fn is_allowed(role: Role, make_edit: fn(edit State)) -> Bool {
  before = sample_state()
  var after = copy before, tx = saved_state.fake_tx("ann", Moment.epoch(), role.rank())
  make_edit(edit after)
  saved_state.run_rules(before, after, edit tx)
  tx.broken_rule is none
}

fn who_may(make_edit: fn(edit State)) -> List<Role> {
  Role.all.filter(role => is_allowed(role, make_edit))
}

test "only an admin can set someone else's name" {
  expect who_may(db => db.names.put("ann", "Ann")) == Role.all
  expect who_may(db => db.names.put("bo", "Bo")) == [:admin]
}

test "only a drafter adds or renames a job" {
  id = each("barn", "shed")
  expect who_may(db => db.jobs.put(id, Job { name: "Shed" })) == [:drafter, :admin]
}

test "only a drafter changes parts" {
  expect who_may(db => db.put_draft("barn", DraftList { version: 2 })) == [:drafter, :admin]
  expect who_may(db => db.add_draft("shed")) == [:drafter, :admin]
}

test "a draft's version goes up when its parts change" {
  expect who_may(db => db.put_draft("barn", DraftList { version: 1 })) == []
  expect who_may(db => db.put_draft("barn", DraftList { parts: [joist()], version: 0 })) == []
  expect who_may(db => db.drafts.remove("barn")) == []
}

test "a mark never changes its shape, and is never removed, even if no list has it" {
  expect who_may(db => db.marks.put(Mark(2), mark_for(bar(5700, [50])))) == []
  expect who_may(db => db.marks.remove(Mark(2))) == []
}

test "an issued revision never changes" {
  expect who_may(db => db.revisions.put(("barn", 1), Revision { ..joists_as(1), parts: [] })) == []
  expect who_may(db => db.revisions.remove(("barn", 1))) == []
}

test "only a checker issues, and in their own name" {
  expect who_may(db => db.marks.put(Mark(3), mark_for(bar(100)))) == [:checker, :admin]
  expect who_may(db => db.revisions.put(("barn", 2), joists_as(1))) == [:checker, :admin]
  expect who_may(db => db.revisions.put(("barn", 2), joists_as(1, issued_by: "bo"))) == []
}

test "an issued part has its mark's shape" {
  wrong = joists_as(each(2, 3))
  expect who_may(db => db.revisions.put(("barn", 2), wrong)) == []
}

test "no two parts of a revision have the same id" {
  twins =
    joists_as(1).parts + [MarkedPart { part: Part { ..joist(), name: "Twin" }, mark: Mark(1) }]
  expect who_may(db => db.revisions.put(("barn", 2), Revision { ..joists_as(1), parts: twins }))
    == []
}

test "no issued mark is a placeholder" {
  mark = each(Mark(0), Mark.placeholder(1))
  expect who_may(db => db.marks.put(mark, mark_for(bar(100)))) == []
}

test "no shape has two marks, either way round" {
  expect sample_state().marks.has_conflict(Mark(3), mark_for(bar(6000, [each(50, 5950)])))
  expect not sample_state().marks.has_conflict(Mark(3), mark_for(bar(6000, [51])))
}

test "a log entry is never changed or removed" {
  expect who_may(db => db.log.put(("barn", "1"), Entry {
    ..joists_made(3),
    at: Moment.epoch() + 1h,
  })) == []

  expect who_may(db => {
    db.log.remove(("barn", "1"))
    db.stock.remove(("barn", Mark(1)))
  }) == []
}

test "only a shop worker records work, and in their own name" {
  expect who_may(db => db.add_entry("2", joists_made(1))) == [:shop, :admin]
  expect who_may(db => db.add_entry("2", joists_made(1, worker_id: "bo"))) == []
}

test "a count is what the log adds up to" {
  wrong = each(Stock { added: 4 }, Stock { added: 3, taken: 1 })
  expect who_may(db => db.stock.put(("barn", Mark(1)), wrong)) == []
  expect who_may(db => db.log.put(("barn", "2"), joists_made(1))) == []
}

test "that holds for each mark of a cutting" {
  pieces = [2, 3, 2].map(mark => Piece { mark: Mark(mark), start: 0, is_turned: false })
  entry = Entry {
    ..joists_made(2),
    work: Work { mark: Mark(1), operation: :cut(pieces), count: 2 },
  }

  (mark, stock, is_right) = each(
    (2, Stock { added: 4 }, true),
    (2, Stock { added: 2 }, false),
    (3, Stock {}, false),
    (1, Stock { added: 3 }, false),
    (4, Stock { added: 1 }, false),
  )
  expect is_right == is_allowed(:shop, db => {
    db.add_entry("2", entry)
    db.stock.put(("barn", Mark(mark)), stock)
  })
}

test "an entry is in its own job's log" {
  expect who_may(db => {
    db.log.put(("shed", "2"), joists_made(1))
    db.stock.put(("barn", Mark(1)), Stock { added: 4 })
  }) == []
}

fn undoing(id: Str, count: Quantity) -> Entry { Entry { ..joists_made(count), undoes: id } }

test "an undo reverses work that its job recorded" {
  expect who_may(db => db.add_entry("2", undoing("1", 3))) == [:shop, :admin]
  expect who_may(db => db.add_entry("2", undoing("1", 2))) == []
  expect who_may(db => db.add_entry("2", undoing("no such entry", 3))) == []
  expect who_may(db => {
    db.add_entry("2", joists_made(3))
    db.add_entry("3", undoing("1", 3))
    db.add_entry("4", undoing("3", 3))
  }) == []

  expect who_may(db => {
    db.add_entry("2", Entry { ..joists_made(3), job_id: "shed" })
    db.add_entry("3", Entry { ..undoing("1", 3), job_id: "shed" })
  }) == []
}

test "an entry is undone only once" {
  var db = sample_state()
  expect not db.log.has_conflict(("barn", "3"), undoing("1", 3))
  db.add_entry("2", undoing("1", 3))
  expect db.log.has_conflict(("barn", "3"), undoing("1", 3))
}
