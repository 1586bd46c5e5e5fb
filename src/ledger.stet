// The shop's log, and the counts that it adds up to.
part of state

// An entry that `undoes` another repeats its work, and has the opposite effect on the counts.
pub data Entry { job_id: Text, work: Work, undoes: Text? = none, worker_id: Text, at: Moment }

pub fn Entry.adds_to(self) -> Mark? {
  if @undoes is none { @work.adds_to() } else { @work.takes_from() }
}

pub fn Entry.takes_from(self) -> Mark? {
  if @undoes is none { @work.takes_from() } else { @work.adds_to() }
}

pub spec fn Entry.gain(self, mark: Mark) -> Int {
  if @undoes is none { @work.gain(mark) } else { -@work.gain(mark) }
}

// The store adds up the log by `adds_to` and `takes_from`, so this says what that comes to.
pub proof fn an_entry_moves_the_right_counts(entry: Entry, mark: Mark) {
  claim entry.gain(mark)
    == (Int(entry.adds_to() == mark) - Int(entry.takes_from() == mark)) * entry.work.count
}

pub data EntryIndexes { undoes: store.Index<Text> }

// The index is unique, so nothing can be undone twice.
pub EntryIndexes is store.Indexes<(Text, Text), Entry> {
  fn add_keys(edit self, _key: (Text, Text), entry: Entry) {
    if entry.undoes is some(id) { @undoes.add_unique(id) }
  }
}

// How many pieces of a mark a job has ever gained and lost.
pub data Stock { added: Size = 0, taken: Size = 0 } where taken <= added

pub fn Stock.on_hand(self) -> Size { @added - @taken }

pub fn State.on_hand(self, job_id: Str, mark: Mark) -> Size {
  claim result == if @stock.row((job_id, mark)) is some(row) { row.added - row.taken } else { 0 }

  @stock.get((job_id, mark))?.on_hand() else 0
}

// How many pieces have ever come or gone. Unlike the count, this can't come back to what it was.
pub fn State.turnover(self, job_id: Str, mark: Mark) -> Int {
  claim result == if @stock.row((job_id, mark)) is some(row) { row.added + row.taken } else { 0 }

  stock = @stock.get((job_id, mark)) else return 0
  stock.added + stock.taken
}

// Whether each of one job's counts has moved by its `gain`, and no other job's has moved.
pub spec fn counts_moved(before: State, after: State, job_id: Str, gain: fn(Mark) -> Int) -> Bool {
  every id: Text {
    every mark: Mark {
      after.on_hand(id, mark) - before.on_hand(id, mark)
        == if id == job_id { gain(mark) } else { 0 }
    }
  }
}

// Whether the turnover has risen for each mark whose count has moved, and fallen for none.
pub spec fn turnover_shows_moves(before: State, after: State) -> Bool {
  every id: Text {
    every mark: Mark {
      after.turnover(id, mark) - before.turnover(id, mark)
        >= (after.on_hand(id, mark) - before.on_hand(id, mark)).abs()
    }
  }
}

// The caller has to see first that there are enough pieces to take.
pub fn State.add_entry(edit self, id: Str, entry: Entry) {
  claim counts_moved(old self, self, entry.job_id, mark => entry.gain(mark))

  (job_id, count) = (entry.job_id, entry.work.count)
  if entry.takes_from() is some(mark) {
    stock = @stock.get((job_id, mark)) else Stock {}
    @stock.put((job_id, mark), Stock { ..stock, taken: stock.taken + count })
  }

  if entry.adds_to() is some(mark) {
    stock = @stock.get((job_id, mark)) else Stock {}
    @stock.put((job_id, mark), Stock { ..stock, added: stock.added + count })
  }

  @log.insert((job_id, id), entry)
}

// An undo has to repeat the work of one of its job's entries, or it would put back other pieces.
fn undos_match(before: State, after: State) -> Bool {
  after.log.all_changes(before.log, (_, _, row) => {
    entry = row else return true
    id = entry.undoes else return true
    after.log.get((entry.job_id, id)) is some(mistake)
      and mistake.undoes is none
      and mistake.work == entry.work
  })
}

fn counts_follow_log(before: State, after: State) -> Bool {
  side_follows_log(before, after, entry => entry.adds_to(), stock => stock.added)
    and side_follows_log(before, after, entry => entry.takes_from(), stock => stock.taken)
}

inline fn side_follows_log(
  before: State,
  after: State,
  mark_of: readonly fn(Entry) -> Mark?,
  total: fn(Stock) -> Int,
) -> Bool {
  after.log.totals_match(
    before.log,
    key: entry => (entry.job_id, mark_of(entry) else entry.work.mark),
    amount: entry => if mark_of(entry) is none { 0 } else { entry.work.count },
    totals: after.stock,
    totals_before: before.stock,
    total: total,
  )
}
