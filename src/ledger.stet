// The shop's log, and the counts that it adds up to.
part of state

// An entry that `undoes` another repeats its work, and has the opposite effect on the counts.
pub data Entry { job_id: Text, work: Work, undoes: Text? = none, worker_id: Text, at: Moment }

pub fn Entry.adds_to(self) -> List<Mark> {
  if @undoes is none { @work.adds_to() } else { @work.takes_from() }
}

pub fn Entry.takes_from(self) -> List<Mark> {
  if @undoes is none { @work.takes_from() } else { @work.adds_to() }
}

pub data EntryIndexes { undoes: store.Index<Text> }

// The index is unique, so nothing can be undone twice.
pub EntryIndexes is store.Indexes<(Text, Text), Entry> {
  fn add_keys(edit self, _key: (Text, Text), entry: Entry) {
    if entry.undoes is some(id) { @undoes.add_unique(id) }
  }
}

// The totals of a mark's pieces that a job has ever gained and lost.
pub data Stock { added: Size = 0, taken: Size = 0 } where taken <= added

pub fn Stock.on_hand(self) -> Size { @added - @taken }

pub fn State.on_hand(self, job_id: Str, mark: Mark) -> Size {
  claim result == if @stock.row((job_id, mark)) is some(row) { row.added - row.taken } else { 0 }

  @stock.get((job_id, mark))?.on_hand() else 0
}

// How many pieces have ever come or gone. Unlike the count, this can't come back to what it was.
pub fn State.turnover(self, job_id: Str, mark: Mark) -> Int {
  claim result == if @stock.row((job_id, mark)) is some(row) { row.added + row.taken } else { 0 }

  stock = @stock.get((job_id, mark)) else return 0
  stock.added + stock.taken
}

// The caller has to see first that there are enough pieces to take.
pub fn State.add_entry(edit self, id: Str, entry: Entry) {
  claim on_hand_changed_by(old self, self, entry.job_id, mark => entry.gain(mark))
  claim stock_follows_log(old self, self)

  add_to_totals(edit @stock, entry)
  prove every mark: Mark { entry.gain(mark) == entry.added(mark) - entry.taken(mark) } by {
    an_entry_moves_the_right_counts(entry, mark)
  }

  @log.insert((entry.job_id, id), entry)
}

type Stocks = store.Table<(Text, Mark), Stock>

fn add_to_totals(edit stocks: Stocks, entry: Entry) {
  claim totals_grew_for(old stocks, stocks, entry, entry.adds_to(), entry.takes_from())

  (job_id, count) = (entry.job_id, entry.work.count)
  (gained, lost) = (entry.adds_to(), entry.takes_from())
  for done, mark in lost {
    invariant totals_grew_for(old stocks, stocks, entry, [], lost[..done])

    stock = stocks.get((job_id, mark)) else Stock {}
    stocks.put((job_id, mark), Stock { ..stock, taken: stock.taken + count })
  }

  for done, mark in gained {
    invariant totals_grew_for(old stocks, stocks, entry, gained[..done], lost)

    stock = stocks.get((job_id, mark)) else Stock {}
    stocks.put((job_id, mark), Stock { ..stock, added: stock.added + count })
  }
}

// ## The store's checks
//
// `State.invariants` runs these at every change, and when a new build starts.

// An undo has to repeat the work of one of its job's entries, or it would put back other pieces.
fn undos_match(before: State, after: State) -> Bool {
  after.log.all_changes(before.log, (_, _, row) => {
    entry = row else return true
    id = entry.undoes else return true
    after.log.get((entry.job_id, id)) is some(mistake)
      and mistake.undoes is none
      and mistake.work == entry.work
  })
}

// Whether the entries that have changed explain every change to the stock. One entry can move
// several marks, which the store's own `totals_match` can't add up.
fn has_no_unexplained_moves(before: State, after: State) -> Bool {
  var unexplained = Map<(Text, Mark), Moves>()
  _ = after.stock.all_changes(before.stock, (key, old_stock, new_stock) => {
    (was, now) = (old_stock else Stock {}, new_stock else Stock {})
    unexplained[key] = Moves { added: now.added - was.added, taken: now.taken - was.taken }
    true
  })

  _ = after.log.all_changes(before.log, (_, old_entry, new_entry) => {
    if old_entry is some(entry) { add_moves(edit unexplained, entry, entry.work.count) }
    if new_entry is some(entry) { add_moves(edit unexplained, entry, -entry.work.count) }
    true
  })

  unexplained.all((_, moves) => moves == Moves {})
}

data Moves { added: Int = 0, taken: Int = 0 }

fn add_moves(edit totals: Map<(Text, Mark), Moves>, entry: Entry, count: Int) {
  for mark in entry.adds_to() {
    totals.get_or_insert((entry.job_id, mark), Moves {}).added += count
  }

  for mark in entry.takes_from() {
    totals.get_or_insert((entry.job_id, mark), Moves {}).taken += count
  }
}

// ## What the claims mean
//
// These are only for proofs, and never run.

pub spec fn Entry.gain(self, mark: Mark) -> Int {
  if @undoes is none { @work.gain(mark) } else { -@work.gain(mark) }
}

// Whether each of one job's counts has moved by its `gain`, and no other job's has moved.
pub spec fn on_hand_changed_by(
  before: State,
  after: State,
  job_id: Str,
  gain: fn(Mark) -> Int,
) -> Bool {
  every id: Text {
    every mark: Mark {
      after.on_hand(id, mark) - before.on_hand(id, mark)
        == if id == job_id { gain(mark) } else { 0 }
    }
  }
}

// Whether the turnover has risen for each mark whose count has moved, and fallen for none.
pub spec fn turnover_shows_moves(before: State, after: State) -> Bool {
  every id: Text {
    every mark: Mark {
      after.turnover(id, mark) - before.turnover(id, mark)
        >= (after.on_hand(id, mark) - before.on_hand(id, mark)).abs()
    }
  }
}

// Whether what a job has gained and lost of each mark has moved by just as much as its log says.
spec fn stock_follows_log(before: State, after: State) -> Bool {
  every id: Text {
    every mark: Mark {
      was = before.stock.row((id, mark)) else Stock {}
      now = after.stock.row((id, mark)) else Stock {}
      now.added - was.added == logged_gains(after, id, mark) - logged_gains(before, id, mark)
        and now.taken - was.taken
          == logged_losses(after, id, mark) - logged_losses(before, id, mark)
    }
  }
}

spec fn logged_gains(db: State, job_id: Str, mark: Mark) -> Int {
  db.log.sum(it => if it.job_id == job_id { it.added(mark) } else { 0 })
}

spec fn logged_losses(db: State, job_id: Str, mark: Mark) -> Int {
  db.log.sum(it => if it.job_id == job_id { it.taken(mark) } else { 0 })
}

// The pieces of a mark that an entry adds to a job's stock, and those that it takes.
spec fn Entry.added(self, mark: Mark) -> Int { pieces_of(mark, @adds_to(), self) }
spec fn Entry.taken(self, mark: Mark) -> Int { pieces_of(mark, @takes_from(), self) }

spec fn pieces_of(mark: Mark, listed: [Mark], entry: Entry) -> Int {
  listed.sum(it => if it == mark { Int(entry.work.count) } else { 0 })
}

// The log is added up by `added` and `taken`, so this says what that comes to.
pub proof fn an_entry_moves_the_right_counts(entry: Entry, mark: Mark) {
  claim entry.gain(mark) == entry.added(mark) - entry.taken(mark)
}

// Whether the totals have grown by the entry's pieces for just these marks. It lets a proof follow
// `add_to_totals` partway through an entry.
spec fn totals_grew_for(
  before: Stocks,
  after: Stocks,
  entry: Entry,
  gained: [Mark],
  lost: [Mark],
) -> Bool {
  every id: Text {
    every mark: Mark {
      (was, now) = (before.row((id, mark)) else Stock {}, after.row((id, mark)) else Stock {})
      if id == entry.job_id {
        now.added == was.added + pieces_of(mark, gained, entry)
          and now.taken == was.taken + pieces_of(mark, lost, entry)
      } else {
        now == was
      }
    }
  }
}
