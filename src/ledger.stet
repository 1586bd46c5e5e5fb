// The shop's log, and the counts that it adds up to.
part of state

// An entry that `undoes` another repeats its work, and has the opposite effect on the counts.
pub data Entry { job_id: Text, work: Work, undoes: Text? = none, worker_id: Text, at: Moment }

pub fn Entry.adds_to(self) -> Mark? {
  if @undoes is none { @work.adds_to() } else { @work.takes_from() }
}

pub fn Entry.takes_from(self) -> Mark? {
  if @undoes is none { @work.takes_from() } else { @work.adds_to() }
}

pub data EntryIndexes { undoes: store.Index<Text> }

// The index is unique, so nothing can be undone twice.
pub EntryIndexes is store.Indexes<(Text, Text), Entry> {
  fn add_keys(edit self, _key: (Text, Text), entry: Entry) {
    if entry.undoes is some(id) { @undoes.add_unique(id) }
  }
}

// How many pieces of a mark a job has ever gained and lost.
pub data Stock { added: Size = 0, taken: Size = 0 } where taken <= added

pub fn Stock.on_hand(self) -> Size { @added - @taken }

pub fn State.on_hand(self, job_id: Str, mark: Mark) -> Size {
  @stock.get((job_id, mark))?.on_hand() else 0
}

// The caller has to see first that there are enough pieces to take.
pub fn State.add_entry(edit self, id: Str, entry: Entry) {
  (job_id, count) = (entry.job_id, entry.work.count)
  if entry.takes_from() is some(mark) {
    stock = @stock.get((job_id, mark)) else Stock {}
    @stock.put((job_id, mark), Stock { ..stock, taken: stock.taken + count })
  }

  if entry.adds_to() is some(mark) {
    stock = @stock.get((job_id, mark)) else Stock {}
    @stock.put((job_id, mark), Stock { ..stock, added: stock.added + count })
  }

  @log.insert((job_id, id), entry)
}

fn counts_follow_log(before: State, after: State) -> Bool {
  side_follows_log(before, after, entry => entry.adds_to(), stock => stock.added)
    and side_follows_log(before, after, entry => entry.takes_from(), stock => stock.taken)
}

inline fn side_follows_log(
  before: State,
  after: State,
  mark_of: readonly fn(Entry) -> Mark?,
  total: fn(Stock) -> Int,
) -> Bool {
  after.log.totals_match(
    before.log,
    key: entry => (entry.job_id, mark_of(entry) else entry.work.mark),
    amount: entry => if mark_of(entry) is none { 0 } else { entry.work.count },
    totals: after.stock,
    totals_before: before.stock,
    total: total,
  )
}
