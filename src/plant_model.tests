// Plays a random day's work on two jobs, against both the server and a plain model. The proofs
// would mostly let the server refuse everything, so this also checks which calls get through.
import calls { Seen }
import random { Rng }
import extra/data_table { Query }
import server/scenarios { kill, start }
import ../share/mark { Mark }
import ../share/part { Quantity, typed }
import ../share/work { Operation }
import ./checking { Version }
import ./jobs
import ./main { play }
import ./marks
import ./plant { Plant, cut_into, issued_plant, new_plant }
import ./revisions
import ./shop

table Bar | length: Int | holes: Str | turned_holes: Str | profile: Str {
  long    | 6000        | "50, 300"  | "5700, 5950"      | "IPE200"
  short   | 5800        | "50, 300"  | "5500, 5750"      | "IPE200"
  stub    | 3000        | ""         | ""                | "IPE200"
  post    | 3000        | ""         | ""                | "HEA160"
  block   | 1000        | ""         | ""                | "IPE200"
}

table can_become(from: Bar, into: Bar) -> Bool {
  :long  | :short or :stub or :block => true
  :short | :stub or :block           => true
  :stub  | :block                    => true
  _      | _                         => false
}

// Whether a bar gives these pieces, laid 5 mm apart from 320 mm along it, which clears any holes.
fn can_give(from: Bar, pieces: [Bar]) -> Bool {
  pieces.all(it => can_become(from, it)) and 315 + pieces.sum(it => it.length + 5) <= from.length
}

// A part that's removed and added again is another part, so each has a serial number.
data Row { serial: Int, name: Text, bar: Bar, quantity: Int }

data Logged { gains: List<(Bar, Int)>, can_be_undone: Bool }

data ModelJob {
  name: Text,
  plant: Plant,
  draft: List<Row> = [],
  issued: List<Row> = [],
  rows_added: Int = 0,
  seen: Seen<Version>,
  is_seen_stale: Bool = false,
  on_hand: Map<Bar, Int> = Map(),  // for each bar that the job has ever been issued
  log: List<Logged> = [],
}

fn ModelJob.change_a_part(edit self, edit rng: Rng) {
  name = Text(["Part 0", "Part 1", "Part-2", "Part:3"][rng.below(4)])
  (bar, quantity) = (Bar.all[rng.below(Bar.all.size)], 1 + rng.below(5))
  holes = if name == "Part 0" { bar.turned_holes } else { bar.holes }
  part = typed(name, bar.length, holes, quantity: quantity, profile: bar.profile)
  before = copy @draft
  match @draft.find_where(it => it.name == name) {
    none => {
      @plant.add(part)
      @rows_added += 1
      @draft.push(Row { serial: @rows_added, name, bar, quantity })
    }
    some(at) => if rng.below(3) == 0 {
      @plant.remove(name)
      @draft.remove(at)
    } else {
      @plant.change(part)
      @draft[at] = Row { ..before[at], bar, quantity }
    }
  }

  if @draft != before { @is_seen_stale = true }
}

// `register` has the plant's bars in the order of their marks.
fn ModelJob.issue(edit self, edit register: List<Bar>, looks_first: Bool) {
  if looks_first {
    @seen = @plant.seen_draft()
    @is_seen_stale = false
  }

  issuing = Server.checking.issue(@seen, "")
  if @draft == @issued {
    expect @plant.checker.send(issuing) fails e and e.message.contains("no changes")
    return
  }

  if @is_seen_stale {
    expect @plant.checker.send(issuing) fails e and e.code == "changed_elsewhere"
    return
  }

  @plant.checker.send(issuing)
  @issued = @draft
  @is_seen_stale = true
  for row in @issued {
    if not register.has(row.bar) { register.push(row.bar) }
    if not @on_hand.has(row.bar) { @on_hand[row.bar] = 0 }
  }
}

fn mark_of(register: [Bar], bar: Bar) -> Mark { Mark((register.find(bar) else register.size) + 1) }

fn ModelJob.record(edit self, register: [Bar], edit rng: Rng) {
  if @on_hand.is_empty() {
    expect @plant.record(1, :made, 1) fails e and e.kind is :not_found  // It hasn't been issued.
    return
  }

  (bar, into) = (Bar.all[rng.below(Bar.all.size)], Bar.all[rng.below(Bar.all.size)])
  count: Quantity = 1 + rng.below(3)
  var operation = Operation.made, gains: List<(Bar, Int)> = [(bar, count)]
  var is_sound = true
  if rng.below(if can_become(bar, :block) { 2 } else { 8 }) == 0 {
    pieces =
      [if rng.below(3) == 0 { into } else { Bar.block }] + List.filled(rng.below(3), Bar.block)
    operation = cut_into(List.filled_by(pieces.size, i => {
      (Int(mark_of(register, pieces[i])), 320 + pieces[..i].sum(it => it.length + 5))
    }))

    gains = [(bar, -count)] + pieces.map(it => (it, Int(count)))
    is_sound = can_give(bar, pieces)
  } else if rng.below(if can_become(bar, into) { 2 } else { 8 }) == 0 {
    is_sound = can_become(bar, into)
    operation = :reworked(mark_of(register, into))
    gains = [(bar, -count), (into, count)]
  } else if rng.below(4) == 0 {
    operation = :scrapped
    gains = [(bar, -count)]
  }

  is_possible = @can_enter(gains) and is_sound
  seen = @plant.seen_pile(Int(mark_of(register, bar)))
  status = @plant.worker.post_call(Server.shop.record(seen, operation, count)).status()
  expect status == if is_possible { 200 } else { 400 }
  if is_possible { @enter(Logged { gains, can_be_undone: true }) }
}

fn ModelJob.undo(edit self, edit rng: Rng) {
  if @log.is_empty() { return }
  at = rng.below(@log.size)
  gains = @log[at].gains.map(((bar, gain)) => (bar, -gain))
  is_possible = @log[at].can_be_undone and @can_enter(gains)

  entries = @plant.worker.send(Server.shop.log(@plant.job, none)).items.reversed()
  expect entries.size == @log.size
  status = @plant.worker.post_call(Server.shop.undo(@plant.job, entries[at].id)).status()
  expect status == if is_possible { 200 } else { 400 }
  if is_possible {
    @log[at].can_be_undone = false
    @enter(Logged { gains, can_be_undone: false })
  }
}

fn ModelJob.can_enter(self, gains: [(Bar, Int)]) -> Bool {
  gains.all(((bar, _)) => {
    @on_hand.get(bar) is some(count)
      and count + gains.sum(it => if it.0 == bar { it.1 } else { 0 }) >= 0
  })
}

fn ModelJob.enter(edit self, take entry: Logged) {
  for (bar, gain) in entry.gains { @on_hand.get_or_insert(bar, 0) += gain }
  @log.push(entry)
}

data Figures { mark: Int, needed: Int, on_hand: Int }

// Reads the job back from each query that shows the shop its parts or its figures.
fn ModelJob.expect_server_agrees(self, register: [Bar]) {
  if @on_hand.is_empty() { return }
  (worker, job) = (@plant.worker, @plant.job)
  listed = worker.send(Server.revisions.contents(job, none))?.parts else []
  expect listed.map(it => (Text(it.part.name), it.mark, Int(it.part.quantity)))
    == @issued.map(it => (it.name, mark_of(register, it.bar), it.quantity))

  var figures = List<Figures>()
  for bar, on_hand in @on_hand {
    needed = @issued.filter(it => it.bar == bar).sum(it => it.quantity)
    figures.push(Figures { mark: Int(mark_of(register, bar)), needed, on_hand })
  }

  lines = worker.send(Server.shop.worklist(job)).plan.lines
  expect lines.map(it => Figures {
    mark: Int(it.design.mark),
    needed: it.needed,
    on_hand: it.on_hand,
  }) == figures.sorted_by(it => it.mark)

  summary = worker.send(Server.jobs.one(job))
  expect summary.needed == figures.sum(it => it.needed)
  expect summary.ready == figures.sum(it => min(it.needed, it.on_hand))
  expect summary.ready + summary.spare == figures.sum(it => it.on_hand)

  for figure in figures {
    usages = worker.send(Server.marks.one(figure.mark)).usages.filter(it => it.job_id == job)
    expect usages.map(it => (it.needed, it.on_hand)) == [(figure.needed, figure.on_hand)]
  }
}

const search_words: List<Text> = [
  "PART", "0", "1", "2", "barn", "depot", "b", "b2", "ipe", "58", "new", "ipe-200", "Barn:", "b-:2",
  "t-2", "t:3", "t2", "pa-rt", "-",
]

// Searches the marks, as a shop worker or a checker. `models` has the oldest first.
fn expect_search_agrees(models: [ModelJob], register: [Bar], edit rng: Rng) {
  words = List.filled_by(rng.below(4), _ => copy search_words[rng.below(search_words.size)])
  is_shop = rng.below(2) == 0

  var expected = List<(Mark, List<Text>, Int)>()
  for i, bar in register {
    own: List<Text> = ["B{i + 1}", bar.profile, "{bar.length}"]
    var matching = List<Text>()
    for model in reverse models {
      for row in if is_shop { model.issued } else { model.draft } {
        if row.bar == bar and are_in(words, own + [model.name, row.name]) {
          matching.push("{model.name}: {row.name}")
        }
      }
    }

    if matching.is_empty() and not are_in(words, own) { continue }
    listed = min(matching.size, 3)
    expected.push((Mark(i + 1), matching[..listed], matching.size - listed))
  }

  person = if is_shop { models[0].plant.worker } else { models[0].plant.checker }
  page = person.send(Server.marks.list(Query { search: words.join(" ") }))
  expect page.total == expected.size
  expect page.rows.map(row => {
    (row.design.mark, row.parts.listed.map(it => "{it.job}: {it.name}"), row.parts.more)
  }) == expected
}

fn are_in(words: [Text], fields: [Text]) -> Bool {
  words.all(word => {
    bare = word.bytes.filter(byte => byte is not '-' | ':').utf8_lossy()
    [copy word, bare].any(it => fields.any(field => field.lower_ascii().contains(it.lower_ascii())))
  })
}

fn model_of(name: Str, take plant: Plant) -> ModelJob {
  ModelJob { name, seen: plant.seen_draft(), plant }
}

test "the server agrees with a plain model of the plant" (seed: u32) with scenarios {
  set_time_limit(5m)
  play(() => {
    barn = new_plant()
    depot = barn.add_job("Depot")
    var rng = random.new(seed), register = List<Bar>()
    var models = [model_of("Barn", barn), model_of("Depot", depot)]
    for _ in 0..80 {
      edit model = models[rng.below(2)]
      match rng.below(40) {
        0..=9 => model.change_a_part(edit rng)
        10..=16 => model.issue(edit register, looks_first: rng.below(4) > 0)
        17..=32 => model.record(register, edit rng)
        33..=38 => model.undo(edit rng)
        else => {
          kill()
          start([])
        }
      }

      model.expect_server_agrees(register)
      expect_search_agrees(models, register, edit rng)
    }

    for model in models { model.expect_server_agrees(register) }
  })
}

// ## Screens that are out of date

// Records or undoes one piece's worth of work, if that can be done, and returns the marks that it
// moved. With so few choices, a count often comes back to where it was.
fn workmate_acts(plant: Plant, edit rng: Rng) -> List<Mark> {
  entries = plant.worker.send(Server.shop.log(plant.job, none)).items
  if rng.below(4) == 0 {
    entry = entries[rng.below(entries.size)]
    reply = plant.worker.post_call(Server.shop.undo(plant.job, entry.id))
    return if reply.status() == 200 { marks_in(entry.work.mark, entry.work.operation) } else { [] }
  }

  operations = [Operation.made, :scrapped, :reworked(Mark(2)), cut_into([(2, 0)])]
  (mark, operation) = (1 + rng.below(2), operations[rng.below(4)])
  reply = plant.worker.post_call(Server.shop.record(plant.seen_pile(mark), operation, 1))
  if reply.status() == 200 { marks_in(Mark(mark), operation) } else { [] }
}

fn marks_in(mark: Mark, operation: Operation) -> List<Mark> {
  match operation {
    :reworked(into) => [mark, into]
    :cut(pieces) => [mark] + pieces.map(it => it.mark)
    else => [mark]
  }
}

test "a record is refused just if the screen has missed work on its mark" (seed: u32)
    with scenarios {
  set_time_limit(5m)
  play(() => {
    plant = issued_plant()
    plant.shorten_joists()
    plant.record(1, :made, 2)
    var rng = random.new(seed)
    for _ in 0..20 {
      mark = 1 + rng.below(2)
      seen = plant.seen_pile(mark)
      var missed = List<Mark>()
      for _ in 0..rng.below(5) { missed += workmate_acts(plant, edit rng) }

      recording = Server.shop.record(seen, :made, 1)
      if missed.has(Mark(mark)) {
        expect plant.worker.send(recording) fails e and e.code == "changed_elsewhere"
      } else {
        plant.worker.send(recording)
      }
    }
  })
}
