// What most scenes start from: a job, and a person in each role.
import calls { Edit, Seen }
import test_tabs { BrowserTab, css }
import server/scenarios { TestClient }
import ../share/changes { Change }
import ../share/cutting { Piece }
import ../share/mark { Mark }
import ../share/part { Part, TypedPart, typed }
import ../share/work { Count, Operation }
import ./checking { Version }
import ./jobs
import ./parts
import ./people { invited }
import ./shop { Pile }

pub data Plant { drafter: TestClient, checker: TestClient, worker: TestClient, job: Text }

pub fn new_plant() -> Plant {
  (drafter, _) = invited("dana", :drafter)
  job = drafter.send(Server.jobs.add("Barn"))
  Plant { drafter, checker: invited("chris", :checker).0, worker: invited("sam", :shop).0, job }
}

// Its job has been issued six joists, as B1.
pub fn issued_plant() -> Plant {
  plant = new_plant()
  plant.add(typed("Joist", 6000, "50, 5950", quantity: 6))
  plant.issue()
  plant
}

// The shop has made all of B1 to B3, and the draft now changes each of them.
pub fn revised_plant() -> Plant {
  plant = issued_plant()
  plant.add(typed("Post", 3000, quantity: 3, profile: "HEA160"))
  plant.add(typed("Brace", 2000, quantity: 2, profile: "L50x5"))
  plant.issue()
  plant.record(1, :made, 6)
  plant.record(2, :made, 3)
  plant.record(3, :made, 2)
  plant.change(typed("Joist", 5800, "50, 5750", quantity: 5))
  plant.change(typed("Post", 3200, quantity: 4, profile: "HEA160"))
  plant.remove("Brace")
  plant.add(typed("Tie", 2000, "1500", quantity: 2, profile: "L50x5"))
  plant.add(typed("Edge joist", 6000, "50, 5950"))
  plant.add(typed("Loft joist", 5800, "50, 5750", quantity: 3))
  plant
}

// The shop has made all of the first parts, as B1 and so on, and the draft now has the others in
// their place.
pub fn replaced_plant(made: [TypedPart], wanted: [TypedPart]) -> Plant {
  plant = new_plant()
  for part in made { plant.add(part) }
  plant.issue()
  for i, part in made {
    plant.record(i + 1, :made, plant.part(part.name).quantity)
    plant.remove(part.name)
  }

  for part in wanted { plant.add(part) }
  plant
}

// Four plain 12000 (B1) have been made, and the draft splits them into eight 5900.
pub fn halved_plant() -> Plant {
  replaced_plant([typed("Beam", 12_000, quantity: 4)], [typed("Half", 5900, quantity: 8)])
}

// How the plan says to cut one of those beams.
pub fn steps_for_halves(mark: Str) -> List<Text> {
  [
    "Lay it either way round. Measure every cut from the uncut bar's left end.",
    "{mark} from 0 to 5900 mm, 5900 mm long.",
    "{mark} from 5905 to 11805 mm, 5900 mm long.",
    "Check each piece's length, and mark it.",
  ]
}

// A plain 12000 (B1) is on hand, and a 7000 (B2), a 4000 (B3) and two 1500 (B4) have been issued.
pub fn mixed_plant() -> Plant {
  plant = replaced_plant(
    [typed("Beam", 12_000)],
    [typed("Long", 7000), typed("Middle", 4000), typed("Short", 1500, quantity: 2)],
  )
  plant.issue()
  plant
}

// Takes each piece's mark and start.
pub fn cut_into(pieces: [(Int, Int)]) -> Operation {
  :cut(pieces.map(((mark, start)) => Piece { mark: Mark(mark), start, is_turned: false }))
}

// Issues a revision in which the joists are B2.
pub fn Plant.shorten_joists(self) {
  @change(typed("Joist", 5800, "50, 5750", quantity: 6))
  @issue("The wall moved.")
}

// The same people, working on a new job.
pub fn Plant.add_job(self, name: jobs.JobName) -> Plant {
  Plant { ..self, job: @drafter.send(Server.jobs.add(name)) }
}

pub fn Plant.parts(self) -> List<Part> { @drafter.send(Server.parts.list(@job)).map(it => it.part) }

pub fn Plant.part(self, name: Str) -> Part {
  copy (@parts().first_where(it => it.name == name) else panic("no part has that name"))
}

pub fn Plant.add(self, part: TypedPart) { @drafter.send(Server.parts.add(@job, part)) }

// Pastes as someone whose screen shows an empty list.
pub fn Plant.paste(self, new_rows: Str) {
  @drafter.send(Server.parts.paste(@job, new_rows, Seen.of([])))
}

// Changes the part that has this one's name.
pub fn Plant.change(self, part: TypedPart) {
  saved = @part(part.name)
  _ = @drafter.send(Server.parts.update(@job, saved.id, Edit.of(saved.typed(), part)))
}

pub fn Plant.rename(self, name: Str, new_name: Str) {
  saved = @part(name)
  renamed = TypedPart { ..saved.typed(), name: new_name }
  _ = @drafter.send(Server.parts.update(@job, saved.id, Edit.of(saved.typed(), renamed)))
}

pub fn Plant.remove(self, name: Str) {
  @drafter.send(Server.parts.remove(@job, Seen.of(@part(name))))
}

pub fn Plant.changes(self) -> List<Change> { @checker.send(Server.checking.proposal(@job)).changes }

pub fn Plant.seen_draft(self) -> Seen<Version> {
  Seen.of(@checker.send(Server.checking.proposal(@job)).version)
}

pub fn Plant.issue(self, note: checking.Note = "") {
  @checker.send(Server.checking.issue(@seen_draft(), note))
}

// A mark that the job has never been issued gets an empty pile.
pub fn Plant.seen_pile(self, mark: Int) -> Seen<Pile> {
  worklist = @worker.send(Server.shop.worklist(@job))
  empty = Pile {
    job_id: @job,
    mark: Mark(mark),
    revision: worklist.revision,
    on_hand: 0,
    turnover: 0,
  }

  Seen.of(worklist.piles.first_where(it => it.mark == Mark(mark)) else empty)
}

pub fn Plant.record(self, mark: Int, operation: Operation, count: Count) {
  @worker.send(Server.shop.record(@seen_pile(mark), operation, count))
}

pub fn Plant.undo(self, from_newest: Size) {
  entries = @worker.send(Server.shop.log(@job, none)).items
  @worker.send(Server.shop.undo(@job, entries[from_newest].id))
}

// How many of each of the job's marks are on hand.
pub fn Plant.counts(self) -> List<Int> {
  @worker.send(Server.shop.worklist(@job)).plan.lines.map(line => Int(line.on_hand))
}

pub fn Plant.shop_tab(self) -> BrowserTab { @worker.open_tab("/jobs/{@job}") }

// Each row of the table on the screen, with one space between its words.
pub fn table_rows(tab: BrowserTab) -> List<Text> { tab.texts(css("tbody tr")) }
