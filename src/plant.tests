// What most scenes start from: a job, and a person in each role.
import calls { Edit, Seen }
import server/scenarios { TestClient }
import ../share/part { Part, TypedPart }
import ./checking { Version }
import ./jobs
import ./parts
import ./people { invited }

pub data Plant { drafter: TestClient, checker: TestClient, worker: TestClient, job: Text }

pub fn new_plant() -> Plant {
  (drafter, _) = invited("dana", :drafter)
  job = drafter.send(Server.jobs.add("Barn"))
  Plant { drafter, checker: invited("chris", :checker).0, worker: invited("sam", :shop).0, job }
}

pub fn Plant.parts(self) -> List<Part> { @drafter.send(Server.parts.list(@job)).map(it => it.part) }

pub fn Plant.part(self, name: Str) -> Part {
  copy (@parts().first_where(it => it.name == name) else panic("no part has that name"))
}

pub fn Plant.add(self, part: TypedPart) { @drafter.send(Server.parts.add(@job, part)) }

// Changes the part that has this one's name.
pub fn Plant.change(self, part: TypedPart) {
  saved = @part(part.name)
  _ = @drafter.send(Server.parts.update(@job, saved.id, Edit.of(saved.typed(), part)))
}

pub fn Plant.remove(self, name: Str) {
  @drafter.send(Server.parts.remove(@job, Seen.of(@part(name))))
}

pub fn Plant.seen_draft(self) -> Seen<Version> {
  Seen.of(@checker.send(Server.checking.proposal(@job)).version)
}

pub fn Plant.issue(self, note: checking.Note = "") {
  @checker.send(Server.checking.issue(@seen_draft(), note))
}
