import tasks
import server/scenarios { kill, start }
import ../share/part { typed }
import ./main { play }
import ./plant { Plant, new_plant }
import ./parts
import ./jobs
import ./revisions

with scenarios

fn labels(plant: Plant) -> List<Text> {
  plant.drafter.send(Server.parts.list(plant.job)).map(it => it.mark.label())
}

test "parts share a mark just if they match, either way round" {
  play(() => {
    plant = new_plant()
    plant.add(typed("Left", 6000, "50, 300"))
    plant.add(typed("Right", 6000, "5700, 5950", profile: "ipe 200"))
    plant.add(typed("Shifted", 6000, "51, 301"))
    plant.add(typed("Heavier", 6000, "50, 300", profile: "IPE220"))
    plant.add(typed("Longer", 6001, "50, 300"))
    expect labels(plant) == ["New 1", "New 1", "New 2", "New 3", "New 4"]
    plant.issue()
    expect labels(plant) == ["B1", "B1", "B2", "B3", "B4"]
  })
}

test "a mark stays with its shape through changes, removal and a restart" {
  play(() => {
    plant = new_plant()
    plant.add(typed("Joist", 6000, "50"))
    plant.issue()
    plant.change(typed("Joist", 5800, "50"))
    plant.issue()
    expect labels(plant) == ["B2"]
    plant.remove("Joist")
    plant.issue()
    kill()
    start([])

    plant.add(typed("Post", 3000))
    plant.add(typed("Like the first joist", 6000, "5950"))
    plant.issue()
    expect labels(plant) == ["B3", "B1"]
  })
}

test "a mark means the same shape on every job" {
  play(() => {
    barn = new_plant()
    depot = barn.add_job("Depot")
    barn.add(typed("Joist", 6000))
    depot.add(typed("Post", 3000))
    depot.add(typed("Rafter", 6000))
    barn.issue()
    depot.issue()
    expect labels(barn) == ["B1"] and labels(depot) == ["B2", "B1"]
  })
}

test "a checker can't issue a list that has changed since they saw it" {
  play(() => {
    plant = new_plant()
    plant.add(typed("Joist", 6000))
    seen = plant.seen_draft()
    plant.change(typed("Joist", 6000, quantity: 80))
    expect plant.checker.send(Server.checking.issue(seen, "")) fails e
      and e.message == "The list has changed since you saw it. Look over it again first."
    expect labels(plant) == ["New 1"]
  })
}

test "a list that's issued twice at once becomes one revision" {
  play(() => {
    plant = new_plant()
    expect plant.issue() fails e and e.message.contains("no changes")
    plant.add(typed("Joist", 6000))
    issuing = Server.checking.issue(plant.seen_draft(), "")
    replies = tasks.map_index(2, _ => plant.checker.post_call(issuing))
    expect replies.count(reply => reply.status() == 200) == 1
    expect plant.checker.send(Server.checking.proposal(plant.job)).revision == 2
  })
}

test "a change that races with an issue never reaches the shop unseen" {
  play(() => {
    plant = new_plant()
    plant.add(typed("Joist", 6000))
    issuing = Server.checking.issue(plant.seen_draft(), "")
    adding = Server.parts.add(plant.job, typed("Post", 3000))
    statuses = simulate(only: [], () => tasks.map_index(2, i => {
      reply = if i == 0 {
        plant.checker.post_call(issuing)
      } else {
        plant.drafter.post_call(adding)
      }

      reply.status()
    }))

    issued = plant.checker.send(Server.revisions.contents(plant.job, none))?.parts else []
    expect statuses == [if issued.is_empty() { 400 } else { 200 }, 200]
    expect issued.all(it => it.part.name == "Joist") and plant.parts().size == 2
  })
}

test "two jobs that are issued at once agree on the marks of their new shapes" {
  play(() => {
    barn = new_plant()
    depot = barn.add_job("Depot")
    barn.paste("Joist,IPE200,6000,50,1\nPost,IPE200,3000,,1")
    depot.paste("Post,IPE200,3000,,1\nRafter,IPE200,6000,5950,1")
    issuing = [barn.seen_draft(), depot.seen_draft()].map(seen => Server.checking.issue(seen, ""))
    _ = simulate(only: [], () => tasks.map_index(2, i => barn.checker.post_call(issuing[i])))
    expect labels(barn).sorted() == ["B1", "B2"] and labels(depot) == labels(barn).reversed()
  })
}

test "only a checker issues, and the shop doesn't see the job until then" {
  play(() => {
    plant = new_plant()
    plant.add(typed("Joist", 6000))
    for person in [copy plant.drafter, copy plant.worker] {
      expect person.send(Server.checking.issue(plant.seen_draft(), "")) fails e
        and e.message == "Only a checker can issue a list or send it back."
    }

    expect plant.worker.send(Server.jobs.list()).is_empty()
    plant.issue()
    expect plant.worker.send(Server.jobs.list()).size == 1
  })
}

test "a list that one checker has sent back isn't issued from a screen that missed that" {
  play(() => {
    plant = new_plant()
    plant.add(typed("Joist", 6000))
    seen = plant.seen_draft()
    plant.checker.send(Server.checking.send_back(seen, "We don't need it."))
    expect plant.checker.send(Server.checking.issue(seen, "")) fails e
      and e.code == "changed_elsewhere"

    // With nothing left to check, the reason has been dealt with.
    plant.remove("Joist")
    expect plant.drafter.send(Server.checking.stage(plant.job)) is :drafting
  })
}
