import tasks
import server/scenarios
import ../share/part { typed }
import ./main { play }
import ./plant { Plant, issued_plant }
import ./jobs
import ./revisions

with scenarios

fn undo_entry(plant: Plant, from_newest: Size) {
  entries = plant.worker.send(Server.shop.log(plant.job, none)).items
  plant.worker.send(Server.shop.undo(plant.job, entries[from_newest].id))
}

test "pieces that were cut to an earlier revision can still be recorded, and then reworked" {
  play(() => {
    plant = issued_plant()
    plant.shorten_joists()
    plant.record(1, :made, 4)
    plant.record(1, :reworked(Mark(2)), 3)
    plant.record(2, :scrapped, 1)
    expect plant.counts() == [1, 2]
  })
}

test "work that couldn't have been done is refused" {
  play(() => {
    plant = issued_plant()
    plant.shorten_joists()
    plant.record(2, :made, 2)
    expect plant.record(2, :scrapped, 3) fails e
      and e.message == "That takes 3 of B2, but the shop has 2."
    expect plant.record(1, :reworked(Mark(2)), 1) fails e
      and e.message == "That takes 1 of B1, but the shop has 0."
    expect plant.record(2, :reworked(Mark(1)), 1) fails e
      and e.message == "B2 can't be cut and drilled into B1."
    expect plant.record(2, :reworked(Mark(2)), 1) fails e
      and e.message == "B2 can't be cut and drilled into B2."

    plant.add(typed("Not issued", 1000))
    for mark in [3, -1] {
      expect plant.record(mark, :made, 1) fails e and e.message.contains("never been issued")
      expect plant.record(2, :reworked(Mark(mark)), 1) fails e
        and e.message.contains("never been issued")
    }

    expect plant.counts() == [0, 2]
  })
}

test "of three workers who record the same pieces at once, one gets through" {
  play(() => {
    plant = issued_plant()
    recording = Server.shop.record(plant.seen_pile(1), :made, 4)
    simulate(only: [], () => {
      replies = tasks.map_index(3, _ => plant.worker.post_call(recording))
      expect replies.count(reply => reply.contains("Someone has just recorded B1")) == 2
    })

    expect plant.counts() == [4]
  })
}

test "a worker whose screen has missed a revision is told of it" {
  play(() => {
    plant = issued_plant()
    stale = plant.seen_pile(1)
    plant.shorten_joists()
    expect plant.worker.send(Server.shop.record(stale, :made, 1)) fails e
      and e.message.starts_with("Revision 2 has just been issued.")
  })
}

test "pieces are counted once, even if the server crashes or its disk fails" {
  play(() => {
    plant = issued_plant()
    same_call = plant.worker.with_header("idempotency-key", "four-joists")
    recording = Server.shop.record(plant.seen_pile(1), :made, 4)
    _ = simulate(() => same_call.post_call(recording))
    same_call.send(recording)
    expect plant.counts() == [4]
  })
}

test "a mistake is undone once, and only while its pieces are on hand" {
  play(() => {
    plant = issued_plant()
    plant.record(1, :made, 4)
    plant.shorten_joists()
    plant.record(1, :reworked(Mark(2)), 3)
    expect undo_entry(plant, 1) fails e and e.message == "That takes 4 of B1, but the shop has 1."

    undo_entry(plant, 0)
    expect plant.counts() == [4, 0]
    expect undo_entry(plant, 0) fails e and e.message.starts_with("An undo can't be undone.")
    expect undo_entry(plant, 1) fails e and e.message == "That has already been undone."
    undo_entry(plant, 2)
    expect plant.counts() == [0, 0]
  })
}

test "of three workers who undo the same entry at once, one gets through" {
  play(() => {
    plant = issued_plant()
    plant.record(1, :made, 5)
    plant.record(1, :made, 1)
    newest = plant.worker.send(Server.shop.log(plant.job, none)).items[0]
    undoing = Server.shop.undo(plant.job, newest.id)
    simulate(only: [], () => {
      replies = tasks.map_index(3, _ => plant.worker.post_call(undoing))
      expect replies.count(reply => reply.contains("already been undone")) == 2
    })

    expect plant.counts() == [5]
  })
}

test "the shop works to the issued list, whatever the draft says" {
  play(() => {
    plant = issued_plant()
    plant.record(1, :made, 4)
    before = plant.worker.send(Server.shop.worklist(plant.job))
    plant.change(typed("Joist", 3000, quantity: 1))
    expect plant.worker.send(Server.shop.worklist(plant.job)) == before
  })
}

test "only the shop records or undoes work" {
  play(() => {
    plant = issued_plant()
    plant.record(1, :made, 4)
    for person in [copy plant.drafter, copy plant.checker] {
      impostor = Plant { ..plant, worker: person }
      expect impostor.record(1, :made, 1) fails e and e.kind is :forbidden
      expect undo_entry(impostor, 0) fails e
        and e.message == "Only a shop worker can record pieces."
    }
  })
}

test "jobs that share a mark keep their own pieces, logs and revisions" {
  play(() => {
    barn = issued_plant()
    depot = Plant { ..barn, job: barn.drafter.send(Server.jobs.add("Depot")) }
    depot.add(typed("Rafter", 6000, "50, 5950"))
    depot.issue()
    depot.record(1, :made, 5)
    expect barn.counts() == [0] and depot.counts() == [5]
    expect barn.worker.send(Server.shop.log(barn.job, none)).items.is_empty()
    expect barn.worker.send(Server.revisions.list(barn.job)).size == 1
  })
}
