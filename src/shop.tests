import tasks
import server/scenarios
import ../share/cutting { Piece }
import ../share/part { typed }
import ./main { play }
import ./plant { Plant, cut_into, halved_plant, issued_plant, mixed_plant, replaced_plant }
import ./revisions

with scenarios

test "pieces that were cut to an earlier revision can still be recorded, and then reworked" {
  play(() => {
    plant = issued_plant()
    plant.shorten_joists()
    plant.record(1, :made, 4)
    plant.record(1, :reworked(Mark(2)), 3)
    plant.record(2, :scrapped, 1)
    expect plant.counts() == [1, 2]
  })
}

test "work that couldn't have been done is refused" {
  play(() => {
    plant = issued_plant()
    plant.shorten_joists()
    plant.record(2, :made, 2)
    expect plant.record(2, :scrapped, 3) fails e
      and e.message == "That takes 3 of B2, but the shop has 2."
    expect plant.record(1, :reworked(Mark(2)), 1) fails e
      and e.message == "That takes 1 of B1, but the shop has 0."
    expect plant.record(2, :reworked(Mark(1)), 1) fails e
      and e.message == "B2 can't be cut and drilled into B1."
    expect plant.record(2, :reworked(Mark(2)), 1) fails e
      and e.message == "B2 can't be cut and drilled into B2."

    plant.add(typed("Not issued", 1000))
    for mark in [3, -1] {
      expect plant.record(mark, :made, 1) fails e and e.message.contains("never been issued")
      expect plant.record(2, :reworked(Mark(mark)), 1) fails e
        and e.message.contains("never been issued")
    }

    expect plant.counts() == [0, 2]
  })
}

test "of three workers who record the same pieces at once, one gets through" {
  play(() => {
    plant = issued_plant()
    recording = Server.shop.record(plant.seen_pile(1), :made, 4)
    simulate(only: [], () => {
      replies = tasks.map_index(3, _ => plant.worker.post_call(recording))
      expect replies.count(reply => reply.contains("Someone has just recorded B1")) == 2
    })

    expect plant.counts() == [4]
  })
}

test "a worker whose screen has missed a revision is told of it" {
  play(() => {
    plant = issued_plant()
    stale = plant.seen_pile(1)
    plant.shorten_joists()
    expect plant.worker.send(Server.shop.record(stale, :made, 1)) fails e
      and e.message.starts_with("Revision 2 has just been issued.")
  })
}

test "pieces are counted once, even if the server crashes or its disk fails" {
  play(() => {
    plant = issued_plant()
    same_call = plant.worker.with_header("idempotency-key", "four-joists")
    recording = Server.shop.record(plant.seen_pile(1), :made, 4)
    _ = simulate(() => same_call.post_call(recording))
    same_call.send(recording)
    expect plant.counts() == [4]
  })
}

test "a mistake is undone once, and only while its pieces are on hand" {
  play(() => {
    plant = issued_plant()
    plant.record(1, :made, 4)
    plant.shorten_joists()
    plant.record(1, :reworked(Mark(2)), 3)
    expect plant.undo(1) fails e and e.message == "That takes 4 of B1, but the shop has 1."

    plant.undo(0)
    expect plant.counts() == [4, 0]
    expect plant.undo(0) fails e and e.message.starts_with("An undo can't be undone.")
    expect plant.undo(1) fails e and e.message == "That has already been undone."
    plant.undo(2)
    expect plant.counts() == [0, 0]
  })
}

test "of three workers who undo the same entry at once, one gets through" {
  play(() => {
    plant = issued_plant()
    plant.record(1, :made, 5)
    plant.record(1, :made, 1)
    newest = plant.worker.send(Server.shop.log(plant.job, none)).items[0]
    undoing = Server.shop.undo(plant.job, newest.id)
    simulate(only: [], () => {
      replies = tasks.map_index(3, _ => plant.worker.post_call(undoing))
      expect replies.count(reply => reply.contains("already been undone")) == 2
    })

    expect plant.counts() == [5]
  })
}

test "the shop works to the issued list, whatever the draft says" {
  play(() => {
    plant = issued_plant()
    plant.record(1, :made, 4)
    before = plant.worker.send(Server.shop.worklist(plant.job))
    plant.change(typed("Joist", 3000, quantity: 1))
    expect plant.worker.send(Server.shop.worklist(plant.job)) == before
  })
}

test "only the shop records or undoes work" {
  play(() => {
    plant = issued_plant()
    plant.record(1, :made, 4)
    for person in [copy plant.drafter, copy plant.checker] {
      impostor = Plant { ..plant, worker: person }
      expect impostor.record(1, :made, 1) fails e and e.kind is :forbidden
      expect impostor.undo(0) fails e and e.message == "Only a shop worker can record pieces."
    }
  })
}

test "jobs that share a mark keep their own pieces, logs and revisions" {
  play(() => {
    barn = issued_plant()
    depot = barn.add_job("Depot")
    depot.add(typed("Rafter", 6000, "50, 5950"))
    depot.issue()
    depot.record(1, :made, 5)
    expect barn.counts() == [0] and depot.counts() == [5]
    expect barn.worker.send(Server.shop.log(barn.job, none)).items.is_empty()
    expect barn.worker.send(Server.revisions.list(barn.job)).size == 1
  })
}

// ## Cuttings

fn logged(plant: Plant) -> List<Text> {
  plant.worker.send(Server.shop.log(plant.job, none)).items.map(it => it.work.describe())
}

test "a cutting that couldn't have been done is refused, with the reason" {
  play(() => {
    plant = mixed_plant()
    impossible = [
      (
        cut_into([(2, 0), (3, 7004)]),
        "The B2 that begins at 0 mm and the B3 that begins at 7004 mm overlap, or don't leave 5 mm for the saw.",
      ),
      (
        cut_into([(2, 0), (3, 8001)]),
        "The B3 that begins at 8001 mm would stick out of the 12000 mm bar.",
      ),
      (cut_into([(2, -1)]), "The B2 that begins at -1 mm would stick out of the 12000 mm bar."),
      (cut_into([(1, 0)]), "B1 can't be cut into B1."),
      (cut_into([]), "A cutting has to give a piece. Record a bar that gave none as scrapped."),
      (cut_into(List.filled(101, (4, 0))), "A bar gives up to 100 pieces."),
    ]
    for (operation, reason) in impossible {
      expect plant.record(1, operation, 1) fails e and e.message == reason
    }

    expect plant.record(1, cut_into([(2, 0), (3, 7005)]), 2) fails e
      and e.message == "That takes 2 of B1, but the shop has 1."

    // B5 is the plant's, but another job's.
    depot = plant.add_job("Depot")
    depot.add(typed("Stub", 300))
    depot.issue()
    for mark in [5, 6, -1] {
      expect plant.record(1, cut_into([(2, 0), (mark, 7005)]), 1) fails e
        and e.message.contains("never been issued")
    }

    for person in [copy plant.drafter, copy plant.checker] {
      expect Plant { ..plant, worker: person }.record(1, cut_into([(2, 0), (3, 7005)]), 1) fails e
        and e.kind is :forbidden
    }

    expect plant.counts() == [1, 0, 0, 0] and logged(plant) == ["Made 1 × B1"]
  })
}

test "a cutting that isn't the plan's is taken, with its pieces in any order" {
  play(() => {
    plant = mixed_plant()
    plant.record(1, cut_into([(4, 10_500), (3, 1), (4, 5000)]), 1)
    expect plant.counts() == [0, 0, 1, 2]
    expect logged(plant)[0] == "Cut 1 × B1 into 2 × B4, 1 × B3"
  })
}

test "the server goes by which way round each piece lies" {
  play(() => {
    plant = replaced_plant([typed("Beam", 12_000, "50, 11950")], [typed("Half", 5990, "50")])
    plant.issue()
    expect plant.record(1, cut_into([(2, 0), (2, 6010)]), 1) fails e and e.kind is :invalid
    plant.record(
      1,
      :cut([
        Piece { mark: Mark(2), start: 0, is_turned: false },
        Piece { mark: Mark(2), start: 6010, is_turned: true },
      ]),
      1,
    )
    expect plant.counts() == [0, 2]
  })
}

test "a cutting is undone whole, and only while all of its pieces are on hand" {
  play(() => {
    plant = mixed_plant()
    plant.record(1, cut_into([(2, 0), (3, 7005)]), 1)
    plant.record(3, :scrapped, 1)
    expect plant.undo(1) fails e and e.message == "That takes 1 of B3, but the shop has 0."
    expect plant.counts() == [0, 1, 0, 0]

    plant.undo(0)
    plant.undo(2)
    expect plant.counts() == [1, 0, 0, 0]

    plant.record(1, cut_into([(2, 0)]), 1)
    entries = logged(plant)
    scenarios.kill()
    scenarios.start([])
    expect plant.counts() == [0, 1, 0, 0] and logged(plant) == entries
    expect plant.worker.send(Server.shop.worklist(plant.job)).plan.lines.map(it => it.make)
      == [0, 0, 1, 2]
  })
}

test "an undo needs every piece of a mark that a bar gave twice" {
  play(() => {
    plant = mixed_plant()
    plant.record(1, cut_into([(4, 0), (4, 1505)]), 1)
    plant.record(4, :scrapped, 1)
    expect plant.undo(1) fails e and e.message == "That takes 2 of B4, but the shop has 1."
  })
}

test "a refused undo names the first of the cutting's marks that has too few, as they were sent" {
  play(() => {
    plant = replaced_plant([typed("Beam", 12_000)], [typed("Long", 7000), typed("Middle", 4000)])
    plant.issue()
    plant.record(1, cut_into([(3, 7005), (2, 0)]), 1)
    for mark in [2, 3] { plant.record(mark, :scrapped, 1) }
    expect plant.undo(2) fails e and e.message == "That takes 1 of B3, but the shop has 0."
  })
}

test "a cutting can be of more bars than any other record" {
  play(() => {
    plant = replaced_plant([typed("Beam", 12_000, quantity: 9999)], [typed("Half", 5900)])
    plant.issue()
    plant.record(1, :made, 2)
    for operation in [Operation.made, :scrapped, :reworked(Mark(2))] {
      expect plant.record(1, operation, 10_000) fails e
        and e.message == "Enter a number from 1 to 9999."
    }

    halves = cut_into([(2, 0), (2, 5905)])
    expect plant.record(1, halves, Int.max_value()) fails e and e.kind is :invalid
    plant.record(1, halves, 10_001)
    expect plant.counts() == [0, 20_002]
    plant.undo(0)
    expect plant.counts() == [10_001, 0]
  })
}

test "impossible work is refused first, then a number, then an old screen, then too few pieces" {
  play(() => {
    plant = halved_plant()
    plant.issue()
    stale = plant.seen_pile(1)
    plant.record(1, :scrapped, 1)
    refusals: List<(Operation, Count, Str)> = [
      (:reworked(Mark(1)), 10_000, "B1 can't be cut and drilled into B1."),
      (:scrapped, 10_000, "Enter a number from 1 to 9999."),
      (cut_into([(2, 0), (2, 5900)]), 10_000, "overlap"),
      (cut_into([(2, 0), (2, 5905)]), 10_000, "Someone has just recorded B1"),
      (:scrapped, 5, "Someone has just recorded B1"),
    ]
    for (operation, count, reason) in refusals {
      expect plant.worker.send(Server.shop.record(stale, operation, count)) fails e
        and e.message.contains(reason)
    }

    expect plant.counts() == [3, 0]
  })
}

test "of three workers who record the same cutting at once, one gets through" {
  play(() => {
    plant = replaced_plant([typed("Beam", 12_000, quantity: 4)], [typed("Half", 5900)])
    plant.issue()
    recording = Server.shop.record(plant.seen_pile(1), cut_into([(2, 0), (2, 5905)]), 1)
    simulate(only: [], () => {
      replies = tasks.map_index(3, _ => plant.worker.post_call(recording))
      expect replies.count(reply => reply.contains("Someone has just recorded B1")) == 2
    })

    expect plant.counts() == [3, 2]
  })
}

test "a cutting moves all of its counts or none, even if the server crashes or its disk fails" {
  play(() => {
    plant = mixed_plant()
    same_call = plant.worker.with_header("idempotency-key", "one-beam")
    recording = Server.shop.record(plant.seen_pile(1), cut_into([(2, 0), (3, 7005)]), 1)
    _ = simulate(() => same_call.post_call(recording))
    expect plant.counts() is [1, 0, 0, 0] | [0, 1, 1, 0]
    same_call.send(recording)
    expect plant.counts() == [0, 1, 1, 0]
  })
}
