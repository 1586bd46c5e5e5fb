import tasks
import server/scenarios
import ../share/part { clear_lists, shows_how_to_list, typed, unclear_lists }
import ./main { play }
import ./plant { new_plant }

with scenarios

test "a drafter adds, changes and removes parts" {
  play(() => {
    plant = new_plant()
    plant.add(typed("Joist", 6000, "5950; 50", profile: "ipe 200"))
    plant.add(typed("Post", 3000))
    plant.add(typed("Brace", 2000))
    plant.change(typed("Post", 3100, quantity: 4))
    plant.remove("Brace")
    expect plant.parts().map(it => it.typed())
      == [typed("Joist", 6000, "50, 5950"), typed("Post", 3100, quantity: 4)]
    expect plant.add(typed("joist", 100)) fails e and e.message == "Another part has that name."
  })
}

test "a screen that's out of date can't overwrite or remove a part" {
  play(() => {
    plant = new_plant()
    plant.add(typed("Joist", 6000))
    stale = plant.part("Joist")
    plant.change(typed("Joist", 5800))

    overwrite =
      Server.parts.update(plant.job, stale.id, Edit.of(stale.typed(), typed("Joist", 6100)))
    expect plant.drafter.send(overwrite) fails e and e.code == "changed_elsewhere"
    expect plant.drafter.send(Server.parts.remove(plant.job, Seen.of(stale))) fails e
      and e.code == "changed_elsewhere"
    plant.remove("Joist")
    expect plant.drafter.send(overwrite) fails e and e.message == "Someone has removed that part."
  })
}

test "parts that are added at once are all kept" {
  play(() => {
    plant = new_plant()
    _ = tasks.map_index(
      4,
      i => plant.drafter.post_call(Server.parts.add(plant.job, typed("J{i}", 6000))),
    )
    expect plant.parts().map(it => Text(it.name)).sorted() == ["J0", "J1", "J2", "J3"]
  })
}

test "a checker can read a draft but not change it, and the shop can do neither" {
  play(() => {
    plant = new_plant()
    plant.add(typed("Joist", 6000))
    expect plant.checker.send(Server.parts.list(plant.job)).size == 1
    expect plant.worker.send(Server.parts.list(plant.job)) fails e
      and e.message == "The shop sees a list once a checker has issued it."
    for person in [copy plant.checker, copy plant.worker] {
      expect person.send(Server.parts.add(plant.job, typed("Post", 3000))) fails e
        and e.kind is :forbidden
    }
  })
}

test "a paste saves nothing if a row is bad, or would replace a part that wasn't seen" {
  play(() => {
    plant = new_plant()
    plant.add(typed("Joist", 6000))
    expect plant.paste("Post,IPE200,3000,,1\nTie,IPE200,0,,1") fails e
      and e.message.starts_with("Row 2")
    expect plant.paste("Post,IPE200,3000,,1\nJoist,IPE200,10,,1") fails e
      and e.code == "changed_elsewhere"
    expect plant.parts().map(it => it.typed()) == [typed("Joist", 6000)]
  })
}

test "a job can have 1,000 parts, but no more" {
  play(() => {
    plant = new_plant()
    plant.paste(List.filled_by(1_000, i => "P{i},L50,900,,1").join("\n"))
    expect plant.add(typed("One more", 900)) fails e
      and e.message.starts_with("A job can have up to 1000 parts.")
  })
}

test "only a drafter takes back a change, and only until it's issued" {
  play(() => {
    plant = new_plant()
    plant.add(typed("Joist", 6000))
    reverting = Server.parts.revert(plant.job, Seen.of(plant.changes()[0].unmarked()))
    expect plant.checker.send(reverting) fails e and e.kind is :forbidden
    plant.issue()
    expect plant.drafter.send(reverting) fails e
      and e.message == "That change has already been issued or taken back."
  })
}

test "a list of holes is read by the same rule whether it's typed or pasted" {
  play(() => {
    plant = new_plant()
    for holes in unclear_lists {
      expect plant.add(typed("Joist", 6000, holes)) fails e and shows_how_to_list(e.message)
      for row in ["Joist\tIPE200\t6000\t{holes}\t1", "Joist,IPE200,6000,\"{holes}\",1"] {
        expect plant.paste(row) fails e and shows_how_to_list(e.message)
      }
    }

    expect plant.parts().is_empty()
    for holes in clear_lists {
      plant.paste("Pasted\tIPE200\t6000\t{holes}\t1")
      plant.add(typed("Typed", 6000, holes))
      expect plant.parts().map(it => it.typed().holes) == ["50, 150", "50, 150"]
      for name in ["Pasted", "Typed"] { plant.remove(name) }
    }
  })
}
