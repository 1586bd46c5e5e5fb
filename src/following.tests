// Recording work as it's planned leaves the rest of the plan alone.
import random
import server/scenarios
import ../share/part { typed }
import ../share/plan { Plan }
import ../share/work { Work }
import ./main { play }
import ./planner { Tally }
import ./plant { Plant, replaced_plant }
import ./sample_jobs { any_job }
import ./shop

// All that a plan tells the shop to do, including where each piece of a cutting lies.
fn steps_of(planned: Plan) -> List<Work> {
  var steps = planned.cuttings.map(it => Work {
    mark: it.from.mark,
    operation: :cut(it.pieces),
    count: it.count,
  })

  for it in planned.batches {
    steps.push(Work { mark: it.from.mark, operation: :reworked(it.to.mark), count: it.count })
  }

  for line in planned.lines {
    mark = line.design.mark
    if line.scrap > 0 {
      steps.push(Work { mark, operation: :scrapped, count: line.scrap })
    }

    if line.make > 0 {
      steps.push(Work { mark, operation: :made, count: line.make })
    }
  }

  steps
}

fn shop_steps(plant: Plant) -> List<Work> {
  steps_of(plant.worker.send(Server.shop.worklist(plant.job)).plan)
}

// Records a plan's three steps in each order, and undoes them again.
fn expect_steps_stay(plant: Plant) {
  steps = shop_steps(plant)
  for order in [[0, 1, 2], [0, 2, 1], [1, 0, 2], [1, 2, 0], [2, 0, 1], [2, 1, 0]] {
    var plans: List<List<Work>> = [steps]
    for done, at in order {
      plant.record(Int(steps[at].mark), steps[at].operation, steps[at].count)
      plans.push(plans[done].filter(it => it != steps[at]))
      expect shop_steps(plant) == plans[done + 1]
    }

    for undone in 0..3 {
      plant.undo(2 * undone)
      expect shop_steps(plant) == plans[2 - undone]
    }
  }
}

test "a cutting and two reworks stay as they were, in whichever order they're done" with scenarios {
  play(() => {
    plant = replaced_plant(
      [typed("A", 11_000, "50"), typed("B", 8500, "50, 8450"), typed("C", 9500, "50")],
      [typed("D", 7000, "50", quantity: 2), typed("E", 5000, quantity: 2)],
    )
    plant.issue()
    expect shop_steps(plant).map(it => it.describe())
      == ["Cut 1 × B1 into 2 × B5", "Reworked 1 × B2 into B4", "Reworked 1 × B3 into B4"]
    expect_steps_stay(plant)
  })
}

test "three reworks stay as they were, in whichever order they're done" with scenarios {
  play(() => {
    plant = replaced_plant(
      [typed("A", 6000, "50, 5950"), typed("B", 6000, "50", quantity: 2)],
      [typed("C", 5500, "50"), typed("D", 5000, "50"), typed("E", 4500)],
    )
    plant.issue()
    steps = shop_steps(plant)
    expect steps.size == 3 and steps.all(it => it.operation is :reworked(_))
    expect_steps_stay(plant)
  })
}

// ## Any job, followed to its end

fn enter(edit job: List<Tally>, work: Work) {
  for edit it in job {
    mark = it.design.mark
    it.on_hand += work.count * work.adds_to().count(other => other == mark)
    it.on_hand -= work.count * work.takes_from().count(other => other == mark)
  }
}

test "after any part of any step, the plan is the one before, less that work" (seed: u32) {
  var rng = random.new(seed)
  var job = any_job(edit rng)
  var steps = steps_of(planner.plan(job))
  while not steps.is_empty() {
    at = rng.below(steps.size)
    planned = Int(steps[at].count)
    count = [1, planned, 1 + rng.below(planned)][rng.below(3)]
    enter(edit job, Work { ..steps[at], count })
    if count == planned { _ = steps.remove(at) } else { steps[at].count = planned - count }
    expect steps_of(planner.plan(job)) == steps
  }
}
