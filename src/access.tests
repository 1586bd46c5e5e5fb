import server/access_test { Customer }
import server/scenarios { anonymous }
import server/two_worlds
import ../share/changes { PartChange }
import ../share/part { typed }
import ../share/work { Operation }
import ./account { joined, signed_in }
import ./main { play }
import ./people { invited }
import ./plant { Plant, cut_into, issued_plant }
import ./parts
import ./jobs
import ./marks
import ./shop

// This finds each export by itself, and fails if a role can use one that it should be refused. The
// whole plant works on the same jobs, so those are listed as shared.
test "each route keeps users apart" with scenarios {
  set_time_limit(5m)
  access_test.run(play, set_up_users, [
    :shared("/_calls/account/join"),
    :shared("/_calls/reset/*"),
    :shared("/_calls/checking/*"),
    :shared("/_calls/jobs/*"),
    :shared("/_calls/marks/*"),
    :shared("/_calls/parts/*"),
    :shared("/_calls/revisions/*"),
    :shared("/_calls/shop/*"),
  ])
}

// The test above lets a `:shared` route send anything. This one plays a scene twice, changing only
// a secret, and fails if any route then sends an outsider something different.
test "only an admin can tell what a member's email address is" with scenarios {
  set_time_limit(5m)
  two_worlds.run(play, worlds => {
    (admin, (bo, _)) = (signed_in("admin"), invited("bo"))
    _ = worlds.secretly_either(
      owner: admin,
      outsiders: [bo, anonymous()],
      () => admin.post_call(Server.people.invite("Ann", "ann@example.com", :shop)),
      () => admin.post_call(Server.people.invite("Ann", "amy@example.com", :shop)),
    )
  })
}

test "the shop can't tell what's in a draft" with scenarios {
  set_time_limit(5m)
  two_worlds.run(play, worlds => {
    plant = issued_plant()
    plant.record(1, :made, 2)
    _ = worlds.secretly(owner: plant.drafter, outsiders: [plant.worker, anonymous()], () => {
      plant.drafter.post_call(Server.parts.add(plant.job, typed("Post", 3000)))
    })

    // The test can't make up arguments for this one.
    guess = PartChange { part_id: "1", before: none, after: typed("Post", 3000).to_part("1") }
    for outsider in [copy plant.worker, anonymous()] {
      _ = outsider.post_call(Server.parts.revert(plant.job, calls.Seen.of(guess)))
    }
  })
}

// The first test has to find its own way to record each kind of work, and only leaves a note if it
// can't. This one fails.
test "a shop worker can record each kind of work, and a drafter or a checker can't" with scenarios {
  (operation, counts) = each(
    (Operation.made, [4, 0]),
    (Operation.reworked(Mark(2)), [2, 1]),
    (Operation.scrapped, [2, 0]),
    (cut_into([(2, 0)]), [2, 1]),
  )
  play(() => {
    plant = issued_plant()
    plant.record(1, :made, 3)
    plant.shorten_joists()

    recording = Server.shop.record(plant.seen_pile(1), operation, 1)
    for person in [copy plant.drafter, copy plant.checker] {
      expect person.send(recording) fails e and e.kind is :forbidden
    }

    expect plant.counts() == [3, 0]
    plant.worker.send(recording)
    expect plant.counts() == counts
  })
}

const for_anyone = "/_calls/account/* /_calls/reset/* /_calls/session /_calls/sign_out"

const reading_issued = """
  /_calls/jobs/list /_calls/jobs/one /_calls/shop/worklist /_calls/shop/log /_calls/marks/*
  /_calls/revisions/*
  """

const reading_drafts =
  "{reading_issued} /_calls/parts/list /_calls/checking/proposal /_calls/checking/stage"

const drafting = "/_calls/jobs/* /_calls/parts/* /_calls/checking/ask_for_check"
const issuing = "/_calls/checking/issue /_calls/checking/send_back"

// A role is refused whatever isn't listed for it, so a route that's added later is tested too.
fn all_but(allowed: Str) -> Text { "/_calls/* except {for_anyone} {allowed}" }

// This is called for each of two users, on one server.
fn set_up_users(name: Str) -> Customer {
  (newcomer, signed_out, admin) = (joined("new-{name}"), joined("old-{name}"), signed_in("admin"))
  expect signed_out.post("/_calls/sign_out", "").status() == 204
  (drafter, _) = invited(name, :drafter)
  (checker, _) = invited("checker-{name}", :checker)
  (worker, _) = invited("shop-{name}", :shop)
  (leaver, leaver_id) = invited("left-{name}", :drafter)

  plant = Plant { drafter, checker, worker, job: leaver.send(Server.jobs.add("{name}'s barn")) }

  // A record can't be sent twice, so the test has to make up a rework of its own. For that it needs
  // a mark to rework into on the first list, and dozens of pieces on hand.
  plant.add(typed("Joist", 6000))
  plant.add(typed("Stub", 3000))
  plant.issue()
  plant.record(1, :made, 900)
  plant.record(1, :scrapped, 1)
  plant.shorten_joists()
  plant.record(1, :reworked(Mark(2)), 1)
  plant.record(1, cut_into([(2, 0)]), 1)
  plant.add(typed("{name}'s post", 3000))
  _ = worker.send(Server.marks.one(1))
  Customer {
    people: [copy drafter, copy checker, copy worker],
    staff: [copy admin],
    staff_only: ["/_calls/people/*"],
    refused: [
      (signed_out, "/_calls/account/me"),
      (newcomer, all_but("")),
      (drafter, all_but("{reading_drafts} {drafting}")),
      (checker, all_but("{reading_drafts} {issuing}")),
      (worker, all_but("{reading_issued} /_calls/shop/*")),
    ],
    leavers: [(leaver, admin.new_call(Server.people.set_disabled(leaver_id, true)))],
  }
}
