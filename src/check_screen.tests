import test_tabs { css }
import server/scenarios { wait }
import ../share/part { typed }
import ./main { play }
import ./plant { issued_plant, revised_plant, replaced_plant, table_rows }

with scenarios, test_tabs

test "a checker sees each change and what it would cost, and then issues the list" {
  play(() => {
    plant = revised_plant()
    tab = plant.checker.open_tab("/jobs/{plant.job}/check")
    expect tab.is_visible("6 changes for revision 3")
    expect table_rows(tab) == [
      "Joist Changed B1 New 1 IPE200 6000 5800 50, 5950 50, 5750 6 5",
      "Post Changed B2 New 2 HEA160 3000 3200 none 3 4",
      "Tie Added New 3 L50X5 2000 1500 2",
      "Edge joist Added B1 IPE200 6000 50, 5950 1",
      "Loft joist Added New 1 IPE200 5800 50, 5750 3",
      "Brace Removed B3 L50X5 2000 none 2",
    ]
    expect tab.texts(css("del")) == ["B1", "6000", "50, 5950", "6", "B2", "3000", "3"]
    expect tab.texts(css(".totals dt + dd")) == ["1", "7", "3", "7"]
    expect tab.texts(css(".batch h3")) == ["5 × B1 into New 1", "2 × B3 into New 3"]

    tab.click("Issue to the shop")
    tab.click("Issue")
    expect tab.address() == "/jobs/{plant.job}"
    expect tab.texts(css(".batch h3")) == ["5 × B1 into B4", "2 × B3 into B6"]
    tab.click("Check and issue")
    expect tab.is_visible("The draft has no changes to issue.")
  })
}

test "a tie goes the same way for the shop as in the preview, though another job had the marks" {
  play(() => {
    (near, far) = (typed("Near", 5000, "100"), typed("Far", 5000, "200"))
    plant = replaced_plant([typed("Beam", 6000)], [far, near])
    depot = plant.add_job("Depot")
    depot.add(near)
    depot.add(far)
    depot.issue()

    tab = plant.checker.open_tab("/jobs/{plant.job}/check")
    previewed = tab.texts(css(".batch"))
    tab.click("Issue to the shop")
    tab.click("Issue")
    expect previewed.size == 1 and tab.texts(css(".batch")) == previewed
  })
}

test "a change that comes while the checker is reading stops their first press" {
  play(() => {
    plant = issued_plant()
    plant.add(typed("Post", 3000))
    tab = plant.checker.open_tab("/jobs/{plant.job}/check")
    tab.click("Issue to the shop")
    plant.change(typed("Post", 3000, quantity: 800))
    wait(2s)
    tab.click("Issue")
    expect tab.has_text(css("body"), "has changed since") and plant.counts().size == 1
  })
}

test "a drafter sees what their changes would cost, but can't issue them" {
  play(() => {
    plant = revised_plant()
    tab = plant.drafter.open_tab("/jobs/{plant.job}/check")
    expect tab.texts(css(".totals dt + dd")) == ["1", "7", "3", "7"]
    expect not tab.is_visible("Issue to the shop")
  })
}

test "a draft goes to the checker, comes back with a reason, and goes again" {
  play(() => {
    plant = issued_plant()
    plant.add(typed("Post", 3000))
    office = plant.drafter.open_tab("/jobs/{plant.job}/check")
    desk = plant.checker.open_tab("/jobs/{plant.job}/check")
    expect desk.has_text(css(".alert"), "may not be finished")
      and not desk.is_visible("Ask for a check")
    office.click("Ask for a check")
    wait(2s)
    expect desk.texts(css(".alert")) == ["dana has asked for this list to be checked."]
    expect desk.is_visible("Waiting for a check")

    desk.click("Send back")
    desk.click("Send")
    expect desk.is_visible("Say what needs to change.")
    desk.type("What needs to change", "It needs a hole.")
    desk.click("Send")
    plant.change(typed("Post", 3000, "60"))
    office.visit("/jobs/{plant.job}/parts")
    expect office.texts(css(".alert")) == ["chris sent this list back: It needs a hole."]
    expect office.is_visible("Sent back")

    office.click("Check and issue")
    office.click("Ask for a check")
    plant.change(typed("Post", 3000, "70"))
    wait(2s)
    expect desk.has_text(css(".alert"), "may not be finished")
  })
}

test "a drafter takes back each change, until the draft is the issued list again" {
  play(() => {
    plant = revised_plant()
    plant.remove("Joist")
    expect not plant.checker.open_tab("/jobs/{plant.job}/check")
      .is_visible("Take back the change to Post")
    tab = plant.drafter.open_tab("/jobs/{plant.job}/check")
    for name in ["Post", "Brace", "Tie", "Joist", "Edge joist", "Loft joist"] {
      wait(1s)
      tab.click("Take back the change to {name}")
      tab.click("Take it back")
    }

    expect tab.is_visible("The draft has no changes to issue.")
  })
}
