import test_tabs { css }
import server/scenarios
import ./main { play }
import ./people { invited }
import ./plant { issued_plant, revised_plant, table_rows }

with scenarios

test "a drafter adds jobs, but not two with one name" with test_tabs {
  play(() => {
    tab = invited("dana", :drafter).0.open_tab("/")
    expect tab.is_visible("There are no jobs yet.")
    for name in ["Barn", "Depot", "barn"] {
      tab.visit("/")
      tab.click("New job")
      tab.type("Job name", name)
      tab.click("Add job")
    }

    expect tab.is_visible("Another job has that name.")
    tab.click("Cancel")
    expect tab.texts(css("tbody a")) == ["Depot", "Barn"]
  })
}

test "a checker isn't offered a new job, and is refused one" with test_tabs {
  play(() => {
    (checker, _) = invited("chris", :checker)
    expect not checker.open_tab("/").is_visible("New job")
    expect checker.send(Server.jobs.add("Barn")) fails e
      and e.message == "Only a drafter can change a job or its parts."
  })
}

test "the list says where each job stands, and tells only the office about drafts" with test_tabs {
  play(() => {
    plant = revised_plant()
    _ = plant.add_job("Depot")
    expect table_rows(plant.worker.open_tab("/")) == ["Barn Revision 2 11 of 11 Complete"]
    expect table_rows(plant.checker.open_tab("/"))
      == ["Depot Not issued", "Barn Revision 2 11 of 11 Complete Draft has changes"]
    plant.record(2, :scrapped, 2)
    expect table_rows(plant.worker.open_tab("/")) == ["Barn Revision 2 9 of 11 2 to make"]
    plant.issue()
    expect table_rows(plant.checker.open_tab("/"))[1]
      == "Barn Revision 3 1 of 15 8 to rework or scrap"
  })
}

test "a drafter renames a job" with test_tabs {
  play(() => {
    plant = issued_plant()
    tab = plant.drafter.open_tab("/jobs/{plant.job}")
    tab.click("Rename")
    tab.type("Job name", "Hay barn")
    tab.click("Save")
    floor = plant.shop_tab()
    expect floor.texts(css("h1")) == ["Hay barn"] and not floor.is_visible("Rename")
    expect floor.has_text(css("main > header"), "Revision 1, issued by chris")
  })
}
