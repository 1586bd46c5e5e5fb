import test_tabs { css }
import server/scenarios
import ./main { play }
import ./people { invited }

with scenarios

test "a drafter adds jobs, but not two with one name" with test_tabs {
  play(() => {
    tab = invited("dana", :drafter).0.open_tab("/")
    expect tab.is_visible("There are no jobs yet.")
    for name in ["Barn", "Depot", "barn"] {
      tab.visit("/")
      tab.click("New job")
      tab.type("Job name", name)
      tab.click("Add job")
    }

    expect tab.is_visible("Another job has that name.")
    tab.click("Cancel")
    expect tab.texts(css("tbody a")) == ["Depot", "Barn"]
  })
}

test "a checker isn't offered a new job, and is refused one" with test_tabs {
  play(() => {
    (checker, _) = invited("chris", :checker)
    expect not checker.open_tab("/").is_visible("New job")
    expect checker.send(Server.jobs.add("Barn")) fails e
      and e.message == "Only a drafter can change a job or its parts."
  })
}
