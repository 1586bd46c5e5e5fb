import test_tabs { css }
import server/scenarios
import ./main { play }
import ./plant { issued_plant, new_plant, table_rows }

with scenarios, test_tabs

test "each revision reads as it was issued, whatever has happened since" {
  play(() => {
    plant = issued_plant()
    plant.shorten_joists()
    plant.remove("Joist")
    tab = plant.worker.open_tab("/jobs/{plant.job}/revisions")
    expect tab.is_visible("The wall moved.")
    expect table_rows(tab) == [
      "Joist Changed B1 B2 IPE200 6000 5800 50, 5950 50, 5750 6",
      "Joist B2 IPE200 5800 50, 5750 6",
    ]
    tab.click("Revision 1")
    expect table_rows(tab) == ["Joist B1 IPE200 6000 50, 5950 6"]
    tab.visit("/jobs/{plant.job}/revisions?number=3")
    expect tab.is_visible("There's no such revision.")
  })
}

test "a new job has no revisions and an empty log" {
  play(() => {
    plant = new_plant()
    tab = plant.drafter.open_tab("/jobs/{plant.job}/revisions")
    expect tab.is_visible("No revision has been issued yet.")
    tab.click("Shop log")
    expect tab.is_visible("The shop hasn't recorded anything yet.")
  })
}

test "the log keeps a mistake beside its undoing" {
  play(() => {
    plant = issued_plant()
    plant.record(1, :made, 4)
    plant.record(1, :scrapped, 1)
    tab = plant.worker.open_tab("/jobs/{plant.job}/log")
    tab.click("Undo: Scrapped 1 × B1")
    tab.click("Undo it")
    expect tab.texts(css(".log p")) == ["Undid “Scrapped 1 × B1”", "Scrapped 1 × B1", "Made 4 × B1"]
    expect tab.texts(css(".log del")) == ["Scrapped 1 × B1"] and tab.count(css(".log button")) == 1
    expect tab.texts(css(".log small")).all(it => it.starts_with("sam, "))
    expect plant.checker.open_tab("/jobs/{plant.job}/log").count(css(".log button")) == 0
  })
}

test "the log's second page starts where its first ends" {
  play(() => {
    plant = issued_plant()
    for count in 1..=52 { plant.record(1, :made, count) }
    tab = plant.worker.open_tab("/jobs/{plant.job}/log")
    expect tab.texts(css(".log p")).last() == "Made 3 × B1"
    tab.click("Older entries")
    expect tab.texts(css(".log p")) == ["Made 2 × B1", "Made 1 × B1"]
  })
}
