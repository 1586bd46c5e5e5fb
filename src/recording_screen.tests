import test_tabs { BrowserTab, css }
import server/scenarios { becomes_true, wait }
import ./main { play }
import ./plant { issued_plant }
import ../share/mark { Mark }

with scenarios, test_tabs

// Keep, rework, scrap and make new.
fn totals(tab: BrowserTab) -> List<Text> { tab.texts(css(".totals dt + dd")) }

fn save(tab: BrowserTab, count: Int) {
  tab.type(css("input.count"), "{count}")
  tab.click("Save")
}

test "a worker makes joists, hears of a revision, and reworks them" {
  play(() => {
    plant = issued_plant()
    tab = plant.shop_tab()
    tab.click("Record B1 made")
    expect tab.is_visible("The plan calls for 6.")
    save(tab, 4)
    expect totals(tab) == ["4", "0", "0", "2"]

    plant.shorten_joists()
    wait(2s)
    expect totals(tab) == ["0", "4", "0", "2"]
    tab.click("Record B1 reworked into B2")
    expect tab.is_visible("The plan calls for 4.")
    expect tab.texts(css("dialog .drawing text")) == ["−200", "5800", "50", "5750"]
    save(tab, 3)
    expect totals(tab) == ["3", "1", "0", "2"] and tab.is_visible("Reworked 3 × B1 into B2")

    tab.click("Record B2 made")
    expect tab.texts(css("dialog .drawing text")) == ["5800", "50", "5750"]
    expect tab.is_visible("The plan calls for 2.")
    expect tab.has_text(css("dialog.roomy"), "3 on hand, 6 needed.")
    expect tab.has_text(css("dialog .alert"), "Another 1 should come from rework.")
  })
}

test "a worker records pieces of a mark that has left the list, and scraps the extra ones" {
  play(() => {
    plant = issued_plant()
    plant.shorten_joists()
    tab = plant.shop_tab()
    tab.click("Marks that are no longer on the list")
    tab.click("Record B1 made")
    save(tab, 8)
    expect totals(tab) == ["0", "6", "2", "0"]
    tab.click("Record B1 scrapped")
    expect tab.is_visible("The plan calls for 2.")
    save(tab, 9)
    expect tab.is_visible("That takes 9 of B1, but the shop has 8.")
    save(tab, 0)
    expect tab.is_visible("Enter a number from 1 to 9999.")
    save(tab, 2)
    expect totals(tab) == ["0", "6", "0", "0"]
  })
}

test "a spoiled piece is scrapped, and has to be made again" {
  play(() => {
    plant = issued_plant()
    plant.record(1, :made, 6)
    tab = plant.shop_tab()
    tab.click("Record B1 made")
    tab.click("What was done")
    tab.click("Scrapped")
    save(tab, 1)
    expect totals(tab) == ["5", "0", "0", "1"]
  })
}

test "a worker is stopped once if a workmate has just recorded the same mark" {
  play(() => {
    plant = issued_plant()
    tab = plant.shop_tab()
    tab.click("Record B1 made")
    plant.record(1, :made, 2)
    wait(2s)
    save(tab, 2)
    expect tab.has_text(css("dialog.roomy"), "has changed since") and plant.counts() == [2]
    tab.click("Save")
    expect plant.counts() == [4]
  })
}

test "a screen that missed four pieces being made and then reworked can't record them again" {
  play(() => {
    plant = issued_plant()
    plant.shorten_joists()
    tab = plant.shop_tab()
    tab.click("Marks that are no longer on the list")
    tab.click("Record B1 made")
    tab.set_network(:offline)
    plant.record(1, :made, 4)
    plant.record(1, :reworked(Mark(2)), 4)
    save(tab, 4)
    tab.set_network(:ok)
    wait(45s)
    expect plant.counts() == [0, 4]
    expect tab.has_text(css("dialog.roomy"), "Someone has just recorded B1")

    // They may be other pieces after all.
    tab.click("Save")
    expect plant.counts() == [4, 4]
  })
}

test "pieces are counted once, whatever the network does" {
  play(() => {
    plant = issued_plant()
    tab = plant.shop_tab()
    tab.click("Record B1 made")
    tab.set_network(each(:lost_request(1), :lost_reply(1), :repeat(5s)))
    save(tab, 2)
    wait(45s)
    expect plant.counts() == [2] and not tab.is_visible("Save")
  })
}

test "a drafter can watch the shop's work, but has no buttons for it" {
  play(() => {
    plant = issued_plant()
    tab = plant.drafter.open_tab("/jobs/{plant.job}")
    expect totals(tab) == ["0", "0", "0", "6"] and not tab.is_visible("Record B1 made")
  })
}
