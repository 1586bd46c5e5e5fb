import test_tabs { css }
import server/scenarios { wait }
import ../share/part { typed }
import ./main { play }
import ./plant { issued_plant, new_plant, revised_plant, table_rows }

with scenarios, test_tabs

test "the register has only issued marks, and can be sorted and searched" {
  play(() => {
    tab = revised_plant().worker.open_tab("/marks")
    expect table_rows(tab) == [
      "B1 IPE200 6000 50, 5950 Barn: Joist",
      "B2 HEA160 3000 Barn: Post",
      "B3 L50X5 2000 Barn: Brace",
    ]
    tab.click("Length (mm)")
    expect tab.texts(css("tbody .mark")) == ["B3", "B2", "B1"]
    tab.type("Search", "b2")
    wait(1s)
    expect table_rows(tab) == ["B2 HEA160 3000 Barn: Post"]
    tab.visit("/marks/4")
    expect tab.is_visible("That mark has never been issued.")
  })
}

test "equal profiles go by length and equal lengths by mark, and the other way is the reverse" {
  play(() => {
    plant = new_plant()
    plant.paste("A,IPE200,6000,,1\nB,HEA160,4000,,1\nC,IPE200,3000,,1\nD,IPE200,3000,50,1")
    plant.issue()
    tab = plant.worker.open_tab("/marks")
    presses = [
      ("Profile", "B2 B3 B4 B1"),
      ("Profile", "B1 B4 B3 B2"),
      ("Length (mm)", "B3 B4 B2 B1"),
      ("Length (mm)", "B1 B2 B4 B3"),
    ]
    for (heading, marks) in presses {
      tab.click(heading)
      expect tab.texts(css("tbody .mark")).join(" ") == marks
    }
  })
}

test "a mark that has left a list still shows its shape, and each job that has had it" {
  play(() => {
    barn = issued_plant()
    barn.record(1, :made, 4)
    barn.shorten_joists()
    depot = barn.add_job("Depot")
    depot.add(typed("Rafter", 6000, "50, 5950", quantity: 2))
    depot.add(typed("Lintel", 6000, "50, 5950", quantity: 3))
    depot.issue()

    tab = barn.worker.open_tab("/marks/1")
    expect tab.texts(css(".drawing text")) == ["6000", "50", "5950"]
    expect tab.texts(css("main li")) == [
      "Barn No longer on the list 4 on hand, 0 needed",
      "Depot Rafter, Lintel 0 on hand, 5 needed",
    ]
  })
}
