import calls { Seen }
import test_tabs { BrowserTab, css }
import server/scenarios { becomes_true }
import ../share/part { TypedPart, typed }
import ../share/sheet { with_finishes }
import ./main { play }
import ./plant { issued_plant, new_plant, table_rows }
import ./parts

with scenarios, test_tabs

fn fill_in(tab: BrowserTab, part: TypedPart) {
  tab.type("Part name", part.name)
  tab.type("Profile", part.profile)
  tab.type("Length in mm", part.length)
  tab.type("Holes, in mm from the left end", part.holes)
  tab.type("How many", part.quantity)
}

test "a drafter enters two mirrored parts, and sees them share a mark" {
  play(() => {
    plant = new_plant()
    tab = plant.drafter.open_tab("/jobs/{plant.job}/parts")
    expect tab.is_visible("This list has no parts.")
    tab.click("New part")
    for part in [typed("Left", 4000, "1000", 2), typed("Right", 4000, "3000", 3, "ipe 200")] {
      fill_in(tab, part)
      tab.click("Add part")
    }

    tab.click("Close")
    expect table_rows(tab) == ["Left New 1 IPE200 4000 1000 2", "Right New 1 IPE200 4000 3000 3"]
    expect tab.is_visible("5 pieces in 1 mark")
    expect tab.attribute(css("tr:last-child .thumbnail circle"), "cx") == "75%"
    expect tab.count(css(".turned")) == 1 and tab.count(css("tr:last-child .turned")) == 1
  })
}

test "the bar is drawn to scale as it's typed, and a bad hole is explained" {
  play(() => {
    plant = new_plant()
    tab = plant.drafter.open_tab("/jobs/{plant.job}/parts")
    tab.click("New part")
    fill_in(tab, typed("Post", 4000, "3000"))
    expect tab.texts(css(".drawing text")) == ["4000", "3000"]
    expect tab.attribute(css(".drawing circle"), "cx") == "75%"

    tab.type("Length in mm", "2500")
    tab.click("Add part")
    expect tab.texts(css(".field-error")) == ["A hole at 3000 isn't within a 2500 mm bar."]
    expect tab.value("Part name") == "Post" and plant.parts().is_empty()
  })
}

test "a checker watches a part being changed and removed, with no buttons of their own" {
  play(() => {
    plant = issued_plant()
    tab = plant.drafter.open_tab("/jobs/{plant.job}/parts")
    watcher = plant.checker.open_tab("/jobs/{plant.job}/parts")
    expect not watcher.is_visible("New part") and not watcher.is_visible("Edit Joist")

    tab.click("Edit Joist")
    tab.type("Length in mm", "6200")
    tab.click("Save")
    expect becomes_true(5s, () => table_rows(watcher) == ["Joist New 1 IPE200 6200 50, 5950 6"])
    tab.click("Remove Joist")
    tab.click("Remove")
    expect plant.parts().is_empty()
  })
}

test "pasted rows add parts, and replace those that have their names" {
  play(() => {
    plant = issued_plant()
    plant.add(typed("Brace", 2000))
    tab = plant.drafter.open_tab("/jobs/{plant.job}/parts")
    tab.click("Paste rows")
    tab.type("Rows", "Post\tIPE200\t3 m\t\t2")
    expect tab.is_visible("Row 1: Enter a length in whole mm, from 1 to 50000.")
    tab.type(
      "Rows",
      "Post\tIPE200\t3000\t\t2\nJoist\tIPE200\t6000\t50;5950\t9\nTie\tIPE200\t2000\t\t1",
    )
    expect tab.is_visible("This adds 2 parts and replaces 1.")
    tab.click("Save to the draft")
    expect table_rows(tab) == [
      "Joist B1 IPE200 6000 50, 5950 9",
      "Brace New 1 IPE200 2000 1",
      "Post New 2 IPE200 3000 2",
      "Tie New 1 IPE200 2000 1",
    ]
    tab.click("Check and issue")
    expect table_rows(tab)[0] == "Joist Changed B1 IPE200 6000 50, 5950 6 9 Take back"
  })
}

test "a sheet in inches is refused by the dialog, and by the server" {
  play(() => {
    plant = new_plant()
    rows = "Part\tProfile\tLength (in)\tHoles (in)\tQuantity\nJoist\tW12X26\t240\t3; 237\t4"
    message = "The heading “Length (in)” should be “Length” or “Length (mm)”. Figures are read as mm from the left end, and aren't converted."
    tab = plant.drafter.open_tab("/jobs/{plant.job}/parts")
    tab.click("Paste rows")
    tab.type("Rows", rows)
    expect tab.is_visible(message) and tab.is_disabled("Save to the draft")

    expect plant.paste(rows) fails e and e.message == message
    expect plant.parts().is_empty()
  })
}

test "names with inch marks can be pasted" {
  play(() => {
    plant = new_plant()
    tab = plant.drafter.open_tab("/jobs/{plant.job}/parts")
    tab.click("Paste rows")
    tab.type("Rows", "Pipe 6\" long\tCHS60X4\t152\t\t2\nPipe 8\" long\tCHS60X4\t203\t\t3")
    expect tab.is_visible("This adds 2 parts and replaces 0.")
    tab.click("Save to the draft")
    expect table_rows(tab)
      == [`Pipe 6" long New 1 CHS60X4 152 2`, `Pipe 8" long New 2 CHS60X4 203 3`]
  })
}

test "a sheet with ditto marks is refused by the dialog and by the server, and changes no part" {
  play(() => {
    plant = new_plant()
    plant.paste("Joist,IPE200,6000,,6\nPost,HEA160,3000,,4\nBrace,L50X5,2000,,8\nTie,L50X5,1500,,2")
    before = plant.parts()
    tab = plant.drafter.open_tab("/jobs/{plant.job}/parts")
    tab.click("Paste rows")
    for separator in ["\t", ","] {
      rows = with_finishes(`"`, `"`, separator)
      tab.type("Rows", rows)
      expect tab.has_text(css("dialog .danger"), "Line 3 ") and tab.is_disabled("Save to the draft")
      expect plant.drafter.send(Server.parts.paste(plant.job, rows, Seen.of(before))) fails e
        and e.message.starts_with("Line 3 ")
    }

    expect plant.parts() == before
  })
}
