// Bars that give several pieces, on the checker's screen and the shop's.
import test_tabs { BrowserTab, css }
import server/scenarios { kill, start, wait }
import ../share/part { typed }
import ./main { play }
import ./people { invited }
import ./plant { Plant, halved_plant, mixed_plant, replaced_plant }

with scenarios, test_tabs

fn steps_for_halves(mark: Str) -> List<Text> {
  [
    "Lay it either way round. Measure every cut from the uncut bar's left end.",
    "{mark} from 0 to 5900 mm, 5900 mm long.",
    "{mark} from 5905 to 11805 mm, 5900 mm long.",
    "Check each piece's length, and mark it.",
  ]
}

test "the checker, the shop and its download all have four beams cut into eight halves" {
  play(() => {
    plant = halved_plant()
    desk = plant.checker.open_tab("/jobs/{plant.job}/check")
    totals: List<Text> = [
      "Keep 0 of 8 needed",
      "Rework 4 bars give 8 pieces shorten 4, drill 0",
      "Scrap 0 0.0 m of steel",
      "Make new 0 0.0 m of steel",
    ]
    expect desk.texts(css(".totals div")) == totals
    expect desk.texts(css(".batch h3")) == ["4 × B1 into 2 pieces each"]
    expect desk.texts(css(".steps li")) == steps_for_halves("New 1")
    expect desk.texts(css(".drawing text")) == ["12000", "2 × New 1"]

    plant.issue()
    tab = plant.shop_tab()
    expect tab.texts(css(".totals div")) == totals
    expect tab.texts(css(".batch h3")) == ["4 × B1 into 2 pieces each"]
    expect tab.texts(css(".steps li")) == steps_for_halves("B2")
    tab.click("Download")
    expect tab.downloads()[0].text().lines() == [
      "Mark,Profile,Length,Holes,Needed,On hand,Keep,To rework,Scrap,From rework,Make new",
      "B1,IPE200,12000,,0,4,0,4,0,0,0",
      "B2,IPE200,5900,,8,0,0,0,0,8,0",
    ]
  })
}

test "a bar is drawn whole, and each piece is drilled from its own left end as it lies" {
  play(() => {
    plant = replaced_plant(
      [typed("Beam", 10_000, "50, 5000, 9900")],
      [typed("Long", 4000, "50, 400"), typed("Short", 3000, "100, 1000")],
    )
    plant.issue()
    tab = plant.shop_tab()
    expect tab.texts(css(".totals .rework")) == ["Rework 1 bar gives 2 pieces shorten 1, drill 1"]
    expect tab.texts(css(".batch h3")) == ["1 × B1 into 2 pieces"]
    expect tab.texts(css(".steps li")) == [
      "Lay it with its holes at 50, 5000, 9900 mm from the left end. Measure every cut from the uncut bar's left end.",
      "B2 from 0 to 4000 mm, 4000 mm long. Drill at 400 mm from this piece's left end as it lies.",
      "B3 from 7000 to 10000 mm, turned end for end, 3000 mm long. Drill at 2000 mm from this piece's left end as it lies.",
      "Check each piece's length, and mark it.",
    ]

    expect tab.texts(css(".drawing text")) == ["10000", "B2", "B3"]
    drawn = [
      `.steel[x="0%"][width="40%"]`, `.steel[x="70%"][width="30%"]`, `.offcut rect[width="100%"]`,
      `.offcut circle[cx="50%"]`, `.hole[cx="0.5%"]`, `.hole[cx="99%"]`, `.new .hole[cx="4%"]`,
      `.new .hole[cx="90%"]`,
    ]
    for selector in drawn { expect tab.count(css(".drawing {selector}")) == 1 }
    expect tab.count(css(".drawing circle")) == 5 and tab.count(css(".drawing .new")) == 2
  })
}

test "a bar with 100 marks has a label for each" {
  play(() => {
    plant = replaced_plant([typed("Beam", 20_000)], [])
    plant.paste(List.filled_by(100, i => "Block {i},IPE200,{199 - i},,1").join("\n"))
    plant.issue()
    expect plant.shop_tab().texts(css(".drawing .label")) == List.filled_by(100, i => "B{i + 2}")
  })
}

test "bars that give one piece are shown beside those that give several, and the totals have both" {
  play(() => {
    plant = replaced_plant(
      [typed("Beam", 12_000, "50, 11950", quantity: 12)],
      [
        typed("Shorter", 11_800, "50, 120, 11680, 11750", quantity: 10),
        typed("Stub", 300, "50", quantity: 10),
      ],
    )
    plant.issue()
    tab = plant.shop_tab()
    expect tab.texts(css(".batch h3")) == ["2 × B1 into 5 pieces each", "10 × B1 into B2"]
    expect tab.texts(css(".totals .rework"))
      == ["Rework 12 bars give 20 pieces shorten 12, drill 12"]
  })
}

// ## Recording

fn save(tab: BrowserTab, count: Int) {
  tab.type(css("input.count"), "{count}")
  tab.click("Save")
}

fn log_of(plant: Plant) -> List<Text> {
  plant.worker.open_tab("/jobs/{plant.job}/log").texts(css(".log p"))
}

test "three bars are recorded in one go, and a workmate who still sees four is refused" {
  play(() => {
    plant = halved_plant()
    plant.issue()
    expect plant.drafter.open_tab("/jobs/{plant.job}").count(css(".batch button")) == 0
    (tab, workmate) = (plant.shop_tab(), invited("sue", :shop).0.open_tab("/jobs/{plant.job}"))
    workmate.click("Record B1 cut into 2 × B2")
    workmate.set_network(:offline)

    tab.click("Record B1 cut into 2 × B2")
    expect tab.is_visible("The plan calls for 4.")
    save(tab, 5)
    expect tab.is_visible("That takes 5 of B1, but the shop has 4.")
    save(tab, 0)
    expect tab.is_visible("Enter a number of 1 or more.")
    save(tab, 3)
    expect tab.is_visible("Cut 3 × B1 into 6 × B2") and plant.counts() == [1, 6]
    expect tab.texts(css(".batch h3")) == ["1 × B1 into 2 pieces"]
    expect tab.texts(css(".steps li")) == steps_for_halves("B2")

    save(workmate, 1)
    workmate.set_network(:ok)
    wait(45s)
    expect workmate.has_text(css("dialog.roomy"), "Someone has just recorded B1")
    expect plant.counts() == [1, 6] and log_of(plant) == ["Cut 3 × B1 into 6 × B2", "Made 4 × B1"]
  })
}

test "a cutting is recorded, undone, and recorded again without a spoiled piece" {
  play(() => {
    plant = mixed_plant()
    tab = plant.shop_tab()
    tab.click("Record B1 cut into 1 × B2, 1 × B3")
    save(tab, 1)
    plant.record(3, :scrapped, 1)

    tab.click("Shop log")
    tab.click("Undo: Cut 1 × B1 into 1 × B2, 1 × B3")
    tab.click("Undo it")
    expect tab.has_text(css("body"), "That takes 1 of B3, but the shop has 0.")
    expect plant.counts() == [0, 1, 0, 0]
    for entry in ["Scrapped 1 × B3", "Cut 1 × B1 into 1 × B2, 1 × B3"] {
      wait(1s)
      tab.click("Undo: {entry}")
      tab.click("Undo it")
    }

    expect plant.counts() == [1, 0, 0, 0]

    tab.click("Shop work")
    tab.click("Record B1 cut into 1 × B2, 1 × B3")
    tab.click("B3 from 7005 to 11005 mm")
    tab.click("B2 from 0 to 7000 mm")
    expect tab.is_disabled("Save")
    tab.click("B2 from 0 to 7000 mm")
    expect tab.texts(css("dialog .drawing .label")) == ["B2"]
    save(tab, 1)

    kill()
    start([])
    expect plant.counts() == [0, 1, 0, 0] and log_of(plant)[0] == "Cut 1 × B1 into 1 × B2"
    expect plant.shop_tab().texts(css(".totals .make")) == ["Make new 3 7.0 m of steel"]
  })
}

test "a reply that comes after Cancel closes the next dialog, unless it's a planned cutting's" {
  (button, stays_open) =
    each(("Record B2 made", false), ("Record B1 cut into 1 × B2, 1 × B3", true))
  play(() => {
    plant = mixed_plant()
    tab = plant.shop_tab()
    tab.click(button)
    tab.set_network(:lost_reply(1000))
    save(tab, 1)
    wait(40s)
    tab.click("Cancel")
    wait(1s)
    tab.click("Record B4 made")
    tab.set_network(:ok)
    wait(1m)
    expect plant.counts()[1] == 1 and tab.is_visible("Save") == stays_open
  })
}

test "an open dialog keeps its pieces if the plan changes under it" {
  play(() => {
    plant = mixed_plant()
    tab = plant.shop_tab()
    tab.click("Record B1 cut into 1 × B2, 1 × B3")
    plant.record(3, :made, 1)
    wait(2s)
    expect tab.is_visible("The plan calls for 0.")
    save(tab, 1)
    expect plant.counts() == [0, 1, 2, 0]
  })
}
