// Bars that give several pieces, on the checker's screen and the shop's.
import test_tabs { BrowserTab, css }
import server/scenarios
import ../share/part { typed }
import ./main { play }
import ./plant { Plant, mixed_plant, split_plant }

with scenarios, test_tabs

// Four beams have been made, and the draft splits them in two.
fn halved_plant() -> Plant {
  split_plant(typed("Beam", 12_000, quantity: 4), [typed("Half", 5900, quantity: 8)])
}

fn steps_for_halves(mark: Str) -> List<Text> {
  [
    "Lay it either way round. Measure every cut from the uncut bar's left end.",
    "{mark} from 0 to 5900 mm, 5900 mm long.",
    "{mark} from 5905 to 11805 mm, 5900 mm long.",
    "Check each piece's length, and mark it.",
  ]
}

fn shop_tab(plant: Plant) -> BrowserTab { plant.worker.open_tab("/jobs/{plant.job}") }

test "the checker, the shop and its download all have four beams cut into eight halves" {
  play(() => {
    plant = halved_plant()
    desk = plant.checker.open_tab("/jobs/{plant.job}/check")
    totals: List<Text> = [
      "Keep 0 of 8 needed",
      "Rework 4 bars give 8 pieces shorten 4, drill 0",
      "Scrap 0 0.0 m of steel",
      "Make new 0 0.0 m of steel",
    ]
    expect desk.texts(css(".totals div")) == totals
    expect desk.texts(css(".batch h3")) == ["4 × B1 into 2 pieces each"]
    expect desk.texts(css(".steps li")) == steps_for_halves("New 1")
    expect desk.texts(css(".drawing text")) == ["12000", "2 × New 1"]

    plant.issue()
    tab = shop_tab(plant)
    expect tab.texts(css(".totals div")) == totals
    expect tab.texts(css(".batch h3")) == ["4 × B1 into 2 pieces each"]
    expect tab.texts(css(".steps li")) == steps_for_halves("B2")
    tab.click("Download")
    expect tab.downloads()[0].text().lines() == [
      "Mark,Profile,Length,Holes,Needed,On hand,Keep,To rework,Scrap,From rework,Make new",
      "B1,IPE200,12000,,0,4,0,4,0,0,0",
      "B2,IPE200,5900,,8,0,0,0,0,8,0",
    ]
  })
}

test "a bar is drawn whole, and each piece is drilled from its own left end as it lies" {
  play(() => {
    plant = split_plant(typed("Beam", 10_000, "50, 5000, 9900"), [
      typed("Long", 4000, "50, 400"), typed("Short", 3000, "100, 1000"),
    ])
    plant.issue()
    tab = shop_tab(plant)
    expect tab.texts(css(".totals .rework")) == ["Rework 1 bar gives 2 pieces shorten 1, drill 1"]
    expect tab.texts(css(".batch h3")) == ["1 × B1 into 2 pieces"]
    expect tab.texts(css(".steps li")) == [
      "Lay it with its holes at 50, 5000, 9900 mm from the left end. Measure every cut from the uncut bar's left end.",
      "B2 from 0 to 4000 mm, 4000 mm long. Drill at 400 mm from this piece's left end as it lies.",
      "B3 from 7000 to 10000 mm, turned end for end, 3000 mm long. Drill at 2000 mm from this piece's left end as it lies.",
      "Check each piece's length, and mark it.",
    ]

    expect tab.texts(css(".drawing text")) == ["10000", "B2", "B3"]
    drawn = [
      `.steel[x="0%"][width="40%"]`, `.steel[x="70%"][width="30%"]`, `.offcut rect[width="100%"]`,
      `.offcut circle[cx="50%"]`, `.hole[cx="0.5%"]`, `.hole[cx="99%"]`, `.new .hole[cx="4%"]`,
      `.new .hole[cx="90%"]`,
    ]
    for selector in drawn { expect tab.count(css(".drawing {selector}")) == 1 }
    expect tab.count(css(".drawing circle")) == 5 and tab.count(css(".drawing .new")) == 2
  })
}

test "a bar with 100 marks has a label for each" {
  play(() => {
    plant = split_plant(typed("Beam", 20_000), [])
    plant.paste(List.filled_by(100, i => "Block {i},IPE200,{199 - i},,1").join("\n"))
    plant.issue()
    expect shop_tab(plant).texts(css(".drawing .label")) == List.filled_by(100, i => "B{i + 2}")
  })
}

test "bars that give one piece are shown beside those that give several, and the totals have both" {
  play(() => {
    plant = split_plant(typed("Beam", 12_000, "50, 11950", quantity: 12), [
      typed("Shorter", 11_800, "50, 120, 11680, 11750", quantity: 10),
      typed("Stub", 300, "50", quantity: 10),
    ])
    plant.issue()
    tab = shop_tab(plant)
    expect tab.texts(css(".batch h3")) == ["2 × B1 into 5 pieces each", "10 × B1 into B2"]
    expect tab.texts(css(".totals .rework"))
      == ["Rework 12 bars give 20 pieces shorten 12, drill 12"]
  })
}
