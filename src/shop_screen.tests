// What the shop's screen shows of a plan. record_dialog.tests has its Record buttons.
import test_tabs { css }
import server/scenarios
import ../share/part { typed }
import ./main { play }
import ./plant {
  halved_plant, new_plant, replaced_plant, revised_plant, steps_for_halves, table_rows,
}

with scenarios, test_tabs

test "after a revision, the shop sees what to keep, rework, scrap and make" {
  play(() => {
    plant = revised_plant()
    plant.issue()
    tab = plant.shop_tab()
    expect tab.texts(css(".totals div")) == [
      "Keep 1 of 15 needed",
      "Rework 7 bars give 7 pieces shorten 5, drill 7",
      "Scrap 3 9.0 m of steel",
      "Make new 7 30.2 m of steel",
    ]
    expect tab.texts(css(".batch h3")) == ["5 × B1 into B4", "2 × B3 into B6"]
    expect tab.texts(css(".steps li")) == [
      "Lay it with its holes at 50, 5950 mm from the left end.",
      "Cut 200 mm off the right end.",
      "Drill at 5750 mm from the left end.",
      "Check that it's 5800 mm long, and mark it B4.",
      "Drill at 500 mm from the left end.",
      "Check that it's 2000 mm long, and mark it B6.",
    ]
    expect tab.texts(css(".scrap-list li div")) == ["3 × B2 HEA160, 3000 mm, no holes"]
    expect table_rows(tab) == [
      "B1 IPE200 6000 holes at 50, 5950 1 1 0 0 Record",
      "B4 IPE200 5800 holes at 50, 5750 8 0 5 3 Record",
      "B5 HEA160 3200 no holes 4 0 0 4 Record",
      "B6 L50X5 2000 a hole at 500 2 0 2 0 Record",
    ]
    expect not tab.is_visible("Draft parts")
  })
}

test "the checker, the shop and its download all have the beams shortened and the stubs made new" {
  play(() => {
    plant = new_plant()
    plant.add(typed("Beam", 12_000, "50, 11950", quantity: 10))
    plant.issue()
    plant.record(1, :made, 10)
    plant.change(typed("Beam", 11_800, "50, 120, 11680, 11750", quantity: 10))
    plant.add(typed("Stub", 300, "50", quantity: 10))
    totals: List<Text> = [
      "Keep 0 of 20 needed",
      "Rework 10 bars give 10 pieces shorten 10, drill 10",
      "Scrap 0 0.0 m of steel",
      "Make new 10 3.0 m of steel",
    ]

    desk = plant.checker.open_tab("/jobs/{plant.job}/check")
    expect desk.texts(css(".totals div")) == totals
    expect desk.texts(css(".batch h3")) == ["10 × B1 into New 1"]

    plant.issue()
    tab = plant.shop_tab()
    expect tab.texts(css(".totals div")) == totals
    expect tab.texts(css(".steps li")) == [
      "Lay it with its holes at 50, 11950 mm from the left end.",
      "Cut 200 mm off the right end.",
      "Drill at 120, 11680, 11750 mm from the left end.",
      "Check that it's 11800 mm long, and mark it B2.",
    ]

    tab.click("Download")
    expect tab.downloads()[0].text().lines() == [
      "Mark,Profile,Length,Holes,Needed,On hand,Keep,To rework,Scrap,From rework,Make new",
      `B1,IPE200,12000,"50, 11950",0,10,0,10,0,0,0`,
      `B2,IPE200,11800,"50, 120, 11680, 11750",10,0,0,0,0,10,0`,
      "B3,IPE200,300,50,10,0,0,0,0,0,10",
    ]
  })
}

test "a piece that's turned and cut at both ends is drawn as it lies" {
  play(() => {
    plant = new_plant()
    plant.add(typed("Beam", 4000, "50, 1200, 2000, 3900"))
    plant.issue()
    plant.record(1, :made, 1)
    plant.change(typed("Beam", 3000, "100, 1600, 2400"))
    plant.issue()

    tab = plant.shop_tab()
    expect tab.texts(css(".steps li")) == [
      "Turn it end for end, and lay it with its holes at 100, 2000, 2800, 3950 mm from the left end.",
      "Cut 400 mm off the left end.",
      "Cut 600 mm off the right end.",
      "Drill at 100 mm from the new left end.",
      "Check that it's 3000 mm long, and mark it B2.",
    ]
    expect tab.texts(css(".drawing text")) == ["−400", "−600", "3000", "100", "1600", "2400"]
    expect tab.attribute(css(".drawing .steel"), "x") == "10%"
    expect tab.attribute(css(".drawing .steel"), "width") == "75%"
    expect tab.attribute(css(".drawing .new circle"), "cx") == "12.5%"
    expect tab.count(css(".offcut circle")) == 2
      and tab.count(css(`.offcut circle[cx="2.5%"]`)) == 1
  })
}

test "a job that hasn't been issued has no work, and the shop can't open it" {
  play(() => {
    plant = new_plant()
    expect plant.drafter.open_tab("/jobs/{plant.job}")
      .has_text(css(".empty"), "once a checker has issued")
    expect plant.shop_tab().is_visible("There's no such job.")
  })
}

test "the work and the issued list can be downloaded" {
  play(() => {
    plant = revised_plant()
    plant.issue()
    tab = plant.shop_tab()
    tab.click("Download")
    expect tab.downloads()[0].text().lines() == [
      "Mark,Profile,Length,Holes,Needed,On hand,Keep,To rework,Scrap,From rework,Make new",
      `B1,IPE200,6000,"50, 5950",1,6,1,5,0,0,0`,
      "B2,HEA160,3000,,0,3,0,0,3,0,0",
      "B3,L50X5,2000,,0,2,0,2,0,0,0",
      `B4,IPE200,5800,"50, 5750",8,0,0,0,0,5,3`,
      "B5,HEA160,3200,,4,0,0,0,0,0,4",
      "B6,L50X5,2000,500,2,0,0,0,0,2,0",
    ]

    tab.visit("/jobs/{plant.job}/revisions?number=1")
    tab.click("Download")
    expect tab.downloads().last()?.text().contains(`Joist,IPE200,6000,"50, 5950",6,B1`) == true
  })
}

// ## Bars that give several pieces

test "the checker, the shop and its download all have four beams cut into eight halves" {
  play(() => {
    plant = halved_plant()
    desk = plant.checker.open_tab("/jobs/{plant.job}/check")
    totals: List<Text> = [
      "Keep 0 of 8 needed",
      "Rework 4 bars give 8 pieces shorten 4, drill 0",
      "Scrap 0 0.0 m of steel",
      "Make new 0 0.0 m of steel",
    ]
    expect desk.texts(css(".totals div")) == totals
    expect desk.texts(css(".batch h3")) == ["4 × B1 into 2 pieces each"]
    expect desk.texts(css(".steps li")) == steps_for_halves("New 1")
    expect desk.texts(css(".drawing text")) == ["12000", "2 × New 1"]

    plant.issue()
    tab = plant.shop_tab()
    expect tab.texts(css(".totals div")) == totals
    expect tab.texts(css(".batch h3")) == ["4 × B1 into 2 pieces each"]
    expect tab.texts(css(".steps li")) == steps_for_halves("B2")
    tab.click("Download")
    expect tab.downloads()[0].text().lines() == [
      "Mark,Profile,Length,Holes,Needed,On hand,Keep,To rework,Scrap,From rework,Make new",
      "B1,IPE200,12000,,0,4,0,4,0,0,0",
      "B2,IPE200,5900,,8,0,0,0,0,8,0",
    ]
  })
}

test "a bar is drawn whole, and each piece is drilled from its own left end as it lies" {
  play(() => {
    plant = replaced_plant(
      [typed("Beam", 10_000, "50, 5000, 9900")],
      [typed("Long", 4000, "50, 400"), typed("Short", 3000, "100, 1000")],
    )
    plant.issue()
    tab = plant.shop_tab()
    expect tab.texts(css(".totals .rework")) == ["Rework 1 bar gives 2 pieces shorten 1, drill 1"]
    expect tab.texts(css(".batch h3")) == ["1 × B1 into 2 pieces"]
    expect tab.texts(css(".steps li")) == [
      "Lay it with its holes at 50, 5000, 9900 mm from the left end. Measure every cut from the uncut bar's left end.",
      "B2 from 0 to 4000 mm, 4000 mm long. Drill at 400 mm from this piece's left end as it lies.",
      "B3 from 7000 to 10000 mm, turned end for end, 3000 mm long. Drill at 2000 mm from this piece's left end as it lies.",
      "Check each piece's length, and mark it.",
    ]

    expect tab.texts(css(".drawing text")) == ["10000", "B2", "B3"]
    drawn = [
      `.steel[x="0%"][width="40%"]`, `.steel[x="70%"][width="30%"]`, `.offcut rect[width="100%"]`,
      `.offcut circle[cx="50%"]`, `.hole[cx="0.5%"]`, `.hole[cx="99%"]`, `.new .hole[cx="4%"]`,
      `.new .hole[cx="90%"]`,
    ]
    for selector in drawn { expect tab.count(css(".drawing {selector}")) == 1 }
    expect tab.count(css(".drawing circle")) == 5 and tab.count(css(".drawing .new")) == 2
  })
}

test "a bar with 100 marks has a label for each" {
  play(() => {
    plant = replaced_plant([typed("Beam", 20_000)], [])
    plant.paste(List.filled_by(100, i => "Block {i},IPE200,{199 - i},,1").join("\n"))
    plant.issue()
    expect plant.shop_tab().texts(css(".drawing .label")) == List.filled_by(100, i => "B{i + 2}")
  })
}

test "bars that give one piece are shown beside those that give several, and the totals have both" {
  play(() => {
    plant = replaced_plant(
      [typed("Beam", 12_000, "50, 11950", quantity: 12)],
      [
        typed("Shorter", 11_800, "50, 120, 11680, 11750", quantity: 10),
        typed("Stub", 300, "50", quantity: 10),
      ],
    )
    plant.issue()
    tab = plant.shop_tab()
    expect tab.texts(css(".batch h3")) == ["2 × B1 into 5 pieces each", "10 × B1 into B2"]
    expect tab.texts(css(".totals .rework"))
      == ["Rework 12 bars give 20 pieces shorten 12, drill 12"]
  })
}
