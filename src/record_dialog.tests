// Recording work on the shop's screen.
import random { Rng }
import test_tabs { BrowserTab, css }
import server/scenarios { kill, start, wait }
import ../share/cutting { Piece, could_be_cut }
import ../share/mark { Mark }
import ../share/part { TypedPart, list_positions, typed }
import ../share/shape { Shape }
import ./main { play }
import ./people { invited }
import ./plant {
  Plant, halved_plant, issued_plant, mixed_plant, new_plant, replaced_plant, steps_for_halves,
}
import ./shop

with scenarios, test_tabs

// Keep, rework, scrap and make new.
fn totals(tab: BrowserTab) -> List<Text> { tab.texts(css(".totals dt + dd")) }

fn save(tab: BrowserTab, count: Int) {
  tab.type(css("input.count"), "{count}")
  tab.click("Save")
}

fn log_of(plant: Plant) -> List<Text> {
  plant.worker.open_tab("/jobs/{plant.job}/log").texts(css(".log p"))
}

// ## Making, reworking and scrapping

test "a worker makes joists, hears of a revision, and reworks them" {
  play(() => {
    plant = issued_plant()
    tab = plant.shop_tab()
    tab.click("Record B1 made")
    expect tab.is_visible("The plan calls for 6.")
    save(tab, 4)
    expect totals(tab) == ["4", "0", "0", "2"]

    plant.shorten_joists()
    wait(2s)
    expect totals(tab) == ["0", "4", "0", "2"]
    tab.click("Record B1 reworked into B2")
    expect tab.is_visible("The plan calls for 4.")
    expect tab.texts(css("dialog .drawing text")) == ["−200", "5800", "50", "5750"]
    save(tab, 3)
    expect totals(tab) == ["3", "1", "0", "2"] and tab.is_visible("Reworked 3 × B1 into B2")

    tab.click("Record B2 made")
    expect tab.texts(css("dialog .drawing text")) == ["5800", "50", "5750"]
    expect tab.is_visible("The plan calls for 2.")
    expect tab.has_text(css("dialog.roomy"), "3 on hand, 6 needed.")
    expect tab.has_text(css("dialog .alert"), "Another 1 should come from rework.")
  })
}

test "a worker records pieces of a mark that has left the list, and scraps the extra ones" {
  play(() => {
    plant = issued_plant()
    plant.shorten_joists()
    tab = plant.shop_tab()
    tab.click("Marks that are no longer on the list")
    tab.click("Record B1 made")
    save(tab, 8)
    expect totals(tab) == ["0", "6", "2", "0"]
    tab.click("Record B1 scrapped")
    expect tab.is_visible("The plan calls for 2.")
    save(tab, 9)
    expect tab.is_visible("That takes 9 of B1, but the shop has 8.")
    save(tab, 0)
    expect tab.is_visible("Enter a number from 1 to 9999.")
    save(tab, 2)
    expect totals(tab) == ["0", "6", "0", "0"]
  })
}

test "a spoiled piece is scrapped, and has to be made again" {
  play(() => {
    plant = issued_plant()
    plant.record(1, :made, 6)
    tab = plant.shop_tab()
    tab.click("Record B1 made")
    tab.click("What was done")
    tab.click("Scrapped")
    save(tab, 1)
    expect totals(tab) == ["5", "0", "0", "1"]
  })
}

test "a drafter can watch the shop's work, but has no buttons for it" {
  play(() => {
    plant = issued_plant()
    tab = plant.drafter.open_tab("/jobs/{plant.job}")
    expect totals(tab) == ["0", "0", "0", "6"] and not tab.is_visible("Record B1 made")
  })
}

// ## The plan's cuttings

test "three bars are recorded in one go, and a workmate who still sees four is refused" {
  play(() => {
    plant = halved_plant()
    plant.issue()
    expect plant.drafter.open_tab("/jobs/{plant.job}").count(css(".batch button")) == 0
    (tab, workmate) = (plant.shop_tab(), invited("sue", :shop).0.open_tab("/jobs/{plant.job}"))
    workmate.click("Record B1 cut into 2 × B2")
    workmate.set_network(:offline)

    tab.click("Record B1 cut into 2 × B2")
    expect tab.is_visible("The plan calls for 4.")
    save(tab, 5)
    expect tab.is_visible("That takes 5 of B1, but the shop has 4.")
    save(tab, 0)
    expect tab.is_visible("Enter a number of 1 or more.")
    save(tab, 3)
    expect tab.is_visible("Cut 3 × B1 into 6 × B2") and plant.counts() == [1, 6]
    expect tab.texts(css(".batch h3")) == ["1 × B1 into 2 pieces"]
    expect tab.texts(css(".steps li")) == steps_for_halves("B2")

    save(workmate, 1)
    workmate.set_network(:ok)
    wait(45s)
    expect workmate.has_text(css("dialog.roomy"), "Someone has just recorded B1")
    expect plant.counts() == [1, 6] and log_of(plant) == ["Cut 3 × B1 into 6 × B2", "Made 4 × B1"]
  })
}

test "a cutting is recorded, undone, and recorded again without a spoiled piece" {
  play(() => {
    plant = mixed_plant()
    tab = plant.shop_tab()
    tab.click("Record B1 cut into 1 × B2, 1 × B3")
    save(tab, 1)
    plant.record(3, :scrapped, 1)

    tab.click("Shop log")
    tab.click("Undo: Cut 1 × B1 into 1 × B2, 1 × B3")
    tab.click("Undo it")
    expect tab.has_text(css("body"), "That takes 1 of B3, but the shop has 0.")
    expect plant.counts() == [0, 1, 0, 0]
    for entry in ["Scrapped 1 × B3", "Cut 1 × B1 into 1 × B2, 1 × B3"] {
      wait(1s)
      tab.click("Undo: {entry}")
      tab.click("Undo it")
    }

    expect plant.counts() == [1, 0, 0, 0]

    tab.click("Shop work")
    tab.click("Record B1 cut into 1 × B2, 1 × B3")
    tab.click("B3 from 7005 to 11005 mm")
    tab.click("B2 from 0 to 7000 mm")
    expect tab.is_disabled("Save")
    tab.click("B2 from 0 to 7000 mm")
    expect tab.texts(css("dialog .drawing .label")) == ["B2"]
    save(tab, 1)

    kill()
    start([])
    expect plant.counts() == [0, 1, 0, 0] and log_of(plant)[0] == "Cut 1 × B1 into 1 × B2"
    expect plant.shop_tab().texts(css(".totals .make")) == ["Make new 3 7.0 m of steel"]
  })
}

// ## Cuttings whose pieces the worker picks

// Four beams (B1) were to be halved as B2, but a revision has made those B3.
fn rehalved_plant() -> Plant {
  plant = halved_plant()
  plant.issue()
  plant.change(typed("Half", 5950, quantity: 8))
  plant.issue()
  plant
}

// Opens the dialog from the row of a mark that has left the list.
fn cutting_b1(plant: Plant) -> BrowserTab {
  tab = plant.shop_tab()
  tab.click("Marks that are no longer on the list")
  tab.click("Record B1 made")
  tab.click("What was done")
  tab.click("Cut into pieces")
  tab
}

fn add_pieces(tab: BrowserTab, mark: Int, count: Int = 1) {
  tab.type("Add a piece", "B{mark}")
  tab.press("enter")
  if count != 1 { tab.type(css(".lot:last-child .how-many"), "{count}") }
}

fn add_piece_at(tab: BrowserTab, mark: Int, start: Int, is_turned: Bool = false) {
  add_pieces(tab, mark)
  tab.type(css(".lot:last-child .start"), "{start}")
  if is_turned { tab.click(css(".lot:last-child [type=checkbox]")) }
}

fn is_refused(tab: BrowserTab, reason: Str) -> Bool {
  tab.texts(css("dialog .alert")) == [Text(reason)] and tab.is_disabled("Save")
}

fn options(tab: BrowserTab) -> List<Text> { tab.texts(css("dialog [role=option]")) }

test "a plain bar's cutting is recorded with no positions after it has left the plan, and undone" {
  play(() => {
    plant = rehalved_plant()
    tab = plant.shop_tab()
    tab.resize(390, 800)
    tab.click("Record B1 cut into 2 × B3")
    tab.click("It gave other pieces")

    // On a phone, this takes only taps.
    tab.click("Add a piece")
    tab.click(css("[role=option]", text: "B2: IPE200, 5900 mm, no holes"))
    expect tab.attribute("Add a piece", "aria-expanded") == "false"
    tab.type("From each bar", "2")
    expect tab.count(css(".start")) == 0 and tab.texts(css("dialog .label")) == ["2 × B2"]
    save(tab, 1)

    expect log_of(plant) == ["Cut 1 × B1 into 2 × B2", "Made 4 × B1"]
    expect plant.counts() == [3, 2, 0]
    expect tab.texts(css(".batch h3")) == ["3 × B1 into 2 pieces each"]
    expect tab.is_visible("Record B1 cut into 2 × B3")
    expect tab.texts(css(".scrap-list strong")) == ["2 × B2"]
    expect tab.texts(css(".totals .make")) == ["Make new 2 11.9 m of steel"]

    tab.click("Shop log")
    tab.click("Undo: Cut 1 × B1 into 2 × B2")
    tab.click("Undo it")
    expect plant.counts() == [4, 0, 0]
  })
}

test "a plain bar can give several marks, but no more steel or bars than there are" {
  play(() => {
    plant = rehalved_plant()
    tab = cutting_b1(plant)
    expect tab.is_disabled("Save")
    add_pieces(tab, 2, count: 3)
    expect is_refused(
      tab,
      "The pieces take 17710 mm, with 5 mm for the saw between them, and the bar is 12000 mm long.",
    )

    tab.type(css(".how-many"), "2")
    save(tab, 5)
    expect tab.is_visible("That takes 5 of B1, but the shop has 4.") and plant.counts() == [4, 0, 0]

    tab.type(css(".how-many"), "1")
    add_pieces(tab, 3)
    save(tab, 1)
    expect plant.counts() == [3, 1, 1] and log_of(plant)[0] == "Cut 1 × B1 into 1 × B2, 1 × B3"
  })
}

test "on a bar with holes, the worker says where each piece lay, and which way round" {
  play(() => {
    plant = replaced_plant([typed("Beam", 12_000, "50, 11950")], [typed("Half", 5990, "50", 2)])
    plant.issue()
    plant.change(typed("Half", 5990, quantity: 2))
    plant.issue()

    tab = cutting_b1(plant)
    add_piece_at(tab, 3, 0)
    add_piece_at(tab, 3, 6010)
    expect is_refused(
      tab,
      "The bar's hole at 50 mm would be left in the B3 that begins at 0 mm, or within 20 mm of it.",
    )
    tab.type(css(".lot:first-of-type .start"), "70")
    tab.type(css(".lot:last-child .start"), "5940")
    expect is_refused(
      tab,
      "The B3 that begins at 70 mm and the B3 that begins at 5940 mm overlap, or don't leave 5 mm for the saw.",
    )
    expect plant.counts() == [1, 0, 0]

    for _ in 0..2 { tab.click(css(".lot:last-child button")) }

    add_piece_at(tab, 2, 0)
    add_piece_at(tab, 2, 6010)
    expect tab.has_text(css("dialog .alert"), "hole at 11950 mm") and tab.is_disabled("Save")
    tab.click(css(".lot:last-child [type=checkbox]"))
    save(tab, 1)
    expect plant.counts() == [0, 2, 0] and log_of(plant)[0] == "Cut 1 × B1 into 2 × B2"
  })
}

test "other pieces are picked from scratch, and stay while the worker looks at other work" {
  play(() => {
    plant = replaced_plant(
      [typed("Beam", 12_000, "50, 11950", quantity: 2)],
      [typed("Post", 3000, profile: "HEA160"), typed("Half", 5990, "50", quantity: 4)],
    )
    plant.issue()
    tab = plant.shop_tab()
    tab.click("Record B1 cut into 2 × B3")
    tab.click("B3 from 0 to 5990 mm")
    tab.click("It gave other pieces")
    expect tab.count(css(".lot")) == 0

    (half, post) = ("B3: IPE200, 5990 mm, a hole at 50", "B2: HEA160, 3000 mm, no holes")
    tab.click("Add a piece")
    expect options(tab) == [Text(half), Text(post)]
    tab.type("Add a piece", "ipe 200")
    expect options(tab) == [Text(half)]
    tab.press("enter")
    add_pieces(tab, 3)
    rows = [css(".lot:first-of-type .start"), css(".lot:last-child .start")]
    expect rows.map(it => tab.value(it)) == ["0", "5995"]

    tab.click("What was done")
    expect options(tab) == ["Made new", "Reworked into B3", "Cut into pieces", "Scrapped"]
    tab.click("Scrapped")
    expect tab.count(css(".lot")) == 0 and tab.is_enabled("Save")

    tab.click("What was done")
    tab.click("Cut into pieces")
    expect tab.texts(css(".lot .mark")) == ["B3", "B3"]
    expect rows.map(it => tab.value(it)) == ["0", "5995"]
    expect is_refused(
      tab,
      "The bar's hole at 11950 mm would be left in the B3 that begins at 5995 mm, or within 20 mm of it.",
    )
  })
}

test "the limit of 9,999 follows what was done, and a mark with none on hand can only be made" {
  play(() => {
    plant = halved_plant()
    plant.issue()
    tab = plant.shop_tab()
    tab.click("Record B1 cut into 2 × B2")
    tab.click("It gave other pieces")
    add_pieces(tab, 2)
    save(tab, 0)
    expect tab.texts(css(".field-error")) == ["Enter a number of 1 or more."]
    save(tab, 10_000)
    expect tab.is_visible("That takes 10000 of B1, but the shop has 4.")

    tab.click("What was done")
    tab.click("Scrapped")
    save(tab, 10_000)
    expect tab.texts(css(".field-error")) == ["Enter a number from 1 to 9999."]
    expect plant.counts() == [4, 0]

    tab.click("Cancel")
    tab.click("Record B2 made")
    expect tab.is_visible("The plan calls for 0.") and not tab.is_visible("What was done")
  })
}

test "a number that can't be read stops the record" {
  play(() => {
    plant = replaced_plant([typed("Beam", 12_000, "50")], [typed("Stub", 300)])
    plant.issue()
    tab = cutting_b1(plant)
    add_piece_at(tab, 2, 100)
    for start in ["", "100.5", "-1", "50001"] {
      tab.type(css(".start"), start)
      expect is_refused(tab, "Say where B2 began, in whole mm along the bar.")
    }

    for count in ["", "0", "101"] {
      tab.type(css(".how-many"), count)
      expect is_refused(tab, "Say how many B2 each bar gave, from 1 to 100.")
    }
  })
}

test "any of the job's other marks can be picked, even from a long list or for a needed bar" {
  play(() => {
    plant = new_plant()
    plant.paste(List.filled_by(121, i => "P{i},HEB120,{3000 - i},,1").join("\n"))
    plant.add(typed("Brace", 500, profile: "L50X5"))
    plant.issue()
    plant.record(1, :made, 1)
    tab = plant.shop_tab()
    tab.click("Record B1 made")
    tab.click("What was done")
    tab.click("Cut into pieces")
    tab.type("Add a piece", "heb 2999")
    expect tab.texts(css("dialog [role=option]", text: "B2: HEB120, 2999 mm, no holes")).size == 1

    add_pieces(tab, 122)
    expect is_refused(tab, "The bar is HEB120, and B122 isn't.")
    tab.click("Remove B122")
    add_pieces(tab, 120)
    save(tab, 1)
    expect log_of(plant)[0] == "Cut 1 × B1 into 1 × B120"
  })
}

// ## Drawn cuttings, against a plain model

// Its holes are on a 50 mm grid, so that they often line up with another's.
fn draw_part(edit rng: Rng, length: Int, hole_odds: Int, quantity: Int = 1) -> TypedPart {
  holes = List.filled_by((length - 1) / 50, i => 50 * (i + 1)).filter(_ => rng.below(8) < hole_odds)
  typed("Part {length}", length, list_positions(holes), quantity)
}

// `shapes` are those of B1 to B5, and B1 is the bar.
fn is_possible(pieces: [Piece], shapes: [Shape]) -> Bool {
  could_be_cut(shapes[0], pieces.map(it => it.placed(shapes[Int(it.mark) - 1])))
}

// Few cuttings are possible by chance, so half of them get many tries at each piece.
fn draw_cutting(edit rng: Rng, shapes: [Shape]) -> List<Piece> {
  var pieces = List<Piece>(), next = 0
  tries = [1, 50][rng.below(2)]
  for _ in 0..=rng.below(3) {
    candidates = List.filled_by(tries, _ => Piece {
      mark: Mark(2 + rng.below(4)),
      start: if shapes[0].holes.is_empty() or rng.below(2) == 0 { next } else { 50 * rng.below(9) },
      is_turned: rng.below(2) == 0,
    })

    piece = candidates.first_where(it => is_possible(pieces + [it], shapes)) else candidates[0]
    next = piece.start + shapes[Int(piece.mark) - 1].length + 5
    pieces.push(piece)
  }

  pieces
}

test "the page records a cutting just if it could have been done" {
  set_time_limit(5m)
  seed = each(0..20)  // Each scene takes seconds.
  play(() => {
    var rng = random.new(seed)
    beam = draw_part(edit rng, 500, hole_odds: rng.below(3), quantity: 100)
    wanted = [100, 150, 245, 250].map(length => draw_part(edit rng, length, hole_odds: 4))
    plant = replaced_plant([beam], wanted)
    plant.issue()
    if rng.below(2) == 0 {
      for part in wanted { plant.remove(part.name) }
      plant.issue()
    }

    shapes =
      plant.worker.send(Server.shop.worklist(plant.job)).plan.lines.map(it => it.design.shape)
    is_plain = shapes[0].holes.is_empty()
    var counts: List<Int> = [100, 0, 0, 0, 0]
    for _ in 0..5 {
      tab = cutting_b1(plant)
      pieces = draw_cutting(edit rng, shapes)
      marks = pieces.map(it => Int(it.mark))
      for i, piece in pieces {
        if is_plain {
          add_pieces(tab, marks[i])
        } else {
          add_piece_at(tab, marks[i], piece.start, piece.is_turned)
        }
      }

      if is_possible(pieces, shapes) {
        bars = 1 + rng.below(3)
        save(tab, bars)
        counts[0] -= bars
        for mark in marks { counts[mark - 1] += bars }
      } else {
        expect tab.is_disabled("Save") and tab.count(css("dialog .alert")) == 1
      }

      expect plant.counts() == counts
      tab.close()
    }
  })
}

// ## Old screens and lost replies

test "a worker is stopped once if a workmate has just recorded the same mark" {
  play(() => {
    plant = issued_plant()
    tab = plant.shop_tab()
    tab.click("Record B1 made")
    plant.record(1, :made, 2)
    wait(2s)
    save(tab, 2)
    expect tab.has_text(css("dialog.roomy"), "has changed since") and plant.counts() == [2]
    tab.click("Save")
    expect plant.counts() == [4]
  })
}

test "a screen that missed four pieces being made and then reworked can't record them again" {
  play(() => {
    plant = issued_plant()
    plant.shorten_joists()
    tab = plant.shop_tab()
    tab.click("Marks that are no longer on the list")
    tab.click("Record B1 made")
    tab.set_network(:offline)
    plant.record(1, :made, 4)
    plant.record(1, :reworked(Mark(2)), 4)
    save(tab, 4)
    tab.set_network(:ok)
    wait(45s)
    expect plant.counts() == [0, 4]
    expect tab.has_text(css("dialog.roomy"), "Someone has just recorded B1")

    // They may be other pieces after all.
    tab.click("Save")
    expect plant.counts() == [4, 4]
  })
}

test "a worker who has missed a workmate's record, or a revision, is stopped once" {
  play(() => {
    plant = rehalved_plant()
    tab = cutting_b1(plant)
    add_pieces(tab, 2, count: 2)
    tab.set_network(:offline)
    plant.record(1, :scrapped, 1)
    save(tab, 1)
    tab.set_network(:ok)
    wait(45s)
    expect tab.has_text(css("dialog.roomy"), "Someone has just recorded B1")

    plant.change(typed("Half", 5960, quantity: 8))
    plant.issue()
    wait(45s)
    tab.click("Save")
    expect tab.has_text(css("dialog.roomy"), "has changed since") and plant.counts() == [3, 0, 0, 0]
    tab.click("Save")
    expect plant.counts() == [2, 2, 0, 0]
  })
}

test "an open dialog keeps its pieces if the plan changes under it" {
  play(() => {
    plant = mixed_plant()
    tab = plant.shop_tab()
    tab.click("Record B1 cut into 1 × B2, 1 × B3")
    plant.record(3, :made, 1)
    wait(2s)
    expect tab.is_visible("The plan calls for 0.")
    save(tab, 1)
    expect plant.counts() == [0, 1, 2, 0]
  })
}

test "pieces are counted once, whatever the network does" {
  play(() => {
    plant = issued_plant()
    tab = plant.shop_tab()
    tab.click("Record B1 made")
    tab.set_network(each(:lost_request(1), :lost_reply(1), :repeat(5s)))
    save(tab, 2)
    wait(45s)
    expect plant.counts() == [2] and not tab.is_visible("Save")
  })
}

test "a reply that comes after Cancel closes the next dialog, unless it's a planned cutting's" {
  (button, stays_open) =
    each(("Record B2 made", false), ("Record B1 cut into 1 × B2, 1 × B3", true))
  play(() => {
    plant = mixed_plant()
    tab = plant.shop_tab()
    tab.click(button)
    tab.set_network(:lost_reply(1000))
    save(tab, 1)
    wait(40s)
    tab.click("Cancel")
    wait(1s)
    tab.click("Record B4 made")
    tab.set_network(:ok)
    wait(1m)
    expect plant.counts()[1] == 1 and tab.is_visible("Save") == stays_open
  })
}
