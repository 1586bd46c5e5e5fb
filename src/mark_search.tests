// Finding a mark by its part's name.
import calls { Edit }
import test_tabs { BrowserTab, css }
import extra/data_table { Query }
import server/scenarios { TestClient, wait }
import ../share/part { typed }
import ./account { signed_in }
import ./jobs
import ./main { play }
import ./marks
import ./plant { Plant, new_plant, table_rows }

with scenarios, test_tabs

// Barn is added and issued first, and then Mill. This returns Barn.
fn barn_and_mill() -> Plant {
  barn = new_plant()
  barn.add(typed("Joist", 6000, "50, 5950"))
  barn.add(typed("Edge joist", 6000, "50, 5950"))
  barn.add(typed("Post", 3000, profile: "HEA160"))
  barn.add(typed("Tie", 2000, "500", profile: "L50X5"))
  barn.issue()

  mill = barn.add_job("Mill")
  mill.add(typed("Purlin", 6000, "50, 5950"))
  mill.add(typed("Brace", 2000, "1500", profile: "L50X5"))
  mill.add(typed("Loft joist", 4000))
  mill.issue()
  barn
}

// Each row's mark, and the lines of its Parts cell.
fn shown(tab: BrowserTab) -> List<Text> {
  labels = tab.texts(css("tbody .mark"))
  List.filled_by(labels.size, i => {
    lines = tab.texts(css("tbody tr:nth-child({i + 1}) .matching-parts li"))
    "{labels[i]} ({lines.join(", ")})"
  })
}

// The rows that someone sees once they've typed a search on the Marks screen.
fn found(person: TestClient, search: Str) -> List<Text> {
  tab = person.open_tab("/marks")
  tab.type("Search", search)
  wait(1s)
  rows = shown(tab)
  tab.close()
  rows
}

test "each mark lists its parts, with the newest job first" {
  play(() => {
    worker = barn_and_mill().worker
    rows = shown(worker.open_tab("/marks"))
    expect rows == [
      "B1 (Mill: Purlin, Barn: Joist, Barn: Edge joist)",
      "B2 (Barn: Post)",
      "B3 (Mill: Brace, Barn: Tie)",
      "B4 (Mill: Loft joist)",
    ]
    expect found(worker, "ipe200") == [rows[0], rows[3]]
  })
}

test "all of a search's words have to fit one part" {
  play(() => {
    worker = barn_and_mill().worker
    for search in ["joist", "JOIS", "jöist"] {
      expect found(worker, search)
        == ["B1 (Barn: Joist, Barn: Edge joist)", "B4 (Mill: Loft joist)"]
    }

    expect found(worker, "loft joist mill") == ["B4 (Mill: Loft joist)"]
    expect found(worker, "joist 6000") == ["B1 (Barn: Joist, Barn: Edge joist)"]
    for search in ["joist purlin", "barn brace"] { expect found(worker, search).is_empty() }
  })
}

test "the rows, their order and their pages go by the marks that were found" {
  play(() => {
    checker = barn_and_mill().checker
    tab = checker.open_tab("/marks?search=mill")
    tab.click("Length (mm)")
    expect shown(tab) == ["B3 (Mill: Brace)", "B4 (Mill: Loft joist)", "B1 (Mill: Purlin)"]
    expect tab.texts(css("thead th")).has("Parts")
    expect tab.texts(css("thead button")) == ["Mark", "Profile", "Length (mm)"]

    query = Query { search: "mill", sort: "length", page: 2, page_size: 2 }
    page = checker.send(Server.marks.list(query))
    expect page.total == 3 and page.rows.map(it => it.design.mark.label()) == ["B1"]
  })
}

test "a drafter finds a part by the name and the shape that it has now" {
  play(() => {
    barn = barn_and_mill()
    barn.rename("Post", "Column")
    expect found(barn.drafter, "column") == ["B2 (Barn: Column)"]
    expect found(barn.drafter, "post").is_empty()

    barn.change(typed("Column", 4000))
    expect found(barn.drafter, "column") == ["B4 (Barn: Column)"]
    expect found(barn.drafter, "hea160") == ["B2 ()"]
    expect table_rows(barn.drafter.open_tab("/marks?search=hea160")) == ["B2 HEA160 3000"]
  })
}

test "a mark lists three parts and counts the rest, which are still found until they're removed" {
  play(() => {
    barn = barn_and_mill()
    barn.add(typed("Rafter", 6000, "50, 5950"))
    barn.add(typed("Header", 6000, "50, 5950"))
    tab = barn.drafter.open_tab("/marks")
    expect shown(tab)[0] == "B1 (Mill: Purlin, Barn: Joist, Barn: Edge joist, and 2 more)"
    expect found(barn.drafter, "header") == ["B1 (Barn: Header)"]

    barn.remove("Header")
    expect found(barn.drafter, "header").is_empty()
    expect shown(tab)[0] == "B1 (Mill: Purlin, Barn: Joist, Barn: Edge joist, and 1 more)"
  })
}

test "a part with a new shape isn't found until it's issued" {
  play(() => {
    barn = barn_and_mill()
    barn.add(typed("Lintel", 2500))
    for search in ["lintel", "new"] { expect found(barn.drafter, search).is_empty() }
    barn.issue()
    expect found(barn.drafter, "lintel") == ["B5 (Barn: Lintel)"]
  })
}

test "the shop finds the issued parts, whatever the drafts have" {
  play(() => {
    barn = barn_and_mill()
    issued = found(barn.worker, "")
    barn.rename("Post", "Column")
    barn.remove("Tie")
    barn.add(typed("Rafter", 6000, "50, 5950"))
    barn.add_job("Depot").add(typed("Stub", 4000))
    for person in [copy barn.drafter, copy barn.checker, signed_in("admin")] {
      expect found(person, "") == [
        "B1 (Mill: Purlin, Barn: Joist, Barn: Edge joist, and 1 more)",
        "B2 (Barn: Column)",
        "B3 (Mill: Brace)",
        "B4 (Depot: Stub, Mill: Loft joist)",
      ]
    }

    expect found(barn.worker, "") == issued
    for search in ["column", "depot", "stub"] { expect found(barn.worker, search).is_empty() }
    expect found(barn.worker, "post") == ["B2 (Barn: Post)"]
    expect found(barn.worker, "tie") == ["B3 (Barn: Tie)"]

    barn.issue()
    expect found(barn.worker, "column") == ["B2 (Barn: Column)"]
    for search in ["post", "tie", "depot"] { expect found(barn.worker, search).is_empty() }
  })
}

test "a renamed job goes by its new name" {
  play(() => {
    barn = barn_and_mill()
    _ = barn.drafter.send(Server.jobs.rename(barn.job, Edit.of("Barn", "Stable")))
    expect found(barn.worker, "stable post") == ["B2 (Stable: Post)"]
    expect found(barn.worker, "barn").is_empty()
  })
}

test "a word also matches with its hyphens and colons left out" {
  play(() => {
    barn = new_plant()
    barn.paste("Joist,IPE-200,6000,,1\nJ-12,L2-1/2X2,3000,,1\nJack,HEA160,1200,,1")
    barn.issue()
    for person in [copy barn.worker, copy barn.drafter] {
      for search in ["ipe-200", "Barn: Joist"] {
        expect found(person, search) == ["B1 (Barn: Joist)"]
      }

      for search in ["j-12", "l2-1/2"] { expect found(person, search) == ["B2 (Barn: J-12)"] }
      for search in ["Mill: Joist", "ipe-300"] { expect found(person, search).is_empty() }
    }
  })
}
