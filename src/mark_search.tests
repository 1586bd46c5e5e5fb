// Finding a mark by its part's name.
import calls { Edit }
import test_tabs { css }
import extra/data_table { Query }
import server/scenarios { TestClient, wait }
import ../share/part { TypedPart, typed }
import ./account { signed_in }
import ./jobs
import ./main { play }
import ./marks
import ./plant { Plant, new_plant }

with scenarios, test_tabs

// Barn is added and issued first, and then Mill. This returns Barn.
fn barn_and_mill() -> Plant {
  barn = new_plant()
  barn.add(typed("Joist", 6000, "50, 5950"))
  barn.add(typed("Edge joist", 6000, "50, 5950"))
  barn.add(typed("Post", 3000, profile: "HEA160"))
  barn.add(typed("Tie", 2000, "500", profile: "L50X5"))
  barn.issue()

  mill = barn.add_job("Mill")
  mill.add(typed("Purlin", 6000, "50, 5950"))
  mill.add(typed("Brace", 2000, "1500", profile: "L50X5"))
  mill.add(typed("Loft joist", 4000))
  mill.issue()
  barn
}

// The rows that someone sees once they've typed a search on the Marks screen.
fn found(person: TestClient, search: Str) -> List<Text> {
  tab = person.open_tab("/marks")
  tab.type("Search", search)
  wait(1s)
  rows = tab.texts(css("tbody .mark"))
  tab.close()
  rows
}

test "all of a search's words have to fit one part" {
  play(() => {
    worker = barn_and_mill().worker
    expect found(worker, "ipe200") == ["B1", "B4"]
    for search in ["joist", "JOIS", "jöist"] { expect found(worker, search) == ["B1", "B4"] }
    expect found(worker, "loft joist mill") == ["B4"]
    expect found(worker, "joist 6000") == ["B1"]
    for search in ["joist purlin", "barn brace"] { expect found(worker, search).is_empty() }
  })
}

test "the rows, their order and their pages go by the marks that were found" {
  play(() => {
    checker = barn_and_mill().checker
    tab = checker.open_tab("/marks?search=mill")
    tab.click("Length (mm)")
    expect tab.texts(css("tbody .mark")) == ["B3", "B4", "B1"]

    query = Query { search: "mill", sort: "length", page: 2, page_size: 2 }
    page = checker.send(Server.marks.list(query))
    expect page.total == 3 and page.rows.map(it => it.mark.label()) == ["B1"]
  })
}

test "a drafter finds a part by the name and the shape that it has now" {
  play(() => {
    barn = barn_and_mill()
    barn.rename("Post", "Column")
    expect found(barn.drafter, "column") == ["B2"]
    expect found(barn.drafter, "post").is_empty()

    barn.change(typed("Column", 4000))
    expect found(barn.drafter, "column") == ["B4"]
    expect found(barn.drafter, "hea160") == ["B2"]
  })
}

test "a part counts from when it's saved until it's removed" {
  play(() => {
    barn = barn_and_mill()
    barn.add(typed("Rafter", 6000, "50, 5950"))
    barn.add(typed("Header", 6000, "50, 5950"))
    expect found(barn.drafter, "header") == ["B1"]
    barn.remove("Header")
    expect found(barn.drafter, "header").is_empty()
  })
}

test "a part with a new shape isn't found until it's issued" {
  play(() => {
    barn = barn_and_mill()
    barn.add(typed("Lintel", 2500))
    for search in ["lintel", "new"] { expect found(barn.drafter, search).is_empty() }
    barn.issue()
    expect found(barn.drafter, "lintel") == ["B5"]
  })
}

test "the shop finds the issued parts, whatever the drafts have" {
  play(() => {
    barn = barn_and_mill()
    barn.rename("Post", "Column")
    barn.remove("Tie")
    barn.add_job("Depot").add(typed("Stub", 4000))
    for person in [copy barn.drafter, copy barn.checker, signed_in("admin")] {
      expect found(person, "column") == ["B2"] and found(person, "depot") == ["B4"]
      expect found(person, "tie").is_empty()
    }

    for search in ["column", "depot", "stub"] { expect found(barn.worker, search).is_empty() }
    expect found(barn.worker, "post") == ["B2"] and found(barn.worker, "tie") == ["B3"]

    barn.issue()
    expect found(barn.worker, "column") == ["B2"]
    for search in ["post", "tie", "depot"] { expect found(barn.worker, search).is_empty() }
  })
}

test "a renamed job goes by its new name" {
  play(() => {
    barn = barn_and_mill()
    _ = barn.drafter.send(Server.jobs.rename(barn.job, Edit.of("Barn", "Stable")))
    expect found(barn.worker, "stable post") == ["B2"]
    expect found(barn.worker, "barn").is_empty()
  })
}
