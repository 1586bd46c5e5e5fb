// Follows README.md's example, with the rows and the answers that it gives.
import test_tabs { BrowserTab, css }
import server/scenarios
import ./account { signed_in }
import ./main { play }
import ./plant { table_rows }

with scenarios, test_tabs

const readme: Str = embed "../README.md"

// The indented lines of one of the example's steps.
fn rows_in_step(number: Int) -> Text {
  from_step = readme.cut_text("**{number}. ").1 else panic("README.md has that step")
  from_step.cut_text("\n\n    ").1?.cut_text("\n\n").0 else panic("that step has rows")
}

fn paste(tab: BrowserTab, rows: Str) {
  tab.click("Paste rows")
  tab.paste("Rows", rows)
  tab.click("Save to the draft")
}

fn issue(tab: BrowserTab) {
  for button in ["Check and issue", "Issue to the shop", "Issue"] { tab.click(button) }
}

test "the example gives the marks and the plan that it shows" {
  play(() => {
    tab = signed_in("admin").open_tab("/")
    tab.click("New job")
    tab.type("Job name", "Barn")
    tab.click("Add job")
    paste(tab, rows_in_step(1))

    issue(tab)
    expect table_rows(tab) == [
      "B1 IPE200 6000 holes at 50, 5950 6 0 0 6 Record",
      "B2 HEA160 3000 a hole at 100 4 0 0 4 Record",
    ]

    for mark in ["B1", "B2"] {
      tab.click("Record {mark} made")
      tab.type(css("input.count"), "4")
      tab.click("Save")
    }

    tab.click("Draft parts")
    paste(tab, rows_in_step(4))
    issue(tab)
    expect tab.texts(css(".totals dt + dd")) == ["2", "4", "2", "4"]
    expect tab.texts(css(".batch h3")) == ["4 × B1 into B3"]
    expect tab.texts(css(".scrap-list strong")) == ["2 × B2"]
    expect table_rows(tab) == [
      "B2 HEA160 3000 a hole at 100 2 2 0 0 Record",
      "B3 IPE200 5800 holes at 50, 5750 6 0 4 2 Record",
      "B4 HEA160 3200 a hole at 100 2 0 0 2 Record",
    ]

    steps = tab.texts(css(".steps li"))
    expect steps.size == 4
    for i, step in steps { expect readme.contains("\n{i + 1}. {step}\n") }
  })
}
