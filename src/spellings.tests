// How a profile is spelled when it's saved, in a new plant and in one that has hyphens in its
// marks.
import test_tabs
import server/members
import server/saved_state
import server/scenarios
import ../share/part { Part, typed }
import ../share/profile { Profile }
import ../share/shape { bar }
import ./jobs
import ./main { play, play_after }
import ./plant { Plant, new_plant, table_rows }
import ./roles { Role }
import ./state { DraftList, Job, database, store_options }
import ./parts
import ./checking

with scenarios, test_tabs

// The profile and the mark of each part in the draft.
fn shown(plant: Plant) -> List<Text> {
  listed = plant.drafter.send(Server.parts.list(plant.job))
  listed.map(it => "{it.part.shape.profile} {it.mark.label()}")
}

fn plain_bars(profiles: [Str]) -> Text {
  List.filled_by(profiles.size, i => "Bar {i}\t{profiles[i]}\t6000\t\t1").join("\n")
}

test "retyping a profile with a hyphen changes nothing" {
  play(() => {
    plant = new_plant()
    plant.add(typed("Joist", 6000, quantity: 4))
    plant.issue()
    plant.record(1, :made, 4)

    tab = plant.drafter.open_tab("/jobs/{plant.job}/parts")
    tab.click("Edit Joist")
    tab.type("Profile", "IPE-200")
    tab.click("Save")
    expect table_rows(tab) == ["Joist B1 IPE200 6000 4"]
    proposal = plant.checker.send(Server.checking.proposal(plant.job))
    expect proposal.changes.is_empty()
    expect proposal.plan.lines.map(it => (it.keep, it.scrap, it.make)) == [(4, 0, 0)]
  })
}

test "a hyphen in a pasted profile matters only between two digits" {
  play(() => {
    plant = new_plant()
    plant.paste(plain_bars([
      "HE 200-B", "HE200B", "L2-1/2X2X1/4", "L2 1/2X2X1/4", "L2 - 1/2X2X1/4", "L21/2X2X1/4",
    ]))
    plant.issue()
    expect shown(plant) == [
      "HE200B B1", "HE200B B1", "L2-1/2X2X1/4 B2", "L2-1/2X2X1/4 B2", "L2-1/2X2X1/4 B2",
      "L21/2X2X1/4 B3",
    ]
    expect plant.add(typed("Dash", 6000, profile: "-")) fails e and e.field == "profile"
  })
}

// ## Data from a build that kept every hyphen

// Saves a draft of plain 6000 mm bars in just these spellings, which no mutation would do now. The
// store's rules only let a drafter or an admin do that, so it's done as the first admin is added.
fn save_earlier_draft(profiles: [Profile]) -> u8 {
  parts = List.filled_by(profiles.size, i => {
    Part { id: "{i}", name: "Bar {i}", shape: bar(6000, profile: profiles[i]), quantity: 1 }
  })

  with saved_state.Store = database.open(store_options) {
    members.add_admin_from_env_with(
      "ADMIN_EMAIL",
      "ADMIN_PASSWORD",
      database,
      Role.admin.rank(),
      (draft, admin) => {
        draft.state.names.insert(admin.id, "Admin")
        draft.state.jobs.insert("mill", Job { name: "Mill" })
        draft.state.put_draft("mill", DraftList { parts })
      },
    )
  }

  0
}

// The scene gets the job that has that draft, and an empty one.
fn play_with_earlier_draft(profiles: [Profile], scene: fn(Plant, Plant)) {
  play_after(
    () => save_earlier_draft(profiles),
    () => {
      barn = new_plant()
      scene(Plant { ..barn, job: "mill" }, barn)
    },
  )
}

test "a profile that was issued with a hyphen keeps it, on every job" {
  play_with_earlier_draft(["IPE-200"], (mill, barn) => {
    mill.issue()
    expect table_rows(mill.worker.open_tab("/marks")) == ["B1 IPE-200 6000"]
    mill.change(typed("Bar 0", 6000, quantity: 2, profile: "IPE-200"))
    expect shown(mill) == ["IPE-200 B1"]

    barn.add(typed("Joist", 6000, profile: "ipe 200"))
    barn.add(typed("Post", 3000, profile: "IPE200"))
    expect shown(barn) == ["IPE-200 B1", "IPE-200 New 1"]
  })
}

test "two spellings that were both issued stay apart" {
  play_with_earlier_draft(["IPE-200", "IPE200"], (mill, barn) => {
    mill.issue()
    barn.paste(plain_bars(["IPE-200", "IPE 200", "I-PE200"]))
    expect shown(barn) == ["IPE-200 B1", "IPE200 B2", "IPE-200 B1"]
    expect shown(mill) == ["IPE-200 B1", "IPE200 B2"]
  })
}

test "a part in a draft keeps its hyphen until it's saved again" {
  play_with_earlier_draft(["IPE-200", "HE-200B"], (mill, _) => {
    mill.add(typed("Joist", 6000, profile: "IPE-200"))
    expect shown(mill) == ["IPE-200 New 1", "HE-200B New 2", "IPE200 New 3"]
    mill.change(mill.part("Bar 0").typed())
    expect shown(mill) == ["IPE200 New 1", "HE-200B New 2", "IPE200 New 1"]
  })
}
