// How a profile is spelled when it's saved, in a new plant and in one that has hyphens in its
// marks.
import calls { Seen }
import random { Rng }
import test_tabs
import server/members
import server/saved_state
import server/scenarios
import ../share/part { Part, typed }
import ../share/profile { Profile }
import ../share/shape { bar }
import ./main { play, play_after }
import ./plant { Plant, new_plant, table_rows }
import ./roles { Role }
import ./state { DraftList, Job, database, store_options }
import ./parts
import ../share/sheet
import ./checking

with scenarios, test_tabs

// The profile and the mark of each part in the draft.
fn shown(plant: Plant) -> List<Text> {
  listed = plant.drafter.send(Server.parts.list(plant.job))
  listed.map(it => "{it.part.shape.profile} {it.mark.label()}")
}

fn plain_bars(profiles: [Str]) -> Text {
  List.filled_by(profiles.size, i => "Bar {i}\t{profiles[i]}\t6000\t\t1").join("\n")
}

test "retyping a profile with a hyphen changes nothing" {
  play(() => {
    plant = new_plant()
    plant.add(typed("Joist", 6000, quantity: 4))
    plant.issue()
    plant.record(1, :made, 4)

    tab = plant.drafter.open_tab("/jobs/{plant.job}/parts")
    tab.click("Edit Joist")
    tab.type("Profile", "IPE-200")
    tab.click("Save")
    expect table_rows(tab) == ["Joist B1 IPE200 6000 4"]
    proposal = plant.checker.send(Server.checking.proposal(plant.job))
    expect proposal.changes.is_empty()
    expect proposal.plan.lines.map(it => (it.keep, it.scrap, it.make)) == [(4, 0, 0)]
  })
}

test "a hyphen in a pasted profile matters only between two digits" {
  play(() => {
    plant = new_plant()
    plant.paste(plain_bars([
      "HE 200-B", "HE200B", "L2-1/2X2X1/4", "L2 1/2X2X1/4", "L2 - 1/2X2X1/4", "L21/2X2X1/4",
    ]))
    plant.issue()
    expect shown(plant) == [
      "HE200B B1", "HE200B B1", "L2-1/2X2X1/4 B2", "L2-1/2X2X1/4 B2", "L2-1/2X2X1/4 B2",
      "L21/2X2X1/4 B3",
    ]
    expect plant.add(typed("Dash", 6000, profile: "-")) fails e and e.field == "profile"
  })
}

// ## Data from a build that kept every hyphen

// Saves a draft of plain 6000 mm bars in just these spellings, which no mutation would do now. The
// store's rules only let a drafter or an admin do that, so it's done as the first admin is added.
fn save_earlier_draft(profiles: [Profile]) -> u8 {
  parts = List.filled_by(profiles.size, i => {
    Part { id: "{i}", name: "Bar {i}", shape: bar(6000, profile: profiles[i]), quantity: 1 }
  })

  with saved_state.Store = database.open(store_options) {
    members.add_admin_from_env_with(
      "ADMIN_EMAIL",
      "ADMIN_PASSWORD",
      database,
      Role.admin.rank(),
      (draft, admin) => {
        draft.state.names.insert(admin.id, "Admin")
        draft.state.jobs.insert("mill", Job { name: "Mill" })
        draft.state.put_draft("mill", DraftList { parts })
      },
    )
  }

  0
}

// The scene gets the job that has that draft, and an empty one.
fn play_with_earlier_draft(profiles: [Profile], scene: fn(Plant, Plant)) {
  play_after(
    () => save_earlier_draft(profiles),
    () => {
      barn = new_plant()
      scene(Plant { ..barn, job: "mill" }, barn)
    },
  )
}

test "a profile that was issued with a hyphen keeps it, on every job" {
  play_with_earlier_draft(["IPE-200"], (mill, barn) => {
    mill.issue()
    expect table_rows(mill.worker.open_tab("/marks")) == ["B1 IPE-200 6000 Mill: Bar 0"]
    mill.change(typed("Bar 0", 6000, quantity: 2, profile: "IPE-200"))
    expect shown(mill) == ["IPE-200 B1"]

    barn.add(typed("Joist", 6000, profile: "ipe 200"))
    barn.add(typed("Post", 3000, profile: "IPE200"))
    expect shown(barn) == ["IPE-200 B1", "IPE-200 New 1"]
  })
}

test "two spellings that were both issued stay apart" {
  play_with_earlier_draft(["IPE-200", "IPE200"], (mill, barn) => {
    mill.issue()
    barn.paste(plain_bars(["IPE-200", "IPE 200", "I-PE200"]))
    expect shown(barn) == ["IPE-200 B1", "IPE200 B2", "IPE-200 B1"]
    expect shown(mill) == ["IPE-200 B1", "IPE200 B2"]
  })
}

test "a part in a draft keeps its hyphen until it's saved again" {
  play_with_earlier_draft(["IPE-200", "HE-200B"], (mill, _) => {
    mill.add(typed("Joist", 6000, profile: "IPE-200"))
    expect shown(mill) == ["IPE-200 New 1", "HE-200B New 2", "IPE200 New 3"]
    mill.change(mill.part("Bar 0").typed())
    expect shown(mill) == ["IPE200 New 1", "HE-200B New 2", "IPE200 New 1"]
  })
}

test "a profile of just a hyphen can be pasted again if it was issued" {
  play_with_earlier_draft(["-"], (mill, _) => {
    mill.issue()
    tab = mill.drafter.open_tab("/jobs/{mill.job}/parts")
    tab.click("Paste rows")
    tab.type("Rows", "Bar 0,-,6000,,2")
    tab.click("Save to the draft")
    expect table_rows(tab) == ["Bar 0 B1 - 6000 2"]
  })
}

// ## Any spelling, in any plant

// A profile's characters, with what's typed before each of them and after the last.
data Typing { characters: Text, gaps: List<Text> }

fn draw_typing(edit rng: Rng) -> Typing {
  characters: Text = ["IPE200", "L21/2", "C1.5", "80X8", ""][rng.below(5)]
  gaps = List.filled_by(characters.size + 1, _ => {
    Text(if rng.below(5) > 0 { "" } else { ["-", "-", " ", " - ", "--"][rng.below(5)] })
  })

  Typing { characters, gaps }
}

// `write_gap` is told whether the gap is between two digits.
fn Typing.write(self, write_gap: fn(Str, Bool) -> Text) -> Text {
  var text = ""
  for i, gap in @gaps {
    is_in_number =
      0 < i < @characters.size and @characters[i - 1].is_digit() and @characters[i].is_digit()
    if not gap.is_empty() { text.add(write_gap(gap, is_in_number)) }
    if i < @characters.size { text.add(@characters[i..i + 1]) }
  }

  text
}

fn Typing.as_typed(self) -> Text { @write((gap, _) => gap).lower_ascii() }

fn Typing.in_a_new_plant(self) -> Text {
  @write((_, is_in_number) => if is_in_number { "-" } else { "" })
}

fn Typing.in_the_earlier_build(self) -> Text {
  @write((gap, is_in_number) => if gap == " " and is_in_number {
    "-"
  } else {
    gap.replace(" ", "")
  })
}

// The spelling that should be saved, or "" if it should be refused. `issued` is in order of mark.
fn Typing.in_a_plant(self, issued: [Typing]) -> Text {
  alike = issued.filter(it => it.in_a_new_plant() == @in_a_new_plant())
  spellings = alike.map(it => it.in_the_earlier_build())
  if spellings.has(@in_the_earlier_build()) { return @in_the_earlier_build() }
  if @characters.is_empty() { return "" }
  copy (spellings.first() else @in_a_new_plant())
}

// Plays a scene in a plant that has issued a bar in each of some spellings, on the first job.
fn play_with_drawn_marks(edit rng: Rng, scene: fn([Typing], Plant, Plant, edit Rng)) {
  drawn = List.filled_by(1 + rng.below(20), _ => draw_typing(edit rng))
  issued = drawn.filter(it => not it.in_the_earlier_build().is_empty())
  play_with_earlier_draft(issued.map(it => Profile(it.in_the_earlier_build())), (mill, barn) => {
    if not issued.is_empty() { mill.issue() }
    scene(issued, mill, barn, edit rng)
  })
}

test "a profile takes the plant's spelling, however it's typed and saved" (seed: u32) {
  set_time_limit(5m)
  var rng = random.new(seed)
  play_with_drawn_marks(edit rng, (issued, _, barn, draws) => {
    barn.add(typed("Joist", 6000, profile: "HEA160"))
    for i in 0..30 {
      typing = draw_typing(edit draws)
      part = typed(if i % 3 == 0 { "Bar {i}" } else { "Joist" }, 6000, profile: typing.as_typed())
      row: Text = "Joist,{part.profile},6000,,1"
      saved: Text = {
        match i % 3 {
          0 => barn.add(part)
          1 => barn.change(part)
          else => barn.drafter.send(Server.parts.paste(barn.job, row, Seen.of(barn.parts())))
        }

        barn.part(part.name).shape.profile
      } catch e {
        expect e.message.contains("Enter a profile")
        ""
      }

      expect saved == typing.in_a_plant(issued)
    }
  })
}

test "saving an issued part again as it's shown changes nothing" (seed: u32) {
  set_time_limit(5m)
  var rng = random.new(seed)
  play_with_drawn_marks(edit rng, (_, mill, _, _) => {
    issued = mill.drafter.send(Server.parts.list(mill.job))
    for marked in issued { mill.change(marked.part.typed()) }
    expect mill.drafter.send(Server.parts.list(mill.job)) == issued

    download = sheet.write_parts(issued)
    mill.drafter.send(Server.parts.paste(mill.job, download, Seen.of(mill.parts())))
    expect mill.drafter.send(Server.parts.list(mill.job)) == issued
  })
}
