// These tests break each rule on purpose. The mutations never do, so nothing else would notice if a
// rule were weakened or removed.
import ../share/shape { bar }

fn joist() -> Part {
  Part { id: "1", name: "Joist", shape: bar(6000, [50]), quantity: 4 }
}

fn sample_state() -> State {
  var sample = State {}
  sample.jobs.insert("barn", Job { name: "Barn" })
  sample.put_draft("barn", DraftList { parts: [joist()] })
  sample
}

// Returns whether the rules let Ann make this edit to the sample, if she has this role.
fn is_allowed(role: Role, make_edit: fn(edit State)) -> Bool {
  before = sample_state()
  var after = copy before, tx = saved_state.fake_tx("ann", Moment.epoch(), role.rank())
  make_edit(edit after)
  saved_state.run_rules(before, after, edit tx)
  tx.broken_rule is none
}

fn who_may(make_edit: fn(edit State)) -> List<Role> {
  Role.all.filter(role => is_allowed(role, make_edit))
}

test "only an admin can set someone else's name" {
  expect who_may(db => db.names.put("ann", "Ann")) == Role.all
  expect who_may(db => db.names.put("bo", "Bo")) == [:admin]
}

test "only a drafter adds or renames a job" {
  id = each("barn", "shed")
  expect who_may(db => db.jobs.put(id, Job { name: "Shed" })) == [:drafter, :admin]
}

test "only a drafter changes parts" {
  expect who_may(db => db.put_draft("barn", DraftList {})) == [:drafter, :admin]
  expect who_may(db => db.drafts.remove("barn")) == [:drafter, :admin]
}
