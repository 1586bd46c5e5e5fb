// The parts that a revision adds, changes or removes, with each old value struck out.
import calls
import fields
import extra/data_table { Column, actions_column, column }
import widgets/dialog
import ../../share/changes { Change }
import ../../share/mark { MarkedPart }
import ../../share/part { list_positions }
import ../../src/parts
import ./mark_tag { MarkTag }

data ChangeRow { position: Size, id: Text, name: Text }

ChangeRow is fields.Fields

fn columns(may_revert: Bool) -> List<Column> {
  var shown: List<Column> = [
    column("name", "Part", cell_class: "wrap"),
    column("kind", "Change", cell_class: "card-top", has_data: false),
    column("mark", "Mark", has_data: false),
    column("profile", "Profile", has_data: false),
    column("length", "Length (mm)", numeric: true, has_data: false),
    column("holes", "Holes at (mm)", cell_class: "wrap", has_data: false),
    column("quantity", "Quantity", numeric: true, has_data: false),
  ]

  if may_revert { shown.push(actions_column("Take back", 110)) }
  shown
}

pub view ChangesTable(job: Text, changes: List<Change>, may_revert: Bool = false) {
  live rows = List.filled_by(changes.size, position => {
    latest = changes[position].latest()
    ChangeRow { position, id: latest.part.id, name: latest.part.name }
  })

  live table = data_table.table(@rows, row => row.id, columns(may_revert))

  <data_table.Table table={@table} label="Changed parts" class="changes">
    view cell(row, field) {
      change = changes.get(row.position) else return
      if field == "actions" {
        <RevertButton job={job} change={change}/>
      } else {
        <ChangeCell change={change} field={field}/>
      }
    }
  </data_table.Table>
  if changes.size > @table.page.size {
    <data_table.Footer table={@table} label="Pages of changes"/>
  }
}

view ChangeCell(change: Change, field: Str) {
  match change {
    :added(_) if field == "kind" => <span class="badge success">"Added"</span>
    :removed(_) if field == "kind" => <span class="badge danger">"Removed"</span>
    :changed(_, _) if field == "kind" => <span class="badge warning">"Changed"</span>
    :changed(before, after) if text_of(before, field) != text_of(after, field) => {
      <div><del>{text_of(before, field)}</del></div>
      <div><ins><Value marked={after} field={field}/></ins></div>
    }
    else => <Value marked={change.latest()} field={field}/>
  }
}

view Value(marked: MarkedPart, field: Str) {
  if field == "mark" { <MarkTag mark={marked.mark}/> } else { {text_of(marked, field)} }
}

fn text_of(marked: MarkedPart, field: Str) -> Text {
  shape = marked.part.shape
  match field {
    "mark" => marked.mark.label()
    "profile" => shape.profile
    "length" => "{shape.length}"
    "holes" => if shape.holes.is_empty() { "none" } else { list_positions(shape.holes) }
    "quantity" => "{marked.part.quantity}"
    else => marked.part.name
  }
}

view RevertButton(job: Text, change: Change) {
  live decision = calls.deciding_on(change.unmarked())
  live label: Text = "Take back the change to {change.latest().part.name}"

  <button
    class="ghost small"
    aria-label={@label}
    on.click={
      if await dialog.confirm("{@label}?", accept: "Take it back") {
        await Server.parts.revert(job, @decision.seen)
      }
    }
  >
    "Take back"
  </button>
}
