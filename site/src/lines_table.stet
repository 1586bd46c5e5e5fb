// A plan's figures for each mark.
import fields
import extra/data_table { Column, DataTable, actions_column, column }
import ../../share/plan { Line }
import ./drawing { Thumbnail, describe_holes }
import ./mark_tag { MarkTag }

data LineRow {
  position: Size,
  mark: Text,
  profile: Text,
  length: Int,
  needed: Int,
  on_hand: Int,
  keep: Int,
  rework_in: Int,
  make: Int,
}

LineRow is fields.Fields

fn row_for(position: Size, line: Line) -> LineRow {
  Line { design, needed, on_hand, keep, rework_in, make, .. } = line
  (profile, length) = (design.shape.profile, design.shape.length)
  LineRow {
    position,
    mark: design.mark.label(),
    profile,
    length,
    needed,
    on_hand,
    keep,
    rework_in,
    make,
  }
}

fn columns(has_actions: Bool) -> List<Column> {
  var shown: List<Column> = [
    column("mark", "Mark"),
    column("profile", "Profile", filter: true, cell_class: "card-top"),
    column("length", "Length (mm)"),
    column("holes", "Holes", cell_class: "wrap", has_data: false),
    column("needed", "Needed"),
    column("on_hand", "On hand", hidden: true),
    column("keep", "Keep"),
    column("rework_in", "From rework"),
    column("make", "Make new"),
  ]

  if has_actions { shown.push(actions_column("Record", 96)) }
  shown
}

pub view LinesTable(lines: List<Line>, has_actions: Bool = false, actions: view(Line)) {
  live rows = List.filled_by(lines.size, i => row_for(i, lines[i]))
  live table = data_table.table(@rows, row => row.mark, columns(has_actions))

  <DataTable table={@table} label="Marks on the list" empty="This list has no parts.">
    view cell(row, field) {
      line = lines.get(row.position) else return
      match field {
        "mark" => <MarkTag mark={line.design.mark}/>
        "length" => "{row.length}"
        "holes" => <div class="holes">
          <Thumbnail shape={line.design.shape}/>
          <small class="muted">{describe_holes(line.design.shape)}</small>
        </div>
        "keep" => <span class="figure keep" class.zero={row.keep == 0}>"{row.keep}"</span>
        "rework_in" => <span class="figure rework" class.zero={row.rework_in == 0}>
          "{row.rework_in}"
        </span>
        "make" => <span class="figure make" class.zero={row.make == 0}>"{row.make}"</span>
        "actions" => actions(line)
        else => "{@table.cell_text(row, field)}"
      }
    }
  </DataTable>
}
