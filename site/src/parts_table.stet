// A parts list as a table, whether it's a draft or an issued revision.
import browser
import fields
import icons { Icon }
import extra/data_table { Column, DataTable, actions_column, column }
import ../../share/mark { MarkedPart }
import ../../share/part { Part, list_positions }
import ../../share/sheet
import ./drawing { Thumbnail }
import ./mark_tag { MarkTag }

data PartRow {
  position: Size,
  id: Text,
  name: Text,
  mark: Text,
  profile: Text,
  length: Int,
  holes: Text,
  quantity: Int,
}

PartRow is fields.Fields

fn row_for(position: Size, marked: MarkedPart) -> PartRow {
  Part { id, name, shape, quantity } = marked.part
  PartRow {
    position,
    id,
    name,
    mark: marked.mark.label(),
    profile: shape.profile,
    length: shape.length,
    holes: list_positions(shape.holes),
    quantity,
  }
}

fn columns(has_actions: Bool) -> List<Column> {
  var shown: List<Column> = [
    column("name", "Part", cell_class: "wrap"),
    column("mark", "Mark", cell_class: "card-top"),
    column("profile", "Profile", filter: true),
    column("length", "Length (mm)"),
    column("holes", "Holes at (mm)", sortable: false, cell_class: "wrap"),
    column("sketch", "Sketch", cell_class: "wide-only", has_data: false),
    column("quantity", "Quantity"),
  ]

  if has_actions { shown.push(actions_column("Change", 96)) }
  shown
}

pub view PartsTable(
  parts: List<MarkedPart>,
  file_name: Str,
  has_actions: Bool = false,
  actions: view(Part),
) {
  live rows = List.filled_by(parts.size, i => row_for(i, parts[i]))
  live table = data_table.table(@rows, row => row.id, columns(has_actions))
  live pieces = parts.sum(it => it.part.quantity)
  live marks = Set.of(parts.map(it => it.mark)).size

  <DataTable table={@table} label="Parts list" empty="This list has no parts.">
    view cell(row, field) {
      marked = parts.get(row.position) else return
      match field {
        "mark" => <PartMark marked={marked}/>
        "length" => "{row.length}"
        "sketch" => <Thumbnail shape={marked.part.shape}/>
        "actions" => actions(marked.part)
        else => "{@table.cell_text(row, field)}"
      }
    }
    view buttons() {
      <button on.click={Files.download(File([sheet.write_parts(parts)], file_name))}>
        <Icon name={icons.download}/>"Download"
      </button>
    }
    view filters() {
      <span class="muted">
        "{@pieces.with_noun("piece", "pieces")} in {@marks.with_noun("mark", "marks")}"
      </span>
    }
  </DataTable>
}

view PartMark(marked: MarkedPart) {
  <MarkTag mark={marked.mark}/>
  if marked.part.shape != marked.design().shape {
    hint = "Its mark is drawn the other way round"
    <span class="muted turned" role="img" aria-label={hint} data-tip={hint}>
      <Icon name={icons.arrow_left_right}/>
    </span>
  }
}
