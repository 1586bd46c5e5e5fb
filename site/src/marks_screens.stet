// The register of marks, and what one mark means.
import fields
import locale
import extra/data_table { DataTable, Query, column }
import ../../share/part { list_positions }
import ../../src/marks { FoundMark, Matches }
import ./drawing { Drawing, Thumbnail, describe }
import ./layout { Shell }
import ./mark_tag { MarkTag }

data MarkRow { position: Size, mark: Text }

MarkRow is fields.Fields

view MarksScreen(
  edit search: Text = "",
  edit filter: Text = "",
  edit sort: Text = "",
  edit page: Int = 1,
  edit page_size: Int = 25,
) at "/marks" in Shell {
  live query = Query {
    search: @search,
    filter: @filter,
    sort: @sort,
    page: @page,
    page_size: @page_size,
  }

  // This can't pass `@query`, since an awaited query runs before the view is drawn, and may use
  // only the view's parameters.
  live found = await Server.marks.list(Query {
    search: @search,
    filter: @filter,
    sort: @sort,
    page: @page,
    page_size: @page_size,
  })

  live rows = List.filled_by(@found.rows.size, i => MarkRow {
    position: i,
    mark: @found.rows[i].design.mark.label(),
  })

  live columns = [
    column("mark", "Mark"),
    column("profile", "Profile", cell_class: "card-top"),
    column("length", "Length (mm)", numeric: true),
    column("holes", "Holes at (mm)", sortable: false, cell_class: "wrap"),
    column("sketch", "Sketch", sortable: false, cell_class: "wide-only"),
    column("parts", "Parts", sortable: false, cell_class: "wrap"),
  ]
  live table = data_table.table(
    @rows,
    row => row.mark,
    @columns,
    @query,
    default_sort: "mark",
    server_total: @found.total,
    is_loading: @found.query != @query,
    on.query: (@search, @filter, @sort, @page, @page_size) = value.parts(),
  )

  <title>"Marks"</title>
  <hgroup>
    <h1>"Marks"</h1>
    <p>"Every mark that has been issued. Each means one shape, on every job, for good."</p>
  </hgroup>
  <DataTable table={@table} label="Issued marks" empty="No marks have been issued yet.">
    view cell(row, field) {
      shown = @found.rows.get(row.position) else return
      <MarkCell found={shown} field={field}/>
    }
  </DataTable>
}

view MarkCell(found: FoundMark, field: Str) {
  design = found.design

  match field {
    "mark" => <MarkTag mark={design.mark} class="row-link"/>
    "profile" => "{design.shape.profile}"
    "length" => "{design.shape.length}"
    "holes" => "{list_positions(design.shape.holes)}"
    "parts" => <MatchingParts parts={found.parts}/>
    else => <Thumbnail shape={design.shape}/>
  }
}

view MatchingParts(parts: Matches) {
  if parts.listed.is_empty() { return }
  <ul class="matching-parts">
    for i, part in parts.listed key i { <li>"{part.job}: {part.name}"</li> }
    if parts.more > 0 { <li class="muted">"and {parts.more} more"</li> }
  </ul>
}

view MarkScreen(number: Int) at "/marks/{number}" in Shell {
  live detail = await Server.marks.one(number)
  live label = @detail.design.mark.label()

  <title>"Mark {@label}"</title>
  <hgroup>
    <h1>"Mark " <span class="mark">{@label}</span></h1>
    <p>
      "{describe(@detail.design.shape)}. First issued on {locale.date_time(@detail.issued_at)}."
    </p>
  </hgroup>
  <div class="preview"><Drawing shape={@detail.design.shape}/></div>
  <h2>"Where it's used"</h2>
  <ul class="list">
    for usage in @detail.usages {
      <li>
        <div>
          <a href="/jobs/{usage.job_id}">{usage.job}</a>
          <small>
            if usage.parts.is_empty() { "No longer on the list" } else { {usage.parts.join(", ")} }
          </small>
        </div>
        "{usage.on_hand} on hand, {usage.needed} needed"
      </li>
    }
  </ul>
}
