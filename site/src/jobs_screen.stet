// The first screen, which lists the plant's jobs.
import fields
import icons { Icon }
import extra/data_table { Column, DataTable, column }
import ../../src/account
import ../../src/jobs { JobSummary }
import ./job_dialogs { NewJobDialog }
import ./job_status { DraftBadge, ShopStatus }
import ./layout { Shell }

data JobRow { position: Size, id: Text, name: Text }

JobRow is fields.Fields

fn columns(shows_drafts: Bool) -> List<Column> {
  var shown: List<Column> = [
    column("name", "Job", cell_class: "wrap"),
    column("revision", "Issued", has_data: false),
    column("progress", "Pieces ready", has_data: false),
    column("shop", "Shop", has_data: false),
  ]

  if shows_drafts {
    shown.push(column("draft", "Drawing office", has_data: false))
  }

  shown
}

view JobsScreen() at "/" in Shell {
  live me = await Server.account.me()
  live listed = await Server.jobs.list()
  live rows = List.filled_by(@listed.size, i => JobRow {
    position: i,
    id: @listed[i].id,
    name: @listed[i].name,
  })

  live table = data_table.table(@rows, row => row.id, columns(@me.allowed.has(:see_drafts)))
  var is_adding = false

  <title>"Jobs"</title>
  <header>
    <h1>"Jobs"</h1>
    if @me.allowed.has(:draft) {
      <button class="primary" on.click={@is_adding = true}>
        <Icon name={icons.plus}/>"New job"
      </button>
    }
  </header>
  if @listed.is_empty() {
    <div class="empty">
      <Icon name={icons.clipboard_list}/>
      <h2>"There are no jobs yet."</h2>
      <p>
        "A drafter adds a job and its parts. The shop sees it once a checker has issued the list."
      </p>
    </div>
  } else {
    <DataTable table={@table} label="Jobs">
      view cell(row, field) {
        job = @listed.get(row.position) else return
        <JobCell job={job} field={field}/>
      }
    </DataTable>
  }
  if @is_adding { <NewJobDialog on.close={@is_adding = false}/> }
}

view JobCell(job: JobSummary, field: Str) {
  match field {
    "name" => <a class="row-link" href="/jobs/{job.id}">{job.name}</a>
    "revision" => if job.revision is some(latest) { "Revision {latest.number}" }
    "progress" => if job.needed > 0 {
      <span class="row progress">
        <progress value={job.ready} max={job.needed} aria-hidden="true"></progress>
        "{job.ready} of {job.needed}"
      </span>
    }
    "shop" => <ShopStatus job={job}/>
    else => <DraftBadge stage={job.draft}/>
  }
}
