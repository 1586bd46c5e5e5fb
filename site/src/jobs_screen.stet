// The first screen, which lists the plant's jobs.
import fields
import icons { Icon }
import router
import extra/data_table { DataTable, column }
import widgets/dialog
import ../../src/account
import ../../src/jobs
import ./layout { Field, Shell }

data JobRow { id: Text, name: Text }

JobRow is fields.Fields

view JobsScreen() at "/" in Shell {
  live me = await Server.account.me()
  live listed = await Server.jobs.list()
  live rows = @listed.map(job => JobRow { id: job.id, name: job.name })
  live table = data_table.table(@rows, row => row.id, [column("name", "Job")])
  var is_adding = false

  <title>"Jobs"</title>
  <header>
    <h1>"Jobs"</h1>
    if @me.allowed.has(:draft) {
      <button class="primary" on.click={@is_adding = true}>
        <Icon name={icons.plus}/>"New job"
      </button>
    }
  </header>
  <DataTable table={@table} label="Jobs" empty="There are no jobs yet.">
    view cell(row, _field) {
      <a class="row-link" href="/jobs/{row.id}">{row.name}</a>
    }
  </DataTable>
  if @is_adding { <NewJobDialog on.close={@is_adding = false}/> }
}

view NewJobDialog(on.close) {
  <dialog.Dialog aria-label="Add a job" on.close={on.close()}>
    <h2>"Add a job"</h2>
    <form
      on.submit={
        id = await Server.jobs.add(form)
        router.push("/jobs/{id}/parts")
      }
    >
      <Field label="Job name" name="name" required autofocus autocomplete="off"/>
      <footer>
        <button type="button" on.click={on.close()}>"Cancel"</button>
        <button class="primary">"Add job"</button>
      </footer>
    </form>
  </dialog.Dialog>
}
