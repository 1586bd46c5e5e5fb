// The forms that add a job and rename one.
import editing { Draft }
import router
import widgets/dialog
import ../../src/jobs { JobSummary }
import ./layout { Field }

pub view NewJobDialog(on.close) {
  <dialog.Dialog aria-label="Add a job" on.close={on.close()}>
    <h2>"Add a job"</h2>
    <form
      on.submit={
        id = await Server.jobs.add(form)
        router.push("/jobs/{id}/parts")
      }
    >
      <Field label="Job name" name="name" required autofocus autocomplete="off"/>
      <footer>
        <button type="button" on.click={on.close()}>"Cancel"</button>
        <button class="primary">"Add job"</button>
      </footer>
    </form>
  </dialog.Dialog>
}

pub view RenameJobDialog(job: JobSummary, on.close) {
  var draft = Draft.of(job.name)

  <dialog.Dialog aria-label="Rename the job" on.close={on.close()}>
    <h2>"Rename the job"</h2>
    <form
      edits={edit @draft}
      key={job.id}
      on.submit={
        await Server.jobs.rename(job.id, form)
        on.close()
      }
    >
      <Field label="Job name" value={edit @draft} required autofocus autocomplete="off"/>
      <footer>
        <button type="button" on.click={on.close()}>"Cancel"</button>
        <button class="primary">"Save"</button>
      </footer>
    </form>
  </dialog.Dialog>
}
