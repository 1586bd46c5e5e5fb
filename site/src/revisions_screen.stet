// Each revision of a job, just as it was issued.
import locale
import ../../src/revisions
import ./changes_table { ChangesTable }
import ./job_layout { JobLayout }
import ./parts_table { PartsTable }

view RevisionsScreen(job: Text, number: Int? = none) at "/jobs/{job}/revisions" in JobLayout {
  live headings = await Server.revisions.list(job)
  live contents = await Server.revisions.contents(job, number)

  if @contents is none { <p class="empty">"No revision has been issued yet."</p> }

  shown = @contents else return

  <nav class="revisions" aria-label="Revisions">
    for heading in @headings {
      <a
        href="/jobs/{job}/revisions?number={heading.number}"
        aria-label="Revision {heading.number}"
        aria-current={if heading.number == shown.number { "page" }}
      >
        <strong>"Revision {heading.number}"</strong>
        <small class="muted">"{heading.checker}, {locale.date_time(heading.issued_at)}"</small>
        <span>{heading.note}</span>
      </a>
    }
  </nav>
  if shown.number > 1 {
    <section>
      <h2>"Changes from revision {shown.number - 1}"</h2>
      <ChangesTable key={shown.number} job={job} changes={shown.changes}/>
    </section>
  }
  <section>
    <h2>"All parts in revision {shown.number}"</h2>
    <PartsTable
      key={shown.number}
      parts={shown.parts}
      file_name="parts-revision-{shown.number}.csv"
    />
  </section>
}
