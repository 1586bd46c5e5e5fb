// What goes around each of a job's screens.
import locale
import router
import widgets/tabs
import ../../src/account
import ../../src/jobs { JobSummary }
import ./job_dialogs { RenameJobDialog }
import ./job_status { DraftBadge }
import ./layout { Shell }

table Tab   | title: Str        | shows_draft: Bool {
  shop      | "Shop work"       | false
  parts     | "Draft parts"     | true
  check     | "Check and issue" | true
  revisions | "Revisions"       | false
  log       | "Shop log"        | false
}

pub view JobLayout(job: Text, children: view()) at "/jobs/{job}" in Shell {
  live me = await Server.account.me()
  live summary = await Server.jobs.one(job)
  live offered = Tab.all.filter(tab => not tab.shows_draft or @me.allowed.has(:see_drafts))
  live current = Tab.from_name(router.segments().get(2) else "") else Tab.shop

  fn open(tab: Tab) {
    if tab is :shop { router.push("/jobs/{job}") } else { router.push("/jobs/{job}/{tab.name}") }
  }

  <title>"{@summary.name}: {@current.title}"</title>
  <JobHeader job={@summary} may_rename={@me.allowed.has(:draft)}/>
  <tabs.Tabs
    id="job"
    aria-label="This job"
    items={@offered}
    selected={@current}
    on.select={open(value)}
  >
    view label(tab) { {tab.title} }
  </tabs.Tabs>
  <tabs.Panel id="job" class="job-panel">children()</tabs.Panel>
}

view JobHeader(job: JobSummary, may_rename: Bool) {
  var is_renaming = false

  <header>
    <hgroup>
      <h1>{job.name}</h1>
      <p>
        if job.revision is some(latest) {
          <strong>"Revision {latest.number}"</strong>
          ", issued by {latest.checker} on {locale.date_time(latest.issued_at)}. {latest.note}"
        } else {
          "Not issued yet"
        }
      </p>
    </hgroup>
    <DraftBadge stage={job.draft}/>
    if may_rename {
      <button class="ghost" on.click={@is_renaming = true}>"Rename"</button>
    }
  </header>
  if @is_renaming {
    <RenameJobDialog job={job} on.close={@is_renaming = false}/>
  }
}
