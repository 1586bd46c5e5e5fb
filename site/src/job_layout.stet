// What goes around each of a job's screens.
import router
import widgets/tabs
import ../../src/account
import ../../src/jobs
import ./layout { Shell }

table Tab   | title: Str        | shows_draft: Bool {
  shop      | "Shop work"       | false
  parts     | "Draft parts"     | true
  check     | "Check and issue" | true
  revisions | "Revisions"       | false
  log       | "Shop log"        | false
}

pub view JobLayout(job: Text, children: view()) at "/jobs/{job}" in Shell {
  live me = await Server.account.me()
  live summary = await Server.jobs.one(job)
  live offered = Tab.all.filter(tab => not tab.shows_draft or @me.allowed.has(:see_drafts))
  live current = Tab.from_name(router.segments().get(2) else "") else Tab.shop

  fn open(tab: Tab) {
    if tab is :shop { router.push("/jobs/{job}") } else { router.push("/jobs/{job}/{tab.name}") }
  }

  <title>"{@summary.name}: {@current.title}"</title>
  <header><h1>{@summary.name}</h1></header>
  <tabs.Tabs
    id="job"
    aria-label="This job"
    items={@offered}
    selected={@current}
    on.select={open(value)}
  >
    view label(tab) { {tab.title} }
  </tabs.Tabs>
  <tabs.Panel id="job" class="job-panel">children()</tabs.Panel>
}
