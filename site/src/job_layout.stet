// What goes around each of a job's screens.
import ../../src/jobs
import ./layout { Shell }

pub view JobLayout(job: Text, children: view()) at "/jobs/{job}" in Shell {
  live summary = await Server.jobs.one(job)

  <title>{@summary.name}</title>
  <header><h1>{@summary.name}</h1></header>
  children()
}
