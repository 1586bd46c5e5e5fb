// What the shop has to do to meet a job's latest revision.
import ../../src/shop
import ./job_layout { JobLayout }
import ./lines_table { LinesTable }
import ./plan_views { ReworkSection, ScrapSection, Totals }

view ShopScreen(job: Text) at "/jobs/{job}" in JobLayout {
  live worklist = await Server.shop.worklist(job)
  live plan = @worklist.plan

  if @worklist.revision == 0 {
    <p class="empty">"The shop's work appears here once a checker has issued the parts list."</p>
    return
  }

  <Totals plan={@plan}/>
  <ReworkSection plan={@plan}/>
  <ScrapSection plan={@plan}/>
  <section>
    <h2>"Keep and make"</h2>
    <LinesTable lines={@plan.lines.filter(line => line.needed > 0)}/>
  </section>
}
