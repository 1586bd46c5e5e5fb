// What issuing a draft would change, and what that would mean for the steel that's already cut.
import ../../src/account
import ../../src/checking
import ./changes_table { ChangesTable }
import ./decisions { Decisions }
import ./job_layout { JobLayout }
import ./plan_views { ReworkSection, ScrapSection, Totals }
import ./stage_notice { StageNotice }

view CheckScreen(job: Text) at "/jobs/{job}/check" in JobLayout {
  live me = await Server.account.me()
  live proposal = await Server.checking.proposal(job)

  if @proposal.changes.is_empty() {
    <p class="empty">"The draft has no changes to issue."</p>
    return
  }

  <StageNotice stage={@proposal.stage}/>
  if @proposal.stage is :drafting and @me.allowed.has(:issue) {
    <p class="alert">"No drafter has asked for a check, so this list may not be finished."</p>
  }
  <section>
    <header class="row">
      <h2>
        "{@proposal.changes.size.with_noun("change", "changes")} for revision {@proposal.revision}"
      </h2>
      <Decisions proposal={@proposal} allowed={@me.allowed}/>
    </header>
    <ChangesTable job={job} changes={@proposal.changes} may_revert={@me.allowed.has(:draft)}/>
  </section>
  <section>
    <h2>"If this were issued now, the shop would"</h2>
    <Totals plan={@proposal.plan}/>
  </section>
  <ReworkSection plan={@proposal.plan}/>
  <ScrapSection plan={@proposal.plan}/>
}
