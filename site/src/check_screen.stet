// What issuing a draft would change, and what that would mean for the steel that's already cut.
import calls
import router
import widgets/dialog
import ../../src/account
import ../../src/checking { Note, Proposal }
import ./changes_table { ChangesTable }
import ./job_layout { JobLayout }
import ./plan_views { ReworkSection, ScrapSection, Totals }

view CheckScreen(job: Text) at "/jobs/{job}/check" in JobLayout {
  live me = await Server.account.me()
  live proposal = await Server.checking.proposal(job)

  if @proposal.changes.is_empty() {
    <p class="empty">"The draft has no changes to issue."</p>
    return
  }

  <section>
    <h2>
      "{@proposal.changes.size.with_noun("change", "changes")} for revision {@proposal.revision}"
    </h2>
    <ChangesTable changes={@proposal.changes}/>
  </section>
  <section>
    <h2>"If this were issued now, the shop would"</h2>
    <Totals plan={@proposal.plan}/>
  </section>
  <ReworkSection plan={@proposal.plan}/>
  <ScrapSection plan={@proposal.plan}/>
  if @me.allowed.has(:issue) { <IssueForm proposal={@proposal}/> }
}

view IssueForm(proposal: Proposal) {
  live decision = calls.deciding_on(proposal.version)

  fn issue(note: Note) {
    detail = "The shop will work to it at once. It can only be changed by another revision."
    if await dialog.confirm("Issue revision {proposal.revision}?", detail, accept: "Issue") {
      await Server.checking.issue(@decision.seen, note)
      router.push("/jobs/{proposal.version.job_id}")
    }
  }

  <form class="card" on.submit={await issue(form)}>
    <label>"Note" <textarea name="note" placeholder="Why the list has changed"></textarea></label>
    <footer><button class="primary">"Issue to the shop"</button></footer>
  </form>
}
