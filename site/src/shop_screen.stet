// What the shop has to do to meet a job's latest revision.
import browser
import icons { Icon }
import ../../share/cutting
import ../../share/mark { Mark }
import ../../share/plan { Line, Plan }
import ../../share/sheet
import ../../share/work { Operation }
import ../../src/account
import ../../src/shop
import ./drawing { describe }
import ./job_layout { JobLayout }
import ./lines_table { LinesTable }
import ./mark_tag { MarkTag }
import ./plan_views { ReworkSection, ScrapSection, Totals }
import ./record_dialog { RecordDialog }

view ShopScreen(job: Text) at "/jobs/{job}" in JobLayout {
  live me = await Server.account.me()
  live worklist = await Server.shop.worklist(job)
  live plan = @worklist.plan
  live may_record = @me.allowed.has(:record)
  var recording: (Mark, Operation)? = none

  if @worklist.revision == 0 {
    <p class="empty">"The shop's work appears here once a checker has issued the parts list."</p>
    return
  }

  <WorkToDo plan={@plan} revision={@worklist.revision} has_buttons={@may_record}>
    view button(mark, operation) {
      if @may_record {
        <RecordButton mark={mark} operation={operation} on.click={@recording = (mark, operation)}/>
      }
    }
  </WorkToDo>
  if @recording is some((mark, operation))
      and @plan.lines.first_where(it => it.design.mark == mark) is some(line)
      and @worklist.piles.first_where(it => it.mark == mark) is some(pile) {
    <RecordDialog
      plan={@plan}
      line={line}
      pile={pile}
      opened_for={operation}
      on.close={@recording = none}
    />
  }
}

// Draws `button` beside each thing that could be recorded.
view WorkToDo(plan: Plan, revision: Int, has_buttons: Bool, button: view(Mark, Operation)) {
  fn download() {
    Files.download(File([sheet.write_lines(plan.lines)], "work-revision-{revision}.csv"))
  }

  <Totals plan={plan}/>
  <ReworkSection plan={plan} button={button}/>
  <ScrapSection plan={plan} button={button}/>
  <section>
    <header class="row">
      <h2>"Keep and make"</h2>
      <button class="ghost end" on.click={download()}>
        <Icon name={icons.download}/>"Download"
      </button>
    </header>
    <LinesTable lines={plan.lines.filter(line => line.needed > 0)} has_actions={has_buttons}>
      view actions(line) { button(line.design.mark, :made) }
    </LinesTable>
  </section>
  <EarlierMarks lines={plan.lines.filter(line => line.needed == 0)} button={button}/>
}

view RecordButton(mark: Mark, operation: Operation, on.click) {
  live done: Text = match operation {
    :made => "made"
    :reworked(into) => "reworked into {into.label()}"
    :scrapped => "scrapped"
    :cut(pieces) => "cut into {cutting.describe(pieces, bars: 1)}"
  }

  <button aria-label="Record {mark.label()} {@done}" on.click={on.click()}>"Record"</button>
}

view EarlierMarks(lines: List<Line>, button: view(Mark, Operation)) {
  if lines.is_empty() { return }
  <details>
    <summary>"Marks that are no longer on the list"</summary>
    <p class="muted">
      "Any that were made and never recorded can still be, and the plan will try to reuse them."
    </p>
    <ul class="list">
      for line in lines key line.design.mark {
        <li>
          <MarkTag mark={line.design.mark}/>
          <div>"{line.on_hand} on hand"<small>{describe(line.design.shape)}</small></div>
          button(line.design.mark, :made)
        </li>
      }
    </ul>
  </details>
}
