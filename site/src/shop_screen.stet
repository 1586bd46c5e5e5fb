// What the shop has to do to meet a job's latest revision.
import browser
import icons { Icon }
import ../../share/cutting
import ../../share/mark { Mark }
import ../../share/plan { Line }
import ../../share/sheet
import ../../share/work { Operation }
import ../../src/account
import ../../src/shop
import ./drawing { describe }
import ./job_layout { JobLayout }
import ./lines_table { LinesTable }
import ./mark_tag { MarkTag }
import ./plan_views { ReworkSection, ScrapSection, Totals }
import ./record_dialog { CuttingDialog, RecordDialog, other_cutting }

view ShopScreen(job: Text) at "/jobs/{job}" in JobLayout {
  live me = await Server.account.me()
  live worklist = await Server.shop.worklist(job)
  live plan = @worklist.plan
  live may_record = @me.allowed.has(:record)
  var recording: (Mark, Operation)? = none

  fn download() {
    Files.download(File([sheet.write_lines(@plan.lines)], "work-revision-{@worklist.revision}.csv"))
  }

  if @worklist.revision == 0 {
    <p class="empty">"The shop's work appears here once a checker has issued the parts list."</p>
    return
  }

  <Totals plan={@plan}/>
  <ReworkSection plan={@plan}>
    view buttons(batch) {
      if @may_record {
        <RecordButton
          mark={batch.from.mark}
          operation={:reworked(batch.to.mark)}
          on.open={@recording = value}
        />
      }
    }
    view cutting_buttons(planned) {
      if @may_record {
        <RecordButton
          mark={planned.from.mark}
          operation={:cut(planned.pieces)}
          on.open={@recording = value}
        />
      }
    }
  </ReworkSection>
  <ScrapSection plan={@plan}>
    view buttons(line) {
      if @may_record {
        <RecordButton mark={line.design.mark} operation={:scrapped} on.open={@recording = value}/>
      }
    }
  </ScrapSection>
  <section>
    <header class="row">
      <h2>"Keep and make"</h2>
      <button class="ghost end" on.click={download()}>
        <Icon name={icons.download}/>"Download"
      </button>
    </header>
    <LinesTable lines={@plan.lines.filter(line => line.needed > 0)} has_actions={@may_record}>
      view actions(line) {
        <RecordButton mark={line.design.mark} operation={:made} on.open={@recording = value}/>
      }
    </LinesTable>
  </section>
  <EarlierMarks lines={@plan.lines.filter(line => line.needed == 0)}>
    view buttons(line) {
      if @may_record {
        <RecordButton mark={line.design.mark} operation={:made} on.open={@recording = value}/>
      }
    }
  </EarlierMarks>
  if @recording is some((mark, operation))
      and @plan.lines.first_where(it => it.design.mark == mark) is some(line)
      and @worklist.piles.first_where(it => it.mark == mark) is some(pile) {
    if operation is :cut(pieces) and operation != other_cutting {
      <CuttingDialog
        plan={@plan}
        line={line}
        pile={pile}
        pieces={pieces}
        on.other={@recording = (mark, other_cutting)}
        on.close={@recording = none}
      />
    } else {
      <RecordDialog
        plan={@plan}
        line={line}
        pile={pile}
        first_operation={operation}
        on.close={@recording = none}
      />
    }
  }
}

view RecordButton(mark: Mark, operation: Operation, on.open: (Mark, Operation)) {
  live done: Text = match operation {
    :made => "made"
    :reworked(into) => "reworked into {into.label()}"
    :scrapped => "scrapped"
    :cut(pieces) => "cut into {cutting.describe(pieces, bars: 1)}"
  }

  <button aria-label="Record {mark.label()} {@done}" on.click={on.open((mark, operation))}>
    "Record"
  </button>
}

view EarlierMarks(lines: List<Line>, buttons: view(Line)) {
  if lines.is_empty() { return }
  <details>
    <summary>"Marks that are no longer on the list"</summary>
    <p class="muted">
      "Any that were made and never recorded can still be, and the plan will try to reuse them."
    </p>
    <ul class="list">
      for line in lines key line.design.mark {
        <li>
          <MarkTag mark={line.design.mark}/>
          <div>"{line.on_hand} on hand"<small>{describe(line.design.shape)}</small></div>
          buttons(line)
        </li>
      }
    </ul>
  </details>
}
