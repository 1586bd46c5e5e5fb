// A job's draft list, where drafters add and change parts.
import calls
import icons { Icon }
import widgets/dialog
import ../../share/part { Part }
import ../../src/account
import ../../src/checking
import ../../src/parts
import ./job_layout { JobLayout }
import ./part_dialogs { EditPartDialog, NewPartDialog }
import ./parts_table { PartsTable }
import ./paste_dialog { PasteDialog }
import ./stage_notice { StageNotice }

view PartsScreen(job: Text) at "/jobs/{job}/parts" in JobLayout {
  live me = await Server.account.me()
  live listed = await Server.parts.list(job)
  live stage = await Server.checking.stage(job)
  live may_draft = @me.allowed.has(:draft)
  var is_adding = false
  var is_pasting = false
  var editing_id: Text? = none

  <StageNotice stage={@stage}/>
  <header class="row">
    <hgroup>
      <h2>"Draft parts list"</h2>
      <p>
        "Parts that match, either way round, share a mark. The shop sees changes once they're issued."
      </p>
    </hgroup>
    if @may_draft {
      <div class="row end">
        <button on.click={@is_pasting = true}>
          <Icon name={icons.clipboard_paste}/>"Paste rows"
        </button>
        <button class="primary" on.click={@is_adding = true}>
          <Icon name={icons.plus}/>"New part"
        </button>
      </div>
    }
  </header>
  <PartsTable parts={@listed} file_name="draft-parts.csv" has_actions={@may_draft}>
    view actions(part) {
      <PartButtons job={job} part={part} on.edit={@editing_id = part.id}/>
    }
  </PartsTable>
  if @is_pasting {
    <PasteDialog job={job} listed={@listed.map(it => it.part)} on.close={@is_pasting = false}/>
  }
  if @is_adding { <NewPartDialog job={job} on.close={@is_adding = false}/> }
  if @listed.first_where(it => it.part.id == @editing_id) is some(marked) {
    <EditPartDialog job={job} part={marked.part} on.close={@editing_id = none}/>
  }
}

view PartButtons(job: Text, part: Part, on.edit) {
  live decision = calls.deciding_on(part)

  <button
    class="ghost icon small"
    aria-label="Edit {part.name}"
    data-tip="Edit"
    on.click={on.edit()}
  >
    <Icon name={icons.pencil}/>
  </button>
  <button
    class="ghost icon small"
    aria-label="Remove {part.name}"
    data-tip="Remove"
    on.click={
      if await dialog.confirm(
        "Remove {part.name} from the draft?",
        accept: "Remove",
        is_destructive: true,
      ) {
        await Server.parts.remove(job, @decision.seen)
      }
    }
  >
    <Icon name={icons.trash_2}/>
  </button>
}
