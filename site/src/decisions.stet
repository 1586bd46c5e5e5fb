// The buttons that pass a draft between its drafters and its checker, and on to the shop.
import calls
import router
import widgets/dialog
import ../../src/checking { Note, Proposal }
import ../../src/roles { Action }

pub view Decisions(proposal: Proposal, allowed: [Action]) {
  live decision = calls.deciding_on(proposal.version)
  var is_issuing = false
  var is_sending_back = false

  <div class="row end">
    if allowed.has(:draft) and proposal.stage is not :awaiting_check(_) {
      <button
        class.primary={not allowed.has(:issue)}
        on.click={await Server.checking.ask_for_check(@decision.seen)}
      >
        "Ask for a check"
      </button>
    }
    if allowed.has(:issue) {
      <button on.click={@is_sending_back = true}>"Send back"</button>
      <button class="primary" on.click={@is_issuing = true}>"Issue to the shop"</button>
    }
  </div>
  if @is_issuing {
    <NoteDialog
      title="Issue revision {proposal.revision}?"
      detail="The shop will work to it at once, and only another revision can change it."
      label="Note for the shop, if any"
      accept="Issue"
      on.accept={
        await Server.checking.issue(@decision.seen, value)
        router.push("/jobs/{proposal.version.job_id}")
      }
      on.close={@is_issuing = false}
    />
  }
  if @is_sending_back {
    <NoteDialog
      title="Send the draft back?"
      detail="The drafters will see your reason until they ask for another check."
      label="What needs to change"
      accept="Send"
      on.accept={
        await Server.checking.send_back(@decision.seen, value)
        @is_sending_back = false
      }
      on.close={@is_sending_back = false}
    />
  }
}

view NoteDialog(title: Str, detail: Str, label: Str, accept: Str, on.accept: Note, on.close) {
  fn send(note: Note) { await on.accept(note) }

  <dialog.Dialog aria-label={title} on.close={on.close()}>
    <hgroup><h2>{title}</h2><p>{detail}</p></hgroup>
    <form on.submit={await send(form)}>
      <label>{label} <textarea name="note" autofocus></textarea></label>
      <footer>
        <button type="button" on.click={on.close()}>"Cancel"</button>
        <button class="primary">{accept}</button>
      </footer>
    </form>
  </dialog.Dialog>
}
