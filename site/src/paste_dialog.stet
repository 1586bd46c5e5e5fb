// Takes many parts at once from a spreadsheet.
import calls
import widgets/dialog
import ../../share/part { Part }
import ../../share/profile { IssuedProfiles }
import ../../share/sheet
import ../../src/parts

type Reading = rows(List<Part>) | refused(Text)

// Only the server knows all of the plant's spellings. The list's own are enough to let its rows be
// pasted back, even if an old profile is nothing but hyphens.
fn read_text(text: Str, listed: [Part]) -> Reading {
  issued = IssuedProfiles.of(listed.map(part => part.shape.profile))
  :rows(sheet.read_parts(text, issued) catch problem { return :refused(problem.message) })
}

pub view PasteDialog(job: Text, listed: List<Part>, on.close) {
  var text = ""
  live reading = read_text(@text, listed)
  live rows: List<Part> = if @reading is :rows(found) { found } else { [] }
  live names = Set.of(listed.map(part => part.name_key()))
  live replaced = @rows.count(row => @names.has(row.name_key()))
  live decision = calls.deciding_on(listed)

  <dialog.Dialog class="roomy" aria-label="Paste from a spreadsheet" on.close={on.close()}>
    <hgroup>
      <h2>"Paste from a spreadsheet"</h2>
      <p>
        "Copy five columns: part, profile, length, holes and quantity. A row replaces any part that has its name, and the other parts stay."
      </p>
    </hgroup>
    <form
      on.submit={
        await Server.parts.paste(job, @text, @decision.seen)
        on.close()
      }
    >
      <textarea class="sheet" aria-label="Rows" value={edit @text} wrap="off" autofocus></textarea>
      <p role="status">
        if @reading is :refused(message) {
          <span class="danger">{message}</span>
        } else if not @rows.is_empty() {
          "This adds {(@rows.size - @replaced).with_noun("part", "parts")} and replaces {@replaced}."
        }
      </p>
      <footer>
        <button type="button" on.click={on.close()}>"Cancel"</button>
        <button class="primary" disabled={@rows.is_empty()}>"Save to the draft"</button>
      </footer>
    </form>
  </dialog.Dialog>
}
