// The forms that add a part and change one. Both draw the bar as it's typed.
import editing { Draft }
import widgets/dialog
import widgets/toasts
import ../../share/part { Part, TypedPart, read_shape }
import ../../share/shape { Shape }
import ../../src/parts
import ./drawing { Drawing }
import ./layout { Field }

// This stays open, since parts are usually entered several at a time.
pub view NewPartDialog(job: Text, on.close) {
  var draft = Draft<TypedPart>.blank()

  <dialog.Dialog class="roomy" aria-label="Add a part" on.close={on.close()}>
    <h2>"Add a part"</h2>
    <form
      edits={edit @draft}
      key={job}
      on.submit={
        await Server.parts.add(job, form)
        toasts.show("Added {@draft.name.text()}", kind: :success)
        form.reset()
        Window.focus("part-name")
      }
    >
      <PartFields part={edit @draft}/>
      <footer>
        <button type="button" on.click={on.close()}>"Close"</button>
        <button class="primary">"Add part"</button>
      </footer>
    </form>
  </dialog.Dialog>
}

pub view EditPartDialog(job: Text, part: Part, on.close) {
  var draft = Draft.of(part.typed())

  <dialog.Dialog class="roomy" aria-label="Change a part" on.close={on.close()}>
    <h2>"Change {part.name}"</h2>
    <form
      edits={edit @draft}
      key={part.id}
      on.submit={
        await Server.parts.update(job, part.id, form)
        on.close()
      }
    >
      <PartFields part={edit @draft}/>
      <footer>
        <button type="button" on.click={on.close()}>"Cancel"</button>
        <button class="primary">"Save"</button>
      </footer>
    </form>
  </dialog.Dialog>
}

view PartFields(edit part: Draft<TypedPart>) {
  <div class="part-fields">
    <Field label="Part name" id="part-name" value={edit @part.name} required autofocus/>
    <Field label="Profile" value={edit @part.profile} required placeholder="IPE200"/>
    <Field label="Length in mm" value={edit @part.length} required inputmode="numeric"/>
    <Field label="How many" value={edit @part.quantity} required inputmode="numeric"/>
  </div>
  <Field
    label="Holes, in mm from the left end"
    value={edit @part.holes}
    placeholder="50, 120, 2950"
  />
  <div class="preview">
    if typed_shape(@part) is some(shape) {
      <Drawing shape={shape}/>
    } else {
      <p class="muted">"The bar is drawn here once its profile, length and holes make sense."</p>
    }
  </div>
}

fn typed_shape(part: Draft<TypedPart>) -> Shape? {
  read_shape(part.profile.text(), part.length.text(), part.holes.text()) catch _ { return none }
}
