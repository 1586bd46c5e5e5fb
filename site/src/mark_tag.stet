import ../../share/mark { Mark }

// A mark as it's painted on the steel, which links to its drawing.
pub view MarkTag(mark: Mark, ...a) {
  if mark.is_issued() {
    <a class="mark" href="/marks/{Int(mark)}" ...>{mark.label()}</a>
  } else {
    <span class="mark placeholder" data-tip="This shape gets its mark when it's issued.">
      {mark.label()}
    </span>
  }
}
