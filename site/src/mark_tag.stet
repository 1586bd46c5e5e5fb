import ../../share/mark { Mark }

// A mark, as it's painted on the steel.
pub view MarkTag(mark: Mark) {
  <span class="mark" class.placeholder={not mark.is_issued()}>{mark.label()}</span>
}
