// Where a worker says which pieces a bar gave, for a cutting that the plan doesn't have.
import icons { Icon }
import text_search
import widgets/combobox
import ../../share/cutting { Piece, kerf, max_pieces }
import ../../share/mark { Design, searched_text }
import ../../share/plan { Cutting, Plan, Shapes }
import ../../share/shape { Shape, max_length }
import ./drawing { CuttingDrawing, Drawing, describe }

type PieceCount = Int where 1 <= it <= max_pieces
type Start = Int where 0 <= it <= max_length

// Pieces of one mark that lay side by side. A number is none while its field doesn't hold one.
pub data Lot {
  key id: Int,
  design: Design,
  count: PieceCount? = 1,
  start: Start?,
  is_turned: Bool = false,
}

// The pieces are in order along the bar.
pub type Layout = possible(List<Piece>) | refused(reason: Text)

// On a bar with no holes it makes no difference where the pieces lay, so they're packed from its
// left end, where they fit if they fit anywhere.
pub fn lay_out(bar: Shape, lots: [Lot], shapes: Shapes) -> Layout {
  var pieces = List<Piece>(), next = 0
  for Lot { design, count, start, is_turned, .. } in lots {
    label = design.mark.label()
    number =
      count else return :refused("Say how many {label} each bar gave, from 1 to {max_pieces}.")
    if not bar.holes.is_empty() {
      next = start else return :refused("Say where {label} began, in whole mm along the bar.")
    }

    for _ in 0..number {
      pieces.push(Piece { mark: design.mark, start: next, is_turned })
      next += design.shape.length + kerf
    }
  }

  pieces.sort_by(it => it.start)
  placed = pieces.map(it => it.placed(shapes.get(it.mark) else panic("each mark has a line")))
  fault = cutting.find_fault(bar, placed) else return :possible(pieces)
  :refused(fault.explain(bar, pieces))
}

pub view PiecePicker(plan: Plan, bar: Design, edit lots: List<Lot>, layout: Layout) {
  live has_holes = not bar.shape.holes.is_empty()
  var search = ""

  fn add(design: Design) {
    @lots.push(Lot { id: Random.below(1 << 50), design, start: start_after(@lots) })
    @search = ""
  }

  <div class="preview">
    if layout is :possible(pieces) {
      <CuttingDrawing cutting={Cutting { from: bar, count: 1, pieces }} shapes={plan.shapes()}/>
    } else {
      <Drawing shape={bar.shape}/>
    }
  </div>
  if not @lots.is_empty() {
    <div class="stack">
      if @has_holes {
        <small class="muted">
          "Measure from the uncut bar's left end, as it's drawn. The pieces in one row lie {kerf} mm apart, so add a mark again for any that lay elsewhere."
        </small>
      }
      for i, lot in @lots {
        <LotFields
          lot={edit @lots[i]}
          has_place={@has_holes}
          on.remove={@lots.retain(it => it.id != lot.id)}
        />
      }
    </div>
  }
  if layout is :refused(reason) and not @lots.is_empty() {
    <p class="alert warning" role="alert">{reason}</p>
  }
  <label>
    "Add a piece"
    <combobox.Combobox
      text={@search}
      options={offered(plan, bar, @search)}
      mode={:auto_highlight}
      placeholder="Its mark or length"
      data-never-store=""
      on.input={@search = value}
      on.pick={add(value)}
    >
      view row(design) {
        <span class="one-line">"{design.mark.label()}: {describe(design.shape)}"</span>
      }
    </combobox.Combobox>
  </label>
}

view LotFields(edit lot: Lot, has_place: Bool, on.remove) {
  live label = @lot.design.mark.label()

  <div class="lot" role="group" aria-label={@label}>
    <div>
      <span class="mark">{@label}</span>
      <small class="muted">" {describe(@lot.design.shape)}"</small>
    </div>
    <button type="button" class="ghost icon" aria-label="Remove {@label}" on.click={on.remove()}>
      <Icon name={icons.x}/>
    </button>
    <div class="row">
      <label>
        "From each bar"
        <input class="how-many" inputmode="numeric" data-never-store="" value={edit @lot.count}/>
      </label>
      if has_place {
        <label>
          "Begins at (mm)"
          <input class="start" inputmode="numeric" data-never-store="" value={edit @lot.start}/>
        </label>
        <label>
          <input type="checkbox" data-never-store="" checked={edit @lot.is_turned}/>
          "Turned end for end"
        </label>
      }
    </div>
  </div>
}

// A new lot is first put just past the last one.
fn start_after(lots: [Lot]) -> Start? {
  last = lots.last() else return 0
  Start.of((try last.start) + (try last.count) * (last.design.shape.length + kerf))
}

const most_offered = 100

// A job can have too many marks to list, so one that's typed in full comes first, and then those of
// the bar's profile. Unlike on the Marks screen, a word has to match with its hyphens and colons.
fn offered(plan: Plan, bar: Design, search: Str) -> List<Design> {
  var found = plan.lines.map(line => line.design).filter(it => {
    text = searched_text(it.mark, it.shape)
    it.mark != bar.mark and search.split(' ').list().all(word => text_search.contains(text, word))
  })

  found.sort_by(it => {
    (not it.mark.label().equals_no_case_ascii(search.trim()), it.shape.profile != bar.shape.profile)
  })

  found.truncate(most_offered)
  found
}
