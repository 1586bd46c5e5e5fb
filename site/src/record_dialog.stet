// Where a shop worker records what they've done with one mark.
import calls
import widgets/dialog
import widgets/menus
import widgets/toasts
import ../../share/cutting { Piece }
import ../../share/part { Quantity }
import ../../share/plan { Batch, Cutting, Line, Plan }
import ../../share/rework
import ../../share/work { Count, Operation, Work }
import ../../src/shop { Pile }
import ./drawing { CuttingDrawing, Drawing, describe }
import ./mark_tag { MarkTag }
import ./piece_picker { Lot, PiecePicker }
import ./plan_views { Instructions }

// A cutting whose pieces the worker has yet to pick.
pub const other_cutting = Operation.cut([])

pub view RecordDialog(plan: Plan, line: Line, pile: Pile, first_operation: Operation, on.close) {
  live mark = line.design.mark
  live decision = calls.deciding_on(pile)
  live reworks = possible_reworks(plan, line)
  var operation = first_operation
  live is_cutting = @operation == other_cutting
  var lots = List<Lot>()
  live layout = piece_picker.lay_out(line.design.shape, @lots, plan.shapes())

  fn record(work: Work) {
    await Server.shop.record(@decision.seen, work.operation, work.count)
    toasts.show(work.describe(), kind: :success)
    await on.close()
  }

  action save(count: Quantity) {
    skip if running

    await record(Work { mark: @mark, operation: @operation, count })
  }

  action save_cutting(count: Count) {
    skip if running

    :possible(pieces) = @layout else return
    await record(Work { mark: @mark, operation: :cut(pieces), count })
  }

  <dialog.Dialog class="roomy" aria-label="Record work" on.close={on.close()}>
    <hgroup>
      <h2>"Record work on " <MarkTag mark={@mark}/></h2>
      <p>"{describe(line.design.shape)}. {line.on_hand} on hand, {line.needed} needed."</p>
    </hgroup>
    <form on.submit={if @is_cutting { save_cutting(form) } else { save(form) }}>
      if line.on_hand > 0 {
        <OperationPicker reworks={@reworks} chosen={edit @operation}/>
      }
      if @is_cutting {
        <PiecePicker plan={plan} bar={line.design} lots={edit @lots} layout={@layout}/>
      } else {
        <div class="preview">
          if @reworks.first_where(it => @operation == :reworked(it.to.mark)) is some(batch) {
            <Instructions batch={batch}/>
          } else {
            <Drawing shape={line.design.shape}/>
          }
        </div>
      }
      <label>
        {question(@operation)}
        <input class="count" name="count" type="number" inputmode="numeric" required autofocus/>
      </label>
      if not @is_cutting {
        <p class="muted">"The plan calls for {planned_count(plan, line, @operation)}."</p>
      }
      if @operation is :made and line.rework_in > 0 {
        <p class="alert warning">
          "Another {line.rework_in} should come from rework. Record those under “Shorten and drill”."
        </p>
      }
      <footer>
        <button type="button" on.click={on.close()}>"Cancel"</button>
        <button class="primary" disabled={@is_cutting and @layout is :refused(_)}>"Save"</button>
      </footer>
    </form>
  </dialog.Dialog>
}

// `pieces` are those that the worker chose to record, and stay put if the plan then changes.
pub view CuttingDialog(
  plan: Plan,
  line: Line,
  pile: Pile,
  pieces: List<Piece>,
  on.other,
  on.close,
) {
  live decision = calls.deciding_on(pile)
  live shapes = plan.shapes()
  live planned = Operation.cut(pieces)
  live whole = Cutting { from: line.design, count: 1, pieces }
  var left_out = Set<Int>()  // by where they start
  live given = pieces.filter(it => not @left_out.has(it.start))

  action save(count: Count) {
    skip if running

    work = Work { mark: line.design.mark, operation: :cut(@given), count }
    await Server.shop.record(@decision.seen, work.operation, count)
    toasts.show(work.describe(), kind: :success)
    on.close()
  }

  <dialog.Dialog class="roomy" aria-label="Record a cutting" on.close={on.close()}>
    <hgroup>
      <h2>"Record a cutting of " <MarkTag mark={line.design.mark}/></h2>
      <p>"{describe(line.design.shape)}. {line.on_hand} on hand, {line.needed} needed."</p>
    </hgroup>
    <form on.submit={save(form)}>
      <div class="preview">
        <CuttingDrawing cutting={Cutting { ..@whole, pieces: @given }} shapes={@shapes}/>
      </div>
      <label>
        {question(@planned)}
        <input class="count" name="count" type="number" inputmode="numeric" required autofocus/>
      </label>
      <p class="muted">"The plan calls for {planned_count(plan, line, @planned)}."</p>
      <fieldset class="stack">
        <legend>"Pieces from each bar"</legend>
        for i, piece in @whole.placed(@shapes) key i {
          <label>
            <input
              type="checkbox"
              data-never-store=""
              checked={not @left_out.has(piece.start)}
              on.change={
                if checked {
                  _ = @left_out.swap_remove(piece.start)
                } else {
                  _ = @left_out.add(piece.start)
                }
              }
            />
            "{pieces[i].mark.label()} from {piece.start} to {piece.end()} mm"
          </label>
        }
        <small class="muted">
          "Untick any that were spoiled or not cut. Record bars that turned out differently one lot at a time."
        </small>
      </fieldset>
      <div><button type="button" on.click={on.other()}>"It gave other pieces"</button></div>
      if @given.is_empty() {
        <p class="alert warning">{cutting.Fault.no_pieces.explain(line.design.shape, @given)}</p>
      }
      <footer>
        <button type="button" on.click={on.close()}>"Cancel"</button>
        <button class="primary" disabled={@given.is_empty()}>"Save"</button>
      </footer>
    </form>
  </dialog.Dialog>
}

view OperationPicker(reworks: [Batch], edit chosen: Operation) {
  live offered = [Operation.made]
    + reworks.map(it => Operation.reworked(it.to.mark))
    + [other_cutting, Operation.scrapped]

  <menus.Select aria-label="What was done">
    view label() { {title(@chosen)} }
    for i, operation in @offered key i {
      <menus.Option selected={operation == @chosen} on.click={@chosen = operation}>
        {title(operation)}
      </menus.Option>
    }
  </menus.Select>
}

// Every one of the job's marks that these pieces could become, whether or not it's in the plan.
fn possible_reworks(plan: Plan, line: Line) -> List<Batch> {
  plan.lines.filter(other => other.design.mark != line.design.mark).filter_map(other => {
    steps = try rework.find(line.design.shape, other.design.shape)
    some(Batch { from: line.design, to: other.design, count: line.on_hand, steps })
  })
}

fn planned_count(plan: Plan, line: Line, operation: Operation) -> Int {
  match operation {
    :made => line.make
    :reworked(into) => plan.batches
      .filter(it => it.from.mark == line.design.mark and it.to.mark == into)
      .sum(it => it.count)
    :scrapped => line.scrap
    :cut(pieces) => plan.cuttings
      .filter(it => it.from.mark == line.design.mark and it.pieces == pieces)
      .sum(it => it.count)
  }
}

fn title(operation: Operation) -> Text {
  match operation {
    :made => "Made new"
    :reworked(into) => "Reworked into {into.label()}"
    :scrapped => "Scrapped"
    :cut(_) => "Cut into pieces"
  }
}

table question(operation: Operation) -> Str {
  :made        => "How many more have you made from new steel?"
  :reworked(_) => "How many have you reworked?"
  :scrapped    => "How many have you scrapped?"
  :cut(_)      => "How many bars have you cut this way?"
}
