// Where a shop worker records what they've done with one mark.
import calls
import widgets/dialog
import widgets/menus
import widgets/toasts
import ../../share/cutting { Piece }
import ../../share/mark { Mark }
import ../../share/part { Quantity }
import ../../share/plan { Batch, Cutting, Line, Plan }
import ../../share/rework
import ../../share/work { Count, Operation, Work }
import ../../src/shop { Pile }
import ./drawing { CuttingDrawing, Drawing, describe }
import ./mark_tag { MarkTag }
import ./piece_picker { Lot, PiecePicker }
import ./plan_views { Instructions }

// `opened_for` is the work whose Record button was pressed.
pub view RecordDialog(plan: Plan, line: Line, pile: Pile, opened_for: Operation, on.close) {
  var gave_other_pieces = false

  if opened_for is :cut(pieces) and not @gave_other_pieces {
    <PlannedCuttingDialog
      plan={plan}
      line={line}
      pile={pile}
      pieces={pieces}
      on.other={@gave_other_pieces = true}
      on.close={on.close()}
    />
  } else {
    <AnyWorkDialog
      plan={plan}
      line={line}
      pile={pile}
      first_choice={choice_for(opened_for)}
      on.close={on.close()}
    />
  }
}

// ## Any work

// An answer to "What was done". Unlike an Operation, it doesn't say which pieces a cutting gave.
type Choice = made | reworked(into: Mark) | cut | scrapped

fn choice_for(operation: Operation) -> Choice {
  match operation {
    :made => :made
    :reworked(into) => :reworked(into)
    :cut(_) => :cut
    :scrapped => :scrapped
  }
}

view AnyWorkDialog(plan: Plan, line: Line, pile: Pile, first_choice: Choice, on.close) {
  var choice = first_choice
  var lots = List<Lot>()
  live reworks = possible_reworks(plan, line)
  live layout = piece_picker.lay_out(line.design.shape, @lots, plan.shapes())
  live operation: Operation? = match @choice {
    :made => :made
    :reworked(into) => :reworked(into)
    :cut => if @layout is :possible(pieces) { :cut(pieces) } else { none }
    :scrapped => :scrapped
  }

  <WorkForm
    label="Record work"
    heading="Record work on"
    line={line}
    pile={pile}
    question={question(@choice)}
    planned={planned_count(plan, line, @choice)}
    operation={@operation}
    closes_next_dialog={true}
    on.close={on.close()}
  >
    view above() {
      if line.on_hand > 0 { <ChoicePicker reworks={@reworks} chosen={edit @choice}/> }
      if @choice is :cut {
        <PiecePicker plan={plan} bar={line.design} lots={edit @lots} layout={@layout}/>
      } else {
        <div class="preview">
          if @reworks.first_where(it => @choice == :reworked(it.to.mark)) is some(batch) {
            <Instructions batch={batch}/>
          } else {
            <Drawing shape={line.design.shape}/>
          }
        </div>
      }
    }
    view below() {
      if @choice is :made and line.rework_in > 0 {
        <p class="alert warning">
          "Another {line.rework_in} should come from rework. Record those under “Shorten and drill”."
        </p>
      }
    }
  </WorkForm>
}

view ChoicePicker(reworks: [Batch], edit chosen: Choice) {
  live offered =
    [Choice.made] + reworks.map(it => Choice.reworked(it.to.mark)) + [Choice.cut, Choice.scrapped]

  <menus.Select aria-label="What was done">
    view label() { {title(@chosen)} }
    for i, choice in @offered key i {
      <menus.Option selected={choice == @chosen} on.click={@chosen = choice}>
        {title(choice)}
      </menus.Option>
    }
  </menus.Select>
}

// Every one of the job's marks that these pieces could become, whether or not it's in the plan.
fn possible_reworks(plan: Plan, line: Line) -> List<Batch> {
  plan.lines.filter(other => other.design.mark != line.design.mark).filter_map(other => {
    steps = try rework.find(line.design.shape, other.design.shape)
    some(Batch { from: line.design, to: other.design, count: line.on_hand, steps })
  })
}

// Pieces that the worker picks aren't compared with the plan.
fn planned_count(plan: Plan, line: Line, choice: Choice) -> Int? {
  match choice {
    :made => line.make
    :reworked(into) => plan.batches
      .filter(it => it.from.mark == line.design.mark and it.to.mark == into)
      .sum(it => it.count)
    :cut => none
    :scrapped => line.scrap
  }
}

fn title(choice: Choice) -> Text {
  match choice {
    :made => "Made new"
    :reworked(into) => "Reworked into {into.label()}"
    :cut => "Cut into pieces"
    :scrapped => "Scrapped"
  }
}

table question(choice: Choice) -> Str {
  :made        => "How many more have you made from new steel?"
  :reworked(_) => "How many have you reworked?"
  :cut         => "How many bars have you cut this way?"
  :scrapped    => "How many have you scrapped?"
}

// ## One of the plan's cuttings

// `pieces` are those that the worker chose to record, and stay put if the plan then changes.
view PlannedCuttingDialog(
  plan: Plan,
  line: Line,
  pile: Pile,
  pieces: List<Piece>,
  on.other,
  on.close,
) {
  live shapes = plan.shapes()
  live whole = Cutting { from: line.design, count: 1, pieces }
  live planned = plan.cuttings
    .filter(it => it.from.mark == line.design.mark and it.pieces == pieces)
    .sum(it => it.count)
  var left_out = Set<Int>()  // by where they start
  live given = pieces.filter(it => not @left_out.has(it.start))

  <WorkForm
    label="Record a cutting"
    heading="Record a cutting of"
    line={line}
    pile={pile}
    question={question(:cut)}
    planned={@planned}
    operation={if @given.is_empty() { none } else { :cut(@given) }}
    on.close={on.close()}
  >
    view above() {
      <div class="preview">
        <CuttingDrawing cutting={Cutting { ..@whole, pieces: @given }} shapes={@shapes}/>
      </div>
    }
    view below() {
      <fieldset class="stack">
        <legend>"Pieces from each bar"</legend>
        for i, piece in @whole.placed(@shapes) key i {
          <label>
            <input
              type="checkbox"
              data-never-store=""
              checked={not @left_out.has(piece.start)}
              on.change={
                if checked {
                  _ = @left_out.swap_remove(piece.start)
                } else {
                  _ = @left_out.add(piece.start)
                }
              }
            />
            "{pieces[i].mark.label()} from {piece.start} to {piece.end()} mm"
          </label>
        }
        <small class="muted">
          "Untick any that were spoiled or not cut. Record bars that turned out differently one lot at a time."
        </small>
      </fieldset>
      <div><button type="button" on.click={on.other()}>"It gave other pieces"</button></div>
      if @given.is_empty() {
        <p class="alert warning">{cutting.Fault.no_pieces.explain(line.design.shape, @given)}</p>
      }
    }
  </WorkForm>
}

// ## What both have

// Asks how many, between the markup that's `above` and `below`, and sends the record. `operation`
// is none while there's nothing that could be saved.
//
// In a long outage a worker can cancel, and open another dialog before the reply comes. With
// `closes_next_dialog`, the reply closes that one.
view WorkForm(
  label: Str,
  heading: Str,
  line: Line,
  pile: Pile,
  question: Str,
  planned: Int?,
  operation: Operation?,
  closes_next_dialog: Bool = false,
  above: view(),
  below: view(),
  on.close,
) {
  live decision = calls.deciding_on(pile)

  fn save(count: Count) {
    done = operation else return
    await Server.shop.record(@decision.seen, done, count)
    toasts.show(Work { mark: line.design.mark, operation: done, count }.describe(), kind: :success)
    if closes_next_dialog { await on.close() } else { on.close() }
  }

  // The field is checked against the parameter's type, and only a cutting may exceed a Quantity.
  fn save_quantity(count: Quantity) { await save(count) }

  <dialog.Dialog class="roomy" aria-label={label} on.close={on.close()}>
    <hgroup>
      <h2>"{heading} " <MarkTag mark={line.design.mark}/></h2>
      <p>"{describe(line.design.shape)}. {line.on_hand} on hand, {line.needed} needed."</p>
    </hgroup>
    <form
      on.submit={
        if operation is some(:cut(_)) { await save(form) } else { await save_quantity(form) }
      }
    >
      above()
      <label>
        {question}
        <input class="count" name="count" type="number" inputmode="numeric" required autofocus/>
      </label>
      if planned is some(number) { <p class="muted">"The plan calls for {number}."</p> }
      below()
      <footer>
        <button type="button" on.click={on.close()}>"Cancel"</button>
        <button class="primary" disabled={operation is none}>"Save"</button>
      </footer>
    </form>
  </dialog.Dialog>
}
