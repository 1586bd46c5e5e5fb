// The pieces of a plan, as the shop sees them and as a checker previews them. The shop's screen
// passes a `button` to draw beside each step, which gets the step's mark and operation.
import ../../share/cutting { Placed }
import ../../share/mark { Mark }
import ../../share/part { list_positions }
import ../../share/plan { Batch, Cutting, Plan, Shapes }
import ../../share/rework { Rework }
import ../../share/shape { Shape }
import ../../share/work { Operation }
import ./drawing { CuttingDrawing, ReworkDrawing, Thumbnail, describe }
import ./mark_tag { MarkTag }

pub view Totals(plan: Plan) {
  live shapes = plan.shapes()
  live bars = plan.lines.sum(it => it.rework_out)
  live pieces = plan.lines.sum(it => it.rework_in)
  live shortened = plan.batches.filter(it => it.steps.cuts() > 0).sum(it => it.count)
    + plan.cuttings.sum(it => it.count)
  live drilled = plan.batches.filter(it => not it.steps.drill.is_empty()).sum(it => it.count)
    + plan.cuttings.filter(it => needs_drilling(it, @shapes)).sum(it => it.count)

  <dl class="totals">
    <div class="keep">
      <dt>"Keep"</dt>
      <dd>"{plan.lines.sum(it => it.keep)}"</dd>
      <dd>"of {plan.lines.sum(it => it.needed)} needed"</dd>
    </div>
    <div class="rework">
      <dt>"Rework"</dt>
      <dd>"{@bars}"</dd>
      <dd>
        "{if @bars == 1 { "bar gives" } else { "bars give" }} {@pieces.with_noun("piece", "pieces")}"
      </dd>
      <dd>"shorten {@shortened}, drill {@drilled}"</dd>
    </div>
    <div class="scrap">
      <dt>"Scrap"</dt>
      <dd>"{plan.lines.sum(it => it.scrap)}"</dd>
      <dd>{steel(plan.lines.sum(it => it.scrap * it.design.shape.length))}</dd>
    </div>
    <div class="make">
      <dt>"Make new"</dt>
      <dd>"{plan.lines.sum(it => it.make)}"</dd>
      <dd>{steel(plan.lines.sum(it => it.make * it.design.shape.length))}</dd>
    </div>
  </dl>
}

fn needs_drilling(planned: Cutting, shapes: Shapes) -> Bool {
  planned.placed(shapes).any(piece => not piece.drill(planned.from.shape).is_empty())
}

fn steel(millimeters: Int) -> Text { "{(F64(millimeters) / 1000.0).to_fixed(1)} m of steel" }

pub view ReworkSection(plan: Plan, button: view(Mark, Operation)) {
  live shapes = plan.shapes()

  if plan.batches.is_empty() and plan.cuttings.is_empty() { return }
  <section>
    <h2>"Shorten and drill"</h2>
    <div class="batches">
      for planned in plan.cuttings
          key (planned.from.mark, cutting.describe(planned.pieces, bars: 1)) {
        <CuttingCard planned={planned} shapes={@shapes}>
          button(planned.from.mark, :cut(planned.pieces))
        </CuttingCard>
      }
      for batch in plan.batches key (batch.from.mark, batch.to.mark) {
        <article class="card stack batch">
          <header class="row">
            <hgroup>
              <h3>
                "{batch.count} × "
                <MarkTag mark={batch.from.mark}/>
                " into "
                <MarkTag mark={batch.to.mark}/>
              </h3>
              <p>"{batch.from.shape.profile}, now {batch.from.shape.length} mm long"</p>
            </hgroup>
            <div class="end">button(batch.from.mark, :reworked(batch.to.mark))</div>
          </header>
          <Instructions batch={batch}/>
        </article>
      }
    </div>
  </section>
}

view CuttingCard(planned: Cutting, shapes: Shapes, children: view()) {
  live bar = planned.from.shape

  <article class="card stack batch">
    <header class="row">
      <hgroup>
        <h3>
          "{planned.count} × "
          <MarkTag mark={planned.from.mark}/>
          " into {planned.pieces.size} pieces{if planned.count > 1 { " each" } else { "" }}"
        </h3>
        <p>"{@bar.profile}, now {@bar.length} mm long"</p>
      </hgroup>
      <div class="end">children()</div>
    </header>
    <CuttingDrawing cutting={planned} shapes={shapes}/>
    <ol class="steps">
      <li>
        if @bar.holes.is_empty() {
          "Lay it either way round."
        } else {
          {how_to_lay(@bar, is_turned: false)}
        }
        " Measure every cut from the uncut bar's left end."
      </li>
      for i, piece in planned.placed(shapes) key i {
        <li>
          <MarkTag mark={planned.pieces[i].mark}/>
          " {piece_in_words(piece, planned.pieces[i].is_turned, @bar)}"
        </li>
      }
      <li>"Check each piece's length, and mark it."</li>
    </ol>
  </article>
}

fn piece_in_words(piece: Placed, is_turned: Bool, bar: Shape) -> Text {
  turned = if is_turned { ", turned end for end" } else { "" }
  var words: Text = "from {piece.start} to {piece.end()} mm{turned}, {piece.shape.length} mm long."
  drill = piece.drill(bar)
  if not drill.is_empty() {
    words.add(" Drill at {list_positions(drill)} mm from this piece's left end as it lies.")
  }

  words
}

pub view Instructions(batch: Batch) {
  <ReworkDrawing piece={batch.from.shape} steps={batch.steps} wanted={batch.to.shape}/>
  <ol class="steps">
    for step in in_words(batch.from.shape, batch.steps) { <li>{step}</li> }
    <li>"Check that it's {batch.to.shape.length} mm long, and mark it {batch.to.mark.label()}."</li>
  </ol>
}

fn in_words(piece: Shape, steps: Rework) -> List<Text> {
  var words = List<Text>()
  if not piece.holes.is_empty() { words.push(how_to_lay(steps.laid(piece), steps.is_turned)) }
  if steps.cut_left > 0 { words.push("Cut {steps.cut_left} mm off the left end.") }
  if steps.cut_right > 0 { words.push("Cut {steps.cut_right} mm off the right end.") }
  if not steps.drill.is_empty() {
    end = if steps.cut_left > 0 { "new left end" } else { "left end" }
    words.push("Drill at {list_positions(steps.drill)} mm from the {end}.")
  }

  words
}

fn how_to_lay(laid: Shape, is_turned: Bool) -> Text {
  lay = if is_turned { "Turn it end for end, and lay" } else { "Lay" }
  holes = if laid.holes.size == 1 { "hole" } else { "holes" }
  "{lay} it with its {holes} at {list_positions(laid.holes)} mm from the left end."
}

pub view ScrapSection(plan: Plan, button: view(Mark, Operation)) {
  live lines = plan.lines.filter(line => line.scrap > 0)

  if @lines.is_empty() { return }
  <section>
    <hgroup>
      <h2>"Scrap"</h2>
      <p>"These are left over once every piece that can be reused has been."</p>
    </hgroup>
    <ul class="list scrap-list">
      for line in @lines key line.design.mark {
        <li>
          <div>
            <strong>"{line.scrap} × " <MarkTag mark={line.design.mark}/></strong>
            <small>{describe(line.design.shape)}</small>
          </div>
          <span class="wide-only"><Thumbnail shape={line.design.shape}/></span>
          button(line.design.mark, :scrapped)
        </li>
      }
    </ul>
  </section>
}
