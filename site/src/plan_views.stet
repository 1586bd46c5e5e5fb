// The pieces of a plan, as the shop sees them and as a checker previews them.
import ../../share/part { list_positions }
import ../../share/plan { Batch, Line, Plan }
import ../../share/rework { Rework }
import ../../share/shape { Shape }
import ./drawing { ReworkDrawing, Thumbnail, describe }
import ./mark_tag { MarkTag }

pub view Totals(plan: Plan) {
  live shortened = plan.batches.filter(it => it.steps.cuts() > 0).sum(it => it.count)
  live drilled = plan.batches.filter(it => not it.steps.drill.is_empty()).sum(it => it.count)

  <dl class="totals">
    <div class="keep">
      <dt>"Keep"</dt>
      <dd>"{plan.lines.sum(it => it.keep)}"</dd>
      <dd>"of {plan.lines.sum(it => it.needed)} needed"</dd>
    </div>
    <div class="rework">
      <dt>"Rework"</dt>
      <dd>"{plan.batches.sum(it => it.count)}"</dd>
      <dd>"shorten {@shortened}, drill {@drilled}"</dd>
    </div>
    <div class="scrap">
      <dt>"Scrap"</dt>
      <dd>"{plan.lines.sum(it => it.scrap)}"</dd>
      <dd>{steel(plan.lines.sum(it => it.scrap * it.design.shape.length))}</dd>
    </div>
    <div class="make">
      <dt>"Make new"</dt>
      <dd>"{plan.lines.sum(it => it.make)}"</dd>
      <dd>{steel(plan.lines.sum(it => it.make * it.design.shape.length))}</dd>
    </div>
  </dl>
}

fn steel(millimeters: Int) -> Text { "{(F64(millimeters) / 1000.0).to_fixed(1)} m of steel" }

pub view ReworkSection(plan: Plan, buttons: view(Batch)) {
  if plan.batches.is_empty() { return }
  <section>
    <h2>"Shorten and drill"</h2>
    <div class="batches">
      for batch in plan.batches key (batch.from.mark, batch.to.mark) {
        <article class="card stack batch">
          <header class="row">
            <hgroup>
              <h3>
                "{batch.count} × "
                <MarkTag mark={batch.from.mark}/>
                " into "
                <MarkTag mark={batch.to.mark}/>
              </h3>
              <p>"{batch.from.shape.profile}, now {batch.from.shape.length} mm long"</p>
            </hgroup>
            <div class="end">buttons(batch)</div>
          </header>
          <Instructions batch={batch}/>
        </article>
      }
    </div>
  </section>
}

pub view Instructions(batch: Batch) {
  <ReworkDrawing piece={batch.from.shape} steps={batch.steps} wanted={batch.to.shape}/>
  <ol class="steps">
    for step in in_words(batch.from.shape, batch.steps) { <li>{step}</li> }
    <li>"Check that it's {batch.to.shape.length} mm long, and mark it {batch.to.mark.label()}."</li>
  </ol>
}

fn in_words(piece: Shape, steps: Rework) -> List<Text> {
  var words = List<Text>()
  if not piece.holes.is_empty() {
    lay = if steps.is_turned { "Turn it end for end, and lay" } else { "Lay" }
    holes = if piece.holes.size == 1 { "hole" } else { "holes" }
    positions = list_positions(steps.laid(piece).holes)
    words.push("{lay} it with its {holes} at {positions} mm from the left end.")
  }

  if steps.cut_left > 0 { words.push("Cut {steps.cut_left} mm off the left end.") }
  if steps.cut_right > 0 { words.push("Cut {steps.cut_right} mm off the right end.") }
  if not steps.drill.is_empty() {
    end = if steps.cut_left > 0 { "new left end" } else { "left end" }
    words.push("Drill at {list_positions(steps.drill)} mm from the {end}.")
  }

  words
}

pub view ScrapSection(plan: Plan, buttons: view(Line)) {
  live lines = plan.lines.filter(line => line.scrap > 0)

  if @lines.is_empty() { return }
  <section>
    <hgroup>
      <h2>"Scrap"</h2>
      <p>"These are left over once every piece that can be reused has been."</p>
    </hgroup>
    <ul class="list scrap-list">
      for line in @lines key line.design.mark {
        <li>
          <div>
            <strong>"{line.scrap} × " <MarkTag mark={line.design.mark}/></strong>
            <small>{describe(line.design.shape)}</small>
          </div>
          <span class="wide-only"><Thumbnail shape={line.design.shape}/></span>
          buttons(line)
        </li>
      }
    </ul>
  </section>
}
