// Drawings of a bar, to scale along its length. Across, everything is a percentage of the drawing's
// width, so that holes and figures keep their size on any screen.
import ../../share/cutting { Piece, Placed }
import ../../share/mark { Mark }
import ../../share/part { list_positions }
import ../../share/plan { Cutting, Shapes }
import ../../share/rework { Rework }
import ../../share/shape { Shape }

// A small drawing with no figures, for a row of a table.
pub view Thumbnail(shape: Shape) {
  <svg class="thumbnail" height="20" role="img" aria-label={describe(shape)}>
    <rect class="steel" x="0" y="2" width="100%" height="16"/>
    for hole in shape.holes {
      <circle class="hole" cx="{percent(hole, shape.length)}%" cy="10" r="1.5"/>
    }
  </svg>
}

pub view Drawing(shape: Shape) {
  <svg class="drawing" height={height_for(shape)} role="img" aria-label={describe(shape)}>
    <FinishedBar shape={shape} start={0} span={shape.length} new_holes={[]}/>
  </svg>
}

// The wanted bar inside the piece that it's cut from, with its new holes picked out.
pub view ReworkDrawing(piece: Shape, steps: Rework, wanted: Shape) {
  live end = steps.cut_left + wanted.length
  live lost_holes = steps.laid(piece).holes.filter(hole => hole < steps.cut_left or hole > @end)

  <svg
    class="drawing"
    height={height_for(wanted)}
    role="img"
    aria-label="Becomes {describe(wanted)}"
  >
    <g class="offcut">
      <rect x="0" y="32" width="100%" height="36"/>
      for hole in @lost_holes { <circle cx="{percent(hole, piece.length)}%" cy="50" r="3"/> }
      if steps.cut_left > 0 { <text x="0" y="11">"−{steps.cut_left}"</text> }
      if steps.cut_right > 0 {
        <text class="at-right" x="100%" y="11">"−{steps.cut_right}"</text>
      }
    </g>
    <FinishedBar shape={wanted} start={steps.cut_left} span={piece.length} new_holes={steps.drill}/>
  </svg>
}

// The whole of a bar, with the pieces that it gives. Whatever they don't cover is waste.
pub view CuttingDrawing(cutting: Cutting, shapes: Shapes) {
  live bar = cutting.from.shape
  live pieces = cutting.placed(shapes)
  live runs = runs_of(cutting.pieces, @pieces)
  live lost_holes = @bar.holes.filter(hole => not @pieces.any(it => it.start < hole < it.end()))

  // Upright labels need 14 pixels each, so a bar with dozens of marks scrolls on a phone.
  <div class="scroller">
    <svg
      class="drawing"
      height={if has_upright_labels(@runs) { 172 } else { 108 }}
      style.min-width="{14 * @runs.size}px"
      role="img"
      aria-label="{describe(@bar)}, cut into {cutting.pieces.size.with_noun("piece", "pieces")}"
    >
      <line class="leader" x1="0" x2="100%" y1="20" y2="20"/>
      for x in [0, 100] { <line class="leader" x1="{x}%" x2="{x}%" y1="14" y2="28"/> }
      <text class="length" x="50%" y="14">"{@bar.length}"</text>
      <g class="offcut"><rect x="0" y="32" width="100%" height="36"/></g>
      for piece in @pieces key piece.start { <PieceInBar piece={piece} bar={@bar}/> }
      <g class="offcut">
        for hole in @lost_holes { <circle cx="{percent(hole, @bar.length)}%" cy="50" r="3"/> }
      </g>
      <RunLabels runs={@runs} span={@bar.length}/>
    </svg>
  </div>
}

view PieceInBar(piece: Placed, bar: Shape) {
  live left = percent(piece.start, bar.length)
  live new_holes = piece.drill(bar)

  <g>
    <rect
      class="steel"
      x="{@left}%"
      y="32"
      width="{percent(piece.shape.length, bar.length)}%"
      height="36"
    />
    for hole in piece.shape.holes {
      <g class.new={@new_holes.has(hole)}>
        <circle class="hole" cx="{percent(piece.start + hole, bar.length)}%" cy="50" r="3"/>
      </g>
    }
  </g>
}

// Neighbors that have the same mark, and so share a label.
data Run { mark: Mark, count: Int, start: Int, end: Int }

fn runs_of(pieces: [Piece], placed: [Placed]) -> List<Run> {
  var runs = List<Run>()
  for i, piece in pieces {
    if runs.last()?.mark != piece.mark {
      runs.push(Run { mark: piece.mark, count: 0, start: piece.start, end: piece.start })
    }

    edit run = runs[runs.size - 1]
    run.count += 1
    run.end = placed[i].end()
  }

  runs
}

fn has_upright_labels(runs: [Run]) -> Bool { runs.size > 3 }

view RunLabels(runs: [Run], span: Int) {
  live is_upright = has_upright_labels(runs)
  live centers = runs.map(it => percent(it.start + it.end, 2 * span))
  live places = if @is_upright {
    spread(@centers, min(5.0, 100.0 / F64(runs.size)))
  } else {
    spread(@centers, 33.0, margin: 12.0)
  }

  for i, run in runs key i {
    <g>
      <line
        class="leader"
        x1="{percent(run.start, span)}%"
        x2="{percent(run.end, span)}%"
        y1="73"
        y2="73"
      />
      for end in [run.start, run.end] {
        <line class="leader" x1="{percent(end, span)}%" x2="{percent(end, span)}%" y1="68" y2="73"/>
      }
      <line class="leader" x1="{@centers[i]}%" x2="{@places[i]}%" y1="73" y2="86"/>
      <text
        class="label"
        class.upright={@is_upright}
        x="{@places[i]}%"
        y={if @is_upright { 89 } else { 101 }}
      >
        if run.count > 1 { "{run.count} × " }
        {run.mark.label()}
      </text>
    </g>
  }
}

// Draws `shape` from `start` millimeters along a drawing that's `span` millimeters wide.
view FinishedBar(shape: Shape, start: Int, span: Int, new_holes: [Int]) {
  live left = percent(start, span)
  live right = percent(start + shape.length, span)
  live centers = shape.holes.map(hole => percent(start + hole, span))
  live figures = spread(@centers, if is_crowded(shape) { 4.5 } else { 13.0 })

  <g>
    <rect class="steel" x="{@left}%" y="32" width="{@right - @left}%" height="36"/>
    for y in [37, 63] {
      <line class="flange" x1="{@left}%" x2="{@right}%" y1={y} y2={y}/>
    }
    <line class="leader" x1="{@left}%" x2="{@right}%" y1="20" y2="20"/>
    for i, x in [@left, @right] key i { <line class="leader" x1="{x}%" x2="{x}%" y1="14" y2="28"/> }
    <text class="length" x="{(@left + @right) / 2.0}%" y="14">"{shape.length}"</text>
    for i, hole in shape.holes key i {
      <g class.new={new_holes.has(hole)}>
        if @figures.get(i) is some(x) {
          <line class="leader" x1="{@centers[i]}%" x2="{@centers[i]}%" y1="50" y2="73"/>
          <line class="leader" x1="{@centers[i]}%" x2="{x}%" y1="73" y2="84"/>
          <text
            class="position"
            class.upright={is_crowded(shape)}
            x="{x}%"
            y={if is_crowded(shape) { 87 } else { 98 }}
          >
            "{hole}"
          </text>
        }
        <circle class="hole" cx="{@centers[i]}%" cy="50" r="3"/>
      </g>
    }
  </g>
}

pub fn describe(shape: Shape) -> Text {
  "{shape.profile}, {shape.length} mm, {describe_holes(shape)}"
}

pub fn describe_holes(shape: Shape) -> Text {
  match shape.holes.size {
    0 => "no holes"
    1 => "a hole at {list_positions(shape.holes)}"
    else => "holes at {list_positions(shape.holes)}"
  }
}

// With this many holes, their figures only fit if they're turned on end.
fn is_crowded(shape: Shape) -> Bool { shape.holes.size > 8 }

fn height_for(shape: Shape) -> Int {
  if shape.holes.is_empty() { 80 } else if is_crowded(shape) { 128 } else { 104 }
}

fn percent(position: Int, span: Int) -> F64 { F64(position * 10_000 / span) / 100.0 }

// Moves figures apart until they're `gap` from each other, and `margin` inside 0 to 100. It gives
// no places at all if they can't fit.
fn spread(centers: [F64], gap: F64, margin: F64 = 0.0) -> List<F64> {
  if F64(centers.size - 1) * gap > 100.0 - 2.0 * margin { return [] }
  var places = centers.map(center => max(center, margin))
  for i in 1..places.size { places[i] = max(places[i], places[i - 1] + gap) }

  var limit = 100.0 - margin
  for i in reverse 0..places.size {
    places[i] = min(places[i], limit)
    limit = places[i] - gap
  }

  places
}

expect spread([1.0, 2.0, 50.0, 98.0, 99.0], 10.0) == [1.0, 11.0, 50.0, 90.0, 100.0]
expect spread([1.0, 2.0, 3.0], 60.0) == []
expect spread([1.0, 2.0, 99.0], 30.0, margin: 10.0) == [10.0, 40.0, 90.0]
