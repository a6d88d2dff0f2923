// The last step: taking the outlines away to paint.
import icons { Icon }
import storage
import ./brush { Brush }
import ./geometry { Bounds }
import ./inflation
import ./outline { path_of }
import ./plan { Plan }
import ./stencil { Stencil, stencil_of }
import ./stroke { board_height, board_width }
import ./studio
import ./svg_files { colors_file, outlines_file }
import ./tiling { most_pages, page_height, page_width, tiles_for }
import ./width { Unit, width_advice, width_in }

live kept = storage.slot("plan", Plan {})

// What's in the width's box, from the first key until it's kept.
var draft: Text? = none

live draft_width = if @draft is some(text) { width_in(text) } else { none }
live is_refused = @draft is not none and @draft_width is none

// The plan has the width that's in the box, or the last good one while that's refused.
live plan = Plan { ..@kept.value, width: @draft_width else @kept.value.width }
live life_size = stencil_of(inflation.finished, @plan)

live tiles = if @life_size is some(stencil) {
  tiles_for(stencil.width, stencil.height)
} else {
  none
}

fn keep(chosen: Plan) {
  if not @is_refused { @draft = none }
  @kept.set(chosen)
}

// If the width isn't good, this goes back to its box.
pub fn confirm_width() -> Bool {
  if @is_refused { Window.focus("width") }
  not @is_refused
}

fn download(name: Str, svg: Str) {
  if confirm_width() { Files.download(Files.from_bytes(name, "image/svg+xml", svg)) }
}

pub view Board() {
  stencil = @life_size else return
  name = Bounds { left: 0.0, top: 0.0, right: stencil.width, bottom: stencil.height }
  aspect = F64(board_width) / F64(board_height)
  gap = name.framed(aspect).height() / 20.0
  unit = @plan.unit

  <svg
    class="board plan"
    viewBox={name.grown(3.0 * gap).framed(aspect).view_box()}
    role="img"
    aria-label="The outlines"
  >
    for i, tile in @tiles else [] key i {
      box = tile.bounds
      <path
        class="tile"
        d="M {box.left} {box.top} H {min(box.right, stencil.width)} V {min(box.bottom, stencil.height)} H {box.left} Z"
      />
    }
    <Lines stencil={stencil}/>
    <g class="measures" font-size={gap}>
      <path d="M 0 {-0.5 * gap} v {-0.5 * gap} H {stencil.width} v {0.5 * gap}"/>
      <path d="M {-0.5 * gap} 0 h {-0.5 * gap} V {stencil.height} h {0.5 * gap}"/>
      <text x={stencil.width / 2.0} y={-1.4 * gap}>"{unit.measure(stencil.width)} wide"</text>
      <text transform="translate({-1.4 * gap} {stencil.height / 2.0}) rotate(-90)">
        "{unit.measure(stencil.height)} tall"
      </text>
    </g>
  </svg>
}

view Lines(stencil: Stencil) {
  for index, letter in stencil.letters key index {
    <g class="letter">
      <path class="outline" d={path_of(letter.outline)}/>
      <path class="details" d={path_of(letter.details())}/>
    </g>
  }
}

// These show only on paper.
pub view Pages() {
  stencil = @life_size else return

  <div class="pages">
    <svg width="0" height="0"><defs><g id="stencil"><Lines stencil={stencil}/></g></defs></svg>
    // The browser's own Print doesn't go through the button.
    if @is_refused {
      <p>"The name has no width to print at. {width_advice}"</p>
      return
    }
    for i, tile in @tiles else [] key i {
      <figure>
        <svg width="{page_width}mm" height="{page_height}mm" viewBox={tile.bounds.view_box()}>
          <use href="#stencil"/>
        </svg>
        <figcaption>
          "Row {tile.row}, column {tile.column}. Print at 100%, and trim along the dashes."
        </figcaption>
      </figure>
    }
    if @tiles is none {
      <p>"The name is too large to print. Save the outlines for a print shop."</p>
    }
  </div>
}

pub view Controls() {
  fn set_unit(unit: Unit) { keep(@plan.in_unit(unit)) }
  fn set_brush(brush: Brush) { keep(Plan { ..@plan, brush }) }

  stencil = @life_size else return

  <div class="size">
    <label>
      "Width of the name"
      <input
        id="width"
        inputmode="numeric"
        aria-invalid={@is_refused}
        aria-describedby="width-advice"
        value={@draft else "{@plan.width}"}
        on.input={@draft = value}
        on.change={keep(@plan)}
      />
    </label>
    <select aria-label="Unit" value={@plan.unit} on.change={set_unit(value)}>
      for unit in Unit.all { <option value={unit.name}>{unit.name}</option> }
    </select>
    <p id="width-advice" role="alert">
      if @is_refused { {width_advice} }
    </p>
  </div>
  <label class="with-details">
    <input
      type="checkbox"
      checked={@plan.has_details}
      on.change={@kept.change(it => it.has_details = checked)}
    />
    "Creases and highlights"
  </label>
  <div class="brush">
    <label>
      "Brush"
      <select aria-describedby="left-out" value={@plan.brush} on.change={set_brush(value)}>
        for brush in Brush.all { <option value={brush.name}>{brush.label}</option> }
      </select>
    </label>
    <p id="left-out" role="status">
      if stencil.left_out > 0 {
        "{stencil.left_out.with_noun("small shape", "small shapes")} left out"
      }
    </p>
  </div>
  <div class="outputs">
    <button disabled={@tiles is none} on.click={if confirm_width() { Window.print() }}>
      <Icon name={icons.printer}/>
      if @tiles is some(pages) {
        "Print on {pages.size.with_noun("page", "pages")}"
      } else {
        "Over {most_pages} pages to print"
      }
    </button>
    <button on.click={download("name-colors.svg", colors_file(stencil, studio.paints))}>
      <Icon name={icons.palette}/>"Save a color guide"
    </button>
    <button class="primary" on.click={download("name-outlines.svg", outlines_file(stencil))}>
      <Icon name={icons.download}/>"Save the outlines"
    </button>
  </div>
}
