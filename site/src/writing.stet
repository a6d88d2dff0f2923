// The first step: writing the name.
import icons { Icon }
import ./geometry { Point }
import ./moves { is_picked }
import ./outline { path_along, path_of, trace }
import ./placement { Placement }
import ./stroke { Spot, board_height, board_width }
import ./studio

// Only the pointer that began a stroke can add to it.
data Pen { pointer: Int, is_touch: Bool, spots: List<Spot> }

pub fn spot_of(event: PointerEvent) -> Spot {
  Spot.nearest(Point { x: event.x, y: event.y } * (F64(board_width) / event.width))
}

pub view Board() {
  var pen: Pen? = none

  fn put_down(event: PointerEvent) {
    // A touch that's there when a real pen comes down is a resting palm, and draws nothing.
    is_free = if @pen is some(held) { held.is_touch and not event.touch } else { true }
    if event.button == 0 and is_free {
      @pen = Pen { pointer: event.id, is_touch: event.touch, spots: [spot_of(event)] }
    }
  }

  fn move(event: PointerEvent) {
    if edit @pen is some(held)
        and held.pointer == event.id
        and held.spots.last() != spot_of(event) {
      held.spots.push(spot_of(event))
    }
  }

  fn lift(event: PointerEvent, is_kept: Bool) {
    if @pen is some(held) and held.pointer == event.id {
      if is_kept { studio.write(held.spots) }
      @pen = none
    }
  }

  <svg
    class="board writing"
    viewBox="0 0 {board_width} {board_height}"
    role="img"
    aria-label="Writing board"
    on.pointerdown={put_down(event)}
    on.pointermove={move(event)}
    on.pointerup={lift(event, true)}
    on.pointercancel={lift(event, false)}
  >
    <path class="rule" d="M 40 390 H 1160"/>
    <path class="rule faint" d="M 40 110 H 1160 M 40 240 H 1160"/>
    if studio.letters.is_empty() and @pen is none {
      <text class="invitation" x="600" y="330">"Write a name here"</text>
    }
    <Skins/>
    if @pen is some(held) {
      <path class="wet-ink" d="{path_along(held.spots.map(spot => spot.point()))}h0"/>
    }
  </svg>
}

// The letters as they were written or arranged, each in its skin. Any that are picked are drawn
// as far off as they've been `carried`.
pub view Skins(carried: Point = Point {}) {
  <g transform="scale({studio.cell_size})">
    for index, letter in studio.wrapped key index {
      <g class="letter" transform={transform_of(index, carried)}>
        <path
          class="skin"
          d={path_of(trace(letter.skin, letter.depth))}
          fill={studio.paints[index].tint}
          stroke={studio.paints[index].shade}
        />
        for i, line in letter.lines key i { <path class="line" d="{path_along(line)}h0"/> }
      </g>
    }
  </g>
}

fn transform_of(letter: Int, carried: Point) -> Text {
  by = if is_picked(studio.letters[letter], studio.picked) { carried } else { Point {} }
  place = studio.laid_out.places[letter].then(Placement.shift(by / studio.cell_size))
  "translate({place.x} {place.y}) scale({place.scale})"
}

pub view Controls() {
  <p class="hint">
    "Write in separate print letters, with a mouse, a pen or a finger. Each letter gets its own color."
    <span class="turn-phone">"Turn your phone sideways for more room."</span>
  </p>
  <button disabled={studio.letters.is_empty()} on.click={studio.clear()}>
    <Icon name={icons.eraser}/>"Clear the board"
  </button>
  <button disabled={studio.letters.is_empty()} on.click={studio.go_to(:tidy)}>
    <Icon name={icons.pin}/>"Fix a mix-up"
  </button>
  <button class="primary" disabled={studio.letters.is_empty()} on.click={studio.go_to(:pump)}>
    "Pump it up"<Icon name={icons.arrow_right}/>
  </button>
}
