// The step in which strokes are moved between letters by hand.
import icons { Icon }
import ./badges { Badge, Ink, badges_for }
import ./outline { handle_path }
import ./pointer { spot_of }
import ./skins { Skins }
import ./stroke { board_height, board_width, stroke_at }
import ./studio

live picked_letter = if studio.picked.first() is some(stroke) { letter_with(stroke) } else { none }

live whole_letter: List<Int> = if @picked_letter is some(index) {
  studio.letters[index].strokes
} else {
  []
}

fn letter_with(stroke: Int) -> Int? {
  studio.letters.find_where(letter => letter.strokes.has(stroke))
}

// A tap within the picked letter changes what's picked, and a tap on another letter moves it there.
fn tap(stroke: Int) {
  if studio.picked.has(stroke) {
    studio.pick(studio.picked.filter(other => other != stroke))
  } else if studio.picked.is_empty() or @whole_letter.has(stroke) {
    studio.pick(studio.picked + [stroke])
  } else {
    studio.move_picked(stroke)
  }
}

// Handles overlap, so the one that the browser finds on top may not be the nearest.
fn stroke_under(event: PointerEvent) -> Int? {
  stroke_at(studio.banner.strokes, spot_of(event).point())
}

// A screen reader clicks a handle without pointing at it.
fn is_pointed(click: PointerEvent) -> Bool { click.click_count > 0 }

pub view Board() {
  var hovered: Int? = none

  <div
    role="presentation"
    on.pointermove={@hovered = stroke_under(event)}
    on.pointerleave={@hovered = none}
    on.click={if is_pointed(event) and stroke_under(event) is some(stroke) { tap(stroke) }}
  >
    <svg class="board" viewBox="0 0 {board_width} {board_height}" role="group" aria-label="Strokes">
      <Skins/>
      <Labels/>
      for index, stroke in studio.banner.strokes key index {
        <path
          class="handle"
          class.hovered={@hovered == index}
          d={handle_path(stroke.path())}
          role="button"
          tabindex="0"
          aria-label="Stroke {index + 1}, in letter {(letter_with(index) else 0) + 1}"
          aria-pressed={studio.picked.has(index)}
          on.click={if not is_pointed(event) { tap(index) }}
          on.keydown.enter={tap(index)}
          on.keydown.space.prevent={tap(index)}
        />
      }
    </svg>
  </div>
}

view Labels() {
  live placed = badges_for(List.filled_by(studio.letters.size, i => Ink {
    points: studio.skeletons[i].points.map(point => point * studio.cell_size),
    is_pinned: studio.letters[i].is_pinned,
  }))

  // The leaders go first, so that none is drawn over a number.
  for index, found in @placed key index {
    if found is some(badge) and badge.leader is some(end) {
      <line
        class="leader"
        x1={badge.middle.x}
        y1={badge.middle.y}
        x2={end.x}
        y2={end.y}
        stroke={studio.paints[index].shade}
      />
    }
  }
  for index, letter in studio.letters key index {
    if @placed.get(index) is some(some(badge)) {
      <Label index={index} badge={badge} is_pinned={letter.is_pinned}/>
    }
  }
}

// A letter's number, with a pin if it was grouped by hand.
view Label(index: Int, badge: Badge, is_pinned: Bool) {
  <g
    class="label"
    class.pinned={is_pinned}
    transform="translate({badge.middle.x} {badge.middle.y})"
  >
    if is_pinned {
      <path class="pin" d="M 11 -9 L 20 -20"/>
      <circle class="pin" cx="22" cy="-22" r="6"/>
    }
    <circle r={badges.radius} fill={studio.paints[index].tint} stroke={studio.paints[index].shade}/>
    <text y="6">"{index + 1}"</text>
  </g>
}

pub view Controls() {
  <p class="hint" aria-live="polite">
    if studio.picked.is_empty() {
      "Is a stroke in the wrong letter? Tap it, and then tap the letter that it belongs to. "
      "Letters that you correct or arrange get a pin, and stay that way."
    } else {
      "{studio.picked.size.with_noun("stroke", "strokes")} picked. Now tap the letter to join, or choose here."
    }
  </p>
  if studio.picked.is_empty() {
    if studio.letters.any(letter => letter.is_pinned) {
      <button on.click={studio.unpin()}><Icon name={icons.pin_off}/>"Take out the pins"</button>
    }
    <button class="primary" on.click={studio.go_to(:pump)}>
      "Pump it up"<Icon name={icons.arrow_right}/>
    </button>
  } else {
    is_whole = studio.picked.size == @whole_letter.size
    <button disabled={is_whole} on.click={studio.pick(@whole_letter)}>
      <Icon name={icons.lasso}/>"Pick its whole letter"
    </button>
    <button disabled={is_whole} on.click={studio.move_picked(none)}>
      <Icon name={icons.scissors}/>"Make a new letter"
    </button>
    <button on.click={studio.rub_out_picked()}><Icon name={icons.eraser}/>"Rub out"</button>
  }
}
