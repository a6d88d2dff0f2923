// The picture that Write, Tidy and Arrange all have on their boards.
import ./geometry { Point }
import ./moves { is_picked }
import ./outline { ink_path, path_of, trace }
import ./placement { Placement }
import ./studio

// The letters as they were written or arranged, each in its skin. Any that are picked are drawn
// as far off as they've been `carried`.
pub view Skins(carried: Point = Point {}) {
  <g transform="scale({studio.cell_size})">
    for index, letter in studio.wrapped key index {
      <g class="letter" transform={transform_of(index, carried)}>
        <path
          class="skin"
          d={path_of(trace(letter.skin, letter.depth))}
          fill={studio.paints[index].tint}
          stroke={studio.paints[index].shade}
        />
        for i, line in letter.lines key i { <path class="line" d={ink_path(line)}/> }
      </g>
    }
  </g>
}

fn transform_of(letter: Int, carried: Point) -> Text {
  by = if is_picked(studio.letters[letter], studio.picked) { carried } else { Point {} }
  place = studio.laid_out.places[letter].then(Placement.shift(by / studio.cell_size))
  "translate({place.x} {place.y}) scale({place.scale})"
}
