// Writes the two files that can be saved. Lengths are in millimeters.
import markup
import ./colors { Paint, ink }
import ./geometry { Bounds }
import ./inking { Inking, inkings_of }
import ./outline { path_of }
import ./stencil { Stencil }

// A file has a margin, so that the outermost lines aren't cut in half.
const margin = 10.0

// Thin lines on nothing, to trace, project or cut. Each letter is a group of its own.
pub fn outlines_file(stencil: Stencil) -> Text {
  file_of(stencil, List.filled_by(stencil.letters.size, i => {
    letter = stencil.letters[i]
    group: Html = """
      <g id="letter-{i + 1}" fill="none" stroke="black" stroke-linejoin="round">
      <path class="outline" stroke-width="1.2" d="{path_of(letter.outline)}"/>
      <path class="details" stroke-width="0.5" d="{path_of(letter.details())}"/>
      </g>
      """
    group
  }))
}

// The same in flat colors, to paint from.
pub fn colors_file(stencil: Stencil, paints: [Paint]) -> Text {
  inkings = inkings_of(stencil.letters.map(letter => letter.outline), ink_width(stencil))
  file_of(stencil, List.filled_by(stencil.letters.size, i => {
    (letter, paint) = (stencil.letters[i], paints[i])
    group: Html = """
      <g id="letter-{i + 1}">
      <path fill="{paint.fill}" d="{path_of(letter.outline)}"/>
      <path fill="white" d="{path_of(letter.shines)}"/>
      <path fill="{paint.tint}" d="{path_of(letter.glints)}"/>
      <path fill="{ink}" d="{path_of(letter.creases)}"/>
      {inkings[i].map(dark_line)}</g>
      """
    group
  }))
}

fn dark_line(inking: Inking) -> Html {
  """
    <path fill="none" stroke="{ink}" stroke-width="{inking.width.to_fixed(4)}" stroke-linejoin="round" d="{path_of(inking.loops)}"/>

    """
}

fn ink_width(stencil: Stencil) -> F64 {
  min(min(stencil.width, stencil.height) / 90.0, 2.0 * margin)
}

fn file_of(stencil: Stencil, groups: [Html]) -> Text {
  page = Bounds { left: 0.0, top: 0.0, right: stencil.width, bottom: stencil.height }.grown(margin)
  svg: Html = """
    <svg xmlns="http://www.w3.org/2000/svg" width="{page.width().to_fixed(2)}mm" height="{page.height().to_fixed(2)}mm" viewBox="{page.view_box()}">
    {groups}
    </svg>
    """
  svg.text()
}
