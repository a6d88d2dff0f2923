// How tests read SVG back, from the page or from a saved file.
import ../geometry { Point }
import ../outline { Loop }

// Reads the `d` of a path that's made of closed loops of straight lines.
pub fn loops_in(path: Str) -> List<Loop> {
  path.split('Z').list().filter(it => not it.is_empty()).map(it => {
    Loop { points: it.replace("M", "").split('L').list().map(point_in) }
  })
}

fn point_in(pair: Str) -> Point {
  [x, y] = pair.words().list().filter_map(word => word.to_float()) else panic("not a point")
  Point { x, y }
}

// The value of an attribute, in a line of a file that has one element.
pub fn attribute_in(line: Str, name: Str) -> Text {
  (line.cut_text(" {name}=\"").1 else panic("no {name}")).cut('"').0
}

// The loops of each path in a file that has this class.
pub fn paths_in(file: Str, class: Str) -> List<List<Loop>> {
  paths = file.lines().filter(line => line.contains(`class="` + class))
  paths.map(line => loops_in(attribute_in(line, "d")))
}

// One path of a color guide's dark line.
pub data DarkLine { loops: List<Loop>, width: F64 }

// For each letter of a color guide, the paths that are drawn as lines. They must be ink, and
// hollow.
pub fn dark_lines_in(guide: Str) -> List<List<DarkLine>> {
  guide.split_text("<g id=").list()[1..].map(letter => {
    paths = letter.lines().filter(line => line.contains(`fill="none"`) or line.contains("stroke="))
    paths.map(line => {
      expect attribute_in(line, "fill") == "none" and attribute_in(line, "stroke") == "#351431"
      width = attribute_in(line, "stroke-width").to_float() else panic("no width")
      DarkLine { loops: loops_in(attribute_in(line, "d")), width }
    })
  })
}

// For each letter of a color guide, the loops that have a dark line.
pub fn inked_in(guide: Str) -> List<List<Loop>> {
  dark_lines_in(guide).map(paths => paths.flat_map(it => it.loops))
}
