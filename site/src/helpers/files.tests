// How tests read SVG back, from the page or from a saved file.
import ../geometry { Point }
import ../outline { Loop }

// Reads the `d` of a path that's made of closed loops of straight lines.
pub fn loops_in(path: Str) -> List<Loop> {
  path.split('Z').list().filter(it => not it.is_empty()).map(it => {
    Loop { points: it.replace("M", "").split('L').list().map(point_in) }
  })
}

fn point_in(pair: Str) -> Point {
  [x, y] = pair.words().list().filter_map(word => word.to_float()) else panic("not a point")
  Point { x, y }
}

// The loops of each path in a file that has this class.
pub fn paths_in(file: Str, class: Str) -> List<List<Loop>> {
  file.lines().filter(line => line.contains(`class="` + class)).map(line => {
    (_, rest) = line.cut_text(` d="`)
    loops_in((rest else "").cut('"').0)
  })
}

// The loops that have a dark line in a color guide, for each letter.
pub fn inked_in(guide: Str) -> List<List<Loop>> {
  groups = guide.replace(`fill="none"`, `class="edge"`).split_text("<g id=").list()[1..].list()
  groups.map(group => paths_in(group, "edge").flatten())
}
