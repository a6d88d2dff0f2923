// What the color guide's ink leaves clear of each hole, read back from the files.
import test_tabs
import ./arrangement { arrange }
import ./banner { Banner }
import ./brush { Brush }
import ./colors { paints_of }
import ./figure { figures_of }
import ./geometry { Point, bounds_of }
import ./helpers/alphabet { all_glyphs }
import ./helpers/files { attribute_in, dark_lines_in, loops_in, paths_in }
import ./helpers/outlines { Pressure, holes_in, is_inside, molds_of }
import ./helpers/page { hold, open_with, saved_file, saved_outlines, tally }
import ./helpers/strokes { pinned, stems }
import ./lettering { strokes_of }
import ./moves { resized }
import ./outline { Loop }
import ./plan { Plan }
import ./spacing { stances_of }
import ./stencil { stencil_of }
import ./stroke { Spot, Stroke }
import ./svg_files { colors_file, outlines_file }
import ./width { Width }

// A loop that's drawn in ink, with half the width of its line.
data Inked { path: Loop, reach: F64 }

fn lines_in(guide: Str) -> List<Inked> {
  dark_lines_in(guide)
    .flatten()
    .flat_map(it => it.loops.map(path => Inked { path, reach: it.width / 2.0 }))
}

fn Inked.covers(self, point: Point) -> Bool {
  var from = @path.points[@path.points.size - 1]
  for to in @path.points {
    along = (point - from).dot(to - from) / max((to - from).dot(to - from), 1e-12)
    if point.distance_to(from.toward(to, along.clamp(0.0, 1.0))) < @reach { return true }
    from = to
  }

  false
}

const samples = 30

// How much of a hole's width and of its height is clear of ink, to within a thirtieth.
fn clear_shares(hole: Loop, guide: Str) -> (F64, F64) {
  box = bounds_of(hole.points)
  lines = lines_in(guide).filter(it => bounds_of(it.path.points).grown(it.reach).meets(box))
  creases = guide.lines()
    .filter(line => line.contains(`fill="#351431"`))
    .flat_map(line => loops_in(attribute_in(line, "d")))
    .filter(it => bounds_of(it.points).meets(box))
  var columns = Set<Int>(), rows = Set<Int>()
  for column in 0..samples {
    for row in 0..samples {
      point = Point {
        x: box.left + box.width() * (F64(column) + 0.5) / F64(samples),
        y: box.top + box.height() * (F64(row) + 0.5) / F64(samples),
      }

      if is_inside(point, [hole])
          and not lines.any(it => it.covers(point))
          and not creases.any(it => is_inside(point, [it])) {
        columns.add(column)
        rows.add(row)
      }
    }
  }

  (F64(columns.size) / F64(samples), F64(rows.size) / F64(samples))
}

test "the small eye of a P is clear of the guide's ink" with test_tabs {
  set_time_limit(120s)
  places = List.filled_by(12, i => 100 + 50 * i)
  p = strokes_of("M 650 480 L 650 390 690 390 690 400 650 400")
  tab = open_with(stems(places, 20, 110) + stems(places[..11], 390, 480) + p)
  hold(tab, "Hold to pump", 4s)
  expect tally(tab) == "24 letters, 1 hole"
  tab.click("Save")
  [hole] = holes_in(saved_outlines(tab).flatten()) else panic("there's one hole")
  expect bounds_of(hole.points).height().is_near(8.5, 0.2)
  guide = saved_file(tab, "Save a color guide")
  (across, down) = clear_shares(hole, guide)
  expect across >= 0.5 and down >= 0.5

  // The eye still has a line, and the letters' own are as thick as ever.
  lines = lines_in(guide)
  expect lines.map(it => it.path) == saved_outlines(tab).flatten()
  expect lines.all(it => if it.path == hole {
    it.reach > 0.5
  } else {
    (2.0 * it.reach).is_near(13.33, 0.01)
  })
}

// The saved outlines and the color guide.
fn files_of(strokes: [Stroke], pressure: Pressure, plan: Plan) -> (Text, Text) {
  molds = molds_of(strokes)
  figures = figures_of(molds, stances_of(molds, pressure.swells(molds.size)))
  stencil = stencil_of(figures, plan) else panic("no letters")
  (outlines_file(stencil), colors_file(stencil, paints_of(molds.map(mold => mold.skeleton))))
}

// A glyph that has a hole, or a closed scribble, whose holes may be any shape.
type Holed = glyph(u8) | scribble([(u8, u8); 5])

fn Holed.strokes(self) -> List<Stroke> {
  match self {
    :glyph(choice) => {
      glyphs = all_glyphs.filter(it => it.holes > 0)
      strokes_of(
        glyphs[Int(choice) % glyphs.size].path,
        origin: Point { x: 520.0, y: 380.0 },
        scale: 0.7,
      )
    }
    :scribble(turns) => {
      spots = turns.map(((x, y)) => Spot { x: 520 + Int(x) / 3, y: 380 + Int(y) / 3 })
      [Stroke { spots: spots + [spots[0]] }]
    }
  }
}

test "every hole is half clear of ink, and every letter has a line, at any size, air and brush" (
  letter: Holed,
  presses: u8,
  pressure: Pressure,
  width: Width,
  brush: Brush,
) {
  set_time_limit(120s)

  // Small writing that's spread over the board gets the thickest line for its size.
  strokes = pinned(letter.strokes(), 0)
  others = stems([20, 50, 1180], 10, 80) + stems([490, 630], 400, 470)
  var banner = Banner { strokes: strokes + others }
  for _ in 0..Int(presses) % 8 {
    arrange(edit banner, resized(:smaller, List.filled_by(strokes.size, i => i), banner.strokes))
  }

  (outlines, guide) = files_of(banner.strokes, pressure, Plan { width, brush })
  for hole in holes_in(paths_in(outlines, "outline").flatten()) {
    (across, down) = clear_shares(hole, guide)
    expect across >= 0.5 and down >= 0.5
  }

  lines = lines_in(guide)
  for edge in paths_in(outlines, "outline").flatten().filter(it => it.area() > 0.0) {
    expect lines.any(it => it.path == edge and it.reach > 0.0)
  }
}
