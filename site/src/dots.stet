// Finds the line of writing that a dot is on, so that it can't join a letter on another. Every
// distance here is a share of the writing's typical height.
import ./doubt { best_of }
import ./geometry { Bounds, Point }
import ./handwriting { Shape, joined_bounds, least_reach, touching }
import ./lines { reading_of }

// The hand may drift up or down by this much for each unit that it goes along.
const steepest_drift = 0.15

// A dot that's this far below one line is still nearer to it than to the next.
const slack = 0.14

// `bodies` has the positions of a line's strokes, apart from its dots and bars. `letters` has its
// letters' boxes from the left, and `standing` those that stand on it, with their tails cut off.
pub type Line { bodies: List<Int>, letters: List<Bounds>, standing: List<Bounds> }

// The bodies of the line that a dot is on. There are none if it's far from every line, or is stuck
// to a body, since then it's part of that.
pub fn own_line_of(mark: Shape, shapes: [Shape], lines: [Line]) -> List<Int> {
  if not is_like_dot(mark) or shapes.any(it => it.kind == :body and is_stuck_to(mark, it)) {
    return []
  }

  dot = mark.bounds.middle()
  near = lines.filter(line => line.is_near(dot))
  nearest = near.min_by(line => {
    host = best_of(line.bodies, shapes, mark) else panic("a line has no bodies")
    line.miss(dot, shapes[host].bounds)
  }) else return []

  nearest.bodies
}

const widest_dash = 0.45

// A dot, or a bar that's short enough to be meant for one.
fn is_like_dot(mark: Shape) -> Bool {
  mark.kind == :dot or (mark.kind == :bar and mark.bounds.width() < widest_dash)
}

// A spot has to all but touch.
fn is_stuck_to(mark: Shape, body: Shape) -> Bool {
  reach = if mark.kind == :dot and mark.is_spot() { least_reach } else { touching }
  mark.bounds.grown(touching).meets(body.bounds) and mark.approach(body).1 < reach
}

// A letter's box leaves out its bars, so a full stop after an E is a long way from it.
const furthest_dot = 1.3

fn Line.is_near(self, dot: Point) -> Bool {
  @letters.any(box => box.distance_to(dot) < furthest_dot)
}

// How far a dot is off this line, if `host` is what it would join there. It's negative for one
// that's among the letters. Dots usually go over letters, so that way counts for half.
fn Line.miss(self, dot: Point, host: Bounds) -> F64 {
  // Tails differ in length, so one letter's foot is only a guess.
  feet = @standing.sorted_by(box => box.distance_across(dot)).first_items(2).map(box => box.bottom)
  below = dot.y - (feet.max() else panic("a line has no letters"))
  is_under_top = @letters.any(box => box.top + steepest_drift * box.distance_across(dot) < dot.y)
  if is_under_top { below } else { max(below, max((host.top - dot.y) / 2.0, slack)) }
}

// The lines that the bodies are written on. A border doesn't make one, and nor does a small letter
// that's all alone, such as an accent.
pub fn measured_lines(shapes: [Shape], joins: [(Int, Int)]) -> List<Line> {
  boxes = joined_bounds(shapes, joins)
  bodies = List.filled_by(shapes.size, i => i).filter(i => shapes[i].kind == :body)
  firsts = bodies.filter(i => bodies.first_where(j => boxes[j] == boxes[i]) == i)
  parts = firsts.map(i => bodies.filter(j => boxes[j] == boxes[i]))
  letters = firsts.map(i => boxes[i])
  inks = parts.map(it => it.flat_map(i => shapes[i].points))
  dots = shapes.filter(shape => is_like_dot(shape)).map(shape => shape.bounds.middle())
  reading = reading_of(letters.map(box => down_to_dot(box, letters, dots)), inks)
  reading.lines
    .map(line => line.filter(i => not reading.borders.has(i)))
    .filter(line => line.size > 1 or line.any(i => letters[i].height() > 0.5))
    .map(line => Line(line.flat_map(i => parts[i]).sorted(), line.map(i => letters[i]), dots))
}

fn Line.new(take bodies: List<Int>, take letters: List<Bounds>, dots: [Point]) -> Line {
  tallest = letters.map(box => box.height()).max() else panic("a line has no letters")
  large = letters.filter(box => box.height() >= 0.4 * tallest)
  low = large.filter(box => not is_raised(box, letters, dots))
  Line {
    bodies,
    letters,
    standing: without_tails(if low.is_empty() { large } else { low }, tallest),
  }
}

// A letter is about as long as another if that one has between these shares of its height.
const least_match = 0.85
const most_match = 1.1

// The stem of a "!" or a "?" is narrow, and has a dot just under it. So may the I of "Iggy", if
// there's an i below, but that's as long as the longest letter beside it.
fn is_raised(box: Bounds, letters: [Bounds], dots: [Point]) -> Bool {
  longest = letters.filter(other => other != box).map(other => other.height()).max() else 0.0
  is_as_long = least_match * box.height() < longest < most_match * box.height()
  dot_under(box, dots) is not none and not is_as_long
}

// These are shares of a raised stem's own height: how wide it may be, and how far over its dot.
const widest_raised = 0.7
const highest_raised = 0.6

// Its dot may be this far to one side.
const furthest_aside = 0.1

fn dot_under(box: Bounds, dots: [Point]) -> Point? {
  if box.width() >= widest_raised * box.height() { return none }
  dots.first_where(dot => {
    box.distance_across(dot) < furthest_aside
      and 0.0 < dot.y - box.bottom < highest_raised * box.height()
  })
}

// Without its dot, a "!" is hardly level with a y beside it, and could be put in another line. It
// differs from a letter over the next line's dot, since the y is beside both its stem and its dot.
fn down_to_dot(box: Bounds, letters: [Bounds], dots: [Point]) -> Bounds {
  dot = dot_under(box, dots) else return box
  is_spanned = letters.any(it => it.shared_height(box) > 0.3 * box.height() and it.bottom > dot.y)
  if is_spanned { Bounds { ..box, bottom: dot.y } } else { box }
}

fn without_tails(letters: [Bounds], tallest: F64) -> List<Bounds> {
  (onward, back) = (tails_of(letters, tallest), tails_of(letters.reversed(), tallest).reversed())
  List.filled_by(letters.size, i => {
    // If it shows from both sides, the drift adds to one step what it takes from the other.
    sides = if onward[i] > 0.0 and back[i] > 0.0 { 2.0 } else { 1.0 }
    Bounds { ..letters[i], bottom: letters[i].bottom - (onward[i] + back[i]) / sides }
  })
}

// How far each letter hangs below those before it. A small step is only the hand drifting.
fn tails_of(letters: [Bounds], tallest: F64) -> List<F64> {
  var tails: List<F64> = [0.0]
  for i in 1..letters.size {
    step = letters[i].bottom - letters[i - 1].bottom
    is_back_up = -step > tails[i - 1] / 3.0
    tails.push(
      if step > 0.2 * min(tallest, 1.0) { step } else if is_back_up { 0.0 } else { tails[i - 1] }
    )
  }

  tails
}
