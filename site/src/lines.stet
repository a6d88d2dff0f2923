// Sorts letters into lines of writing. A line is its letters' positions from the left, and the top
// line is first.
import ./borders { borders_round }
import ./geometry { Bounds, Point }

// `borders` has the letters that go round others. Each is in a line too, but not with those.
pub data Reading { lines: List<List<Int>>, borders: List<Int> }

// Reads any letters, given the box of each, and its ink as points along its strokes. Two can only
// share a line if they're in the same border, or in none.
pub fn reading_of(boxes: [Bounds], inks: [List<Point>]) -> Reading {
  // Each letter is in just one line, once.
  claim is_permutation(result.lines.flat_map(line => line), range_list(0, boxes.size))

  borders = borders_round(inks)
  Reading {
    lines: in_reading_order(boxes, labels_within(boxes, borders)),
    borders: borders.filter_map(border => border),
  }
}

// The lines of letters that have no border between them.
pub fn lines_of(boxes: [Bounds]) -> List<List<Int>> {
  claim is_permutation(result.flat_map(line => line), range_list(0, boxes.size))

  in_reading_order(boxes, labels_of(boxes))
}

// Makes a line of the boxes that have each label.
fn in_reading_order(boxes: [Bounds], labels: [Int]) -> List<List<Int>> {
  claim is_permutation(result.flat_map(line => line), range_list(0, boxes.size))

  var lines = List<(Bounds, List<Int>)>()
  positions = List.filled_by(boxes.size, i => i)
  prove positions == range_list(0, boxes.size)
  from_left = positions.sorted_by(i => boxes[i].middle().x)
  for at, i in from_left {
    invariant every x: Int {
      lines.sum(line => line.1.count_of(x)) == from_left[..at].count_of(x)
    }

    if edit lines.first_where(line => labels[line.1[0]] == labels[i]) is some(line) {
      line.1.push(i)
    } else {
      lines.push((boxes[i], [i]))
    }
  }

  // The proof counts how often each position occurs, which no sort changes.
  downward = lines.sorted_by(line => line.0.top)
  prove every x: Int {
    downward.sum(line => line.1.count_of(x)) == from_left.count_of(x)
  }

  read_out = downward.map(line => line.1)
  prove every x: Int {
    read_out.flat_map(line => line).count_of(x) == from_left.count_of(x)
  } by {
    count_in_lines(read_out, x)
  }

  prove is_permutation(read_out.flat_map(line => line), from_left)
  read_out
}

proof fn count_in_lines(lines: [List<Int>], x: Int) {
  claim lines.flat_map(line => line).count_of(x) == lines.sum(line => line.count_of(x))
}

// Labels the boxes in each border apart from all the others.
fn labels_within(boxes: [Bounds], borders: [Int?]) -> List<Int> {
  everyone = List.filled_by(boxes.size, i => i)
  var labels = copy everyone
  for border in Set.of(borders) {
    members = everyone.filter(i => borders[i] == border)
    for at, label in labels_of(members.map(i => boxes[i])) { labels[members[at]] = members[label] }
  }

  labels
}

// A box's label is the position of one box in its line, and is the same for them all. A box joins
// the nearest one that it's beside, so a line goes where the hand drifts.
fn labels_of(boxes: [Bounds]) -> List<Int> {
  var labels = List.filled_by(boxes.size, i => i)

  // Small boxes go last, since a dot between two lines can be level with both.
  tallest = boxes.map(box => box.height()).max() else 0.0
  in_turn = labels.sorted_by(i => (boxes[i].height() < 0.3 * tallest, boxes[i].middle().x))
  for at, i in in_turn {
    nearest = in_turn[..at]
      .filter(j => could_share_line(boxes[i], boxes[j], boxes))
      .min_by(j => remoteness(boxes[i], boxes[j]))
    if nearest is some(j) { labels[i] = labels[j] }
  }

  labels
}

// The less level two boxes are, the further apart they count as being. So a tail that hangs deep
// into the next line stays in its own.
fn remoteness(a: Bounds, b: Bounds) -> F64 {
  shorter = min(a.height(), b.height())
  stray = (shorter - a.shared_height(b)) / max(shorter, 1.0)
  a.middle().distance_to(b.middle()) * (1.0 + 2.0 * min(stray, 0.75))
}

// On a steep drift, a tail can hang too low to be level with its neighbor. That looks like a tail
// that hangs into a second line, except that there's no other writing over or under them.
fn could_share_line(a: Bounds, b: Bounds, boxes: [Bounds]) -> Bool {
  if a.shared_height(b) >= 0.5 * min(a.height(), b.height()) { return true }
  a.shared_height(b) > 0.0
    and (are_level(a, b) or a.grown(a.height()).meets(b))
    and not boxes.any(
      other => (are_level(other, a) and is_stacked_on(other, b))
        or (are_level(other, b) and is_stacked_on(other, a))
    )
}

// It's wholly above or below the box, and near it.
fn is_stacked_on(other: Bounds, box: Bounds) -> Bool {
  other.shared_height(box) < 0.0 and box.grown(box.height()).meets(other)
}

// Whether the boxes share enough of their height to be on one line.
pub fn are_level(a: Bounds, b: Bounds) -> Bool {
  a.shared_height(b) >= 0.4 * min(a.height(), b.height())
}
