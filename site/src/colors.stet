// The colors that letters are painted in. They take them in turn, except where that would give one
// color to two that press together.
import ./geometry { distance_to_line }
import ./lines { reading_of }
import ./skeleton { Skeleton }
import ./spacing { shifts_of }
import ./swelling { full_swell }

pub data Paint { fill: Literal, shade: Literal, tint: Literal }

const paints: List<Paint> = [
  Paint { fill: "#ff5d8f", shade: "#d6336c", tint: "#ffc2d4" },
  Paint { fill: "#ffb627", shade: "#e8830c", tint: "#ffe5a8" },
  Paint { fill: "#3ddc97", shade: "#12a575", tint: "#b8f5d9" },
  Paint { fill: "#4cb8ff", shade: "#2280de", tint: "#bfe4ff" },
  Paint { fill: "#b388ff", shade: "#8455e0", tint: "#e2d1ff" },
  Paint { fill: "#ff8552", shade: "#dd5426", tint: "#ffd0bb" },
]

pub const ink = "#351431"

// A skin bulges a little past its thickness, where two of its own lines meet.
const bulge = 2.0

// A skeleton has no air in it, so pumping can't change these.
pub fn paints_of(skeletons: [Skeleton]) -> List<Paint> {
  claim result.size == skeletons.size
  claim if is_one_line(skeletons) {
    every i, paint in result { paint == paints[i % 6] }
  }

  if is_one_line(skeletons) {
    return List.filled_by(skeletons.size, i => paints[turn_of(i)])
  }

  colors_for(neighbors_of(skeletons)).map(color => paints[color])
}

// A border can press on any letter, so it isn't part of the line that it's round.
fn is_one_line(skeletons: [Skeleton]) -> Bool {
  reading_of(skeletons.map(it => it.bounds), skeletons.map(it => it.bones)).lines.size <= 1
}

fn turn_of(letter: Int) -> Int { letter.floor_mod(paints.size) }

// For each letter, those that it may press on at full air. The nearest is first.
fn neighbors_of(skeletons: [Skeleton]) -> List<List<Int>> {
  claim result.size == skeletons.size

  shifts = shifts_of(skeletons, skeletons.map(_ => full_swell))
  var found = skeletons.map(_ => List<(F64, Int)>())
  for a, ours in skeletons {
    for b, theirs in skeletons[..a] {
      offset = shifts[a] - shifts[b]
      reach = ours.thickness(full_swell) + theirs.thickness(full_swell) + 2.0 * bulge
      if not ours.bounds.shifted(offset).grown(reach).meets(theirs.bounds) { continue }
      gap = ours.bones.map(bone => distance_to_line(bone + offset, theirs.bones)).min()
        else continue
      if gap < reach {
        found[a].push((gap, b))
        found[b].push((gap, a))
      }
    }
  }

  found.map(near => near.sorted().map(it => it.1))
}

// Each letter's place in the list of paints.
fn colors_for(neighbors: [List<Int>]) -> List<Int> {
  claim result.size == neighbors.size

  var colors = List.filled(neighbors.size, unpainted)
  for letter in painting_order(neighbors) {
    colors[letter] = best_color(letter, neighbors[letter], colors)
  }

  colors
}

const unpainted = -1

// It's reading order, except that a letter doesn't wait until six of its neighbors have chosen. On
// a flat banner some letter always has fewer than six, and can safely go last.
fn painting_order(neighbors: [List<Int>]) -> List<Int> {
  var waiting = List.filled_by(neighbors.size, i => i), order = List<Int>()
  while not waiting.is_empty() {
    safe = waiting.find_last_where(i => neighbors[i].count(j => waiting.has(j)) < paints.size)
    order.insert(0, waiting.remove(safe else waiting.size - 1))
  }

  order
}

// Of the colors that no neighbor has, a letter takes its own turn's, or else one that no neighbor
// will want. If they have all six, it shares with the one that's furthest off.
fn best_color(letter: Int, neighbors: [Int], colors: [Int]) -> Int {
  claim 0 <= result < 6
  claim if neighbors.any(other => colors.get(other) == result) {
    every color in 0..6 { neighbors.any(other => colors.get(other) == color) }
  }

  choices = List.filled_by(paints.size, i => turn_of(letter + i))
  free = choices.filter(color => not neighbors.any(other => colors[other] == color))
  if free.is_empty() {
    return choices.max_by(color => neighbors.find_where(other => colors[other] == color) else 0)
      else panic("no paints")
  }

  wanted = neighbors.filter(other => colors[other] == unpainted).map(turn_of)
  free.first_where(color => color == turn_of(letter) or not wanted.has(color)) else free[0]
}
