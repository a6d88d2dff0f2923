// Tells the spaces between a line's words from the gaps between its letters. A width here is in
// thousandths of the line's height.
import ./geometry { union_of }
import ./handwriting { weighted_height }
import ./skeleton { Skeleton }

// A gap over the first of these is always a space, and one that isn't over the second never is.
const widest_letter_gap = 3000
const widest_small_gap = 450

// In between, a space is over this many tenths of the line's usual gap.
const tenths_of_usual = 22

// A gap is plainly wide if it's over both this width and this many times the narrowest.
const plainly_wide = 600
const times_narrowest = 3

// Whether there's a space after each letter of a line but the last. Only the line's own height
// counts, so its spaces are the same at any size.
pub fn spaces_along(line: [Int], skeletons: [Skeleton]) -> List<Bool> {
  heights = line.flat_map(i => skeletons[i].own_boxes).map(box => box.height())
  height = max(weighted_height(heights), 1.0)
  boxes = line.map(i => union_of(skeletons[i].own_boxes) else panic("a letter has no strokes"))

  // Without the hair, resizing could tip a gap that comes to a whole number.
  spaces_among(List.filled_by(line.size - 1, i => {
    (-1000.0 * boxes[i].shared_width(boxes[i + 1]) / height + 0.0001).floor().to_int_clamped()
  }))
}

// For each gap, whether it's a space. The claims spell out the limits, so a slip in one is caught.
fn spaces_among(gaps: [Int]) -> List<Bool> {
  claim result.size == gaps.size

  // A clear space is kept, however many others there are, and however few letters are between them.
  claim every i, gap in gaps {
    if gap > 3000 or is_clear_space(gap, gaps) { result[i] }
  }

  // A small gap is never a space. Nor is any in a word that's only loose or uneven.
  claim every i, gap in gaps {
    if gap <= 450 or (gap <= 3000 and every other in gaps { 10 * gap <= 22 * other }) {
      not result[i]
    }
  }

  // No gap closes while a narrower one stays open.
  claim every i, gap in gaps {
    every j, other in gaps {
      if result[j] and other <= gap { result[i] }
    }
  }

  // Where words are short, most of the gaps are spaces, so the plainly wide ones aren't counted.
  narrowest = gaps.min() else return []
  counted = gaps.filter(gap => gap <= max(times_narrowest * narrowest, plainly_wide)).sorted()
  usual = counted[(counted.size - 1) / 2]
  gaps.map(gap => {
    gap > widest_letter_gap or (gap > widest_small_gap and 10 * gap > tenths_of_usual * usual)
  })
}

// The line has wide gaps and narrow ones, with nothing in between, and this is one of the wide.
spec fn is_clear_space(gap: Int, gaps: [Int]) -> Bool {
  any narrow in gaps {
    gap > max(3 * narrow, 600)
      and every other in gaps { other <= narrow or other > max(3 * narrow, 600) }
  }
}
