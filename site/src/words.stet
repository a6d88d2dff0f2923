// Tells the spaces between a line's words from the gaps between its letters. A width here is in
// thousandths of the line's height.

// For each gap, whether it's a space.
pub fn spaces_among(gaps: [Int]) -> List<Bool> {
  claim result.size == gaps.size

  // A clear space is kept, however many others there are, and however few letters are between them.
  claim every i, gap in gaps {
    if gap > 2000 or is_clear_space(gap, gaps) { result[i] }
  }

  // A small gap is never a space. Nor is any in a word that's only loose or uneven.
  claim every i, gap in gaps {
    if gap <= 450 or (gap <= 2000 and every other in gaps { 10 * gap <= 22 * other }) {
      not result[i]
    }
  }

  // No gap closes while a narrower one stays open.
  claim every i, gap in gaps {
    every j, other in gaps {
      if result[j] and other <= gap { result[i] }
    }
  }

  // Where words are short, most of the gaps are spaces, so the plainly wide ones aren't counted.
  narrowest = gaps.min() else return []
  counted = gaps.filter(gap => gap <= max(3 * narrowest, 600)).sorted()
  usual = counted[(counted.size - 1) / 2]
  gaps.map(gap => gap > 2000 or (gap > 450 and 10 * gap > 22 * usual))
}

// The line has wide gaps and narrow ones, with nothing in between, and this is one of the wide.
spec fn is_clear_space(gap: Int, gaps: [Int]) -> Bool {
  any narrow in gaps {
    gap > max(3 * narrow, 600)
      and every other in gaps { other <= narrow or other > max(3 * narrow, 600) }
  }
}
