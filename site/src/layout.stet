// A banner's letters, each in its snug skin. Air has no part in this.
import ./banner { Banner, differ_only_in_air }
import ./grouping { Letter, letters_of }
import ./handwriting { typical_height }
import ./stroke { Stroke }
import ./wrapping { Wrapped, cells_high, wrap }

// A banner's strokes, with the air let out. Only this can be laid out, so air can't slip in.
pub type Writing { pub readonly strokes: List<Stroke> }
  claim every stroke in @strokes { stroke.extra_air == 0 }

pub fn writing_of(banner: Banner) -> Writing {
  claim result.strokes.size == banner.strokes.size
  claim every i, stroke in banner.strokes { result.strokes[i] == Stroke { ..stroke, extra_air: 0 } }

  Writing { strokes: banner.strokes.map(stroke => Stroke { ..stroke, extra_air: 0 }) }
}

// A cell is `cell_size` units of the board across.
pub data Layout { letters: List<Letter>, cell_size: F64, wrapped: List<Wrapped> }

pub fn layout_of(writing: Writing) -> Layout {
  claim result.letters == letters_of(writing.strokes)

  // Each letter has one skin, which is wrapped round its own strokes.
  claim result.wrapped.size == result.letters.size
  claim every i, letter in result.letters {
    identical(result.wrapped[i], wrap(strokes_in(letter, writing), result.cell_size))
  }

  letters = letters_of(writing.strokes)
  cell_size = typical_height(writing.strokes) / cells_high
  wrapped = letters.map(letter => wrap(strokes_in(letter, writing), cell_size))
  Layout { letters, cell_size, wrapped }
}

fn strokes_in(letter: Letter, writing: Writing) -> List<Stroke> {
  claim result.size == letter.strokes.size
  claim every at, i in letter.strokes { writing.strokes.get(i) == result[at] }

  letter.strokes.map(i => writing.strokes[i])
}

// Banner.pump claims that it meets this condition, so no pumping changes a letter or its snug skin.
pub proof fn air_leaves_the_layout_alone(before: Banner, after: Banner) {
  require differ_only_in_air(before, after)
  claim writing_of(before) == writing_of(after)
  claim identical(layout_of(writing_of(before)), layout_of(writing_of(after)))
}
