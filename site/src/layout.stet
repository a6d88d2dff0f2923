// A banner's letters, each in its snug skin. Air has no part in this.
import ./banner { Banner, differ_only_in_air }
import ./cards { Drawing, card_of, drawing_on }
import ./grouping { Letter, letters_of }
import ./handwriting { typical_height }
import ./mold { Mold, mold_of }
import ./placement { Placement }
import ./skeleton { Skeleton, skeleton_of }
import ./stroke { Stroke }
import ./wrapping { Wrapped, cells_high, has_same_counts, wrap }

// A banner's strokes, with the air let out. Only this can be laid out, so air can't slip in.
pub type Writing { pub readonly strokes: List<Stroke> }
  claim every stroke in @strokes { stroke.extra_air == 0 }

pub fn writing_of(banner: Banner) -> Writing {
  claim result.strokes.size == banner.strokes.size
  claim every i, stroke in banner.strokes { result.strokes[i] == Stroke { ..stroke, extra_air: 0 } }

  Writing { strokes: banner.strokes.map(stroke => Stroke { ..stroke, extra_air: 0 }) }
}

// One of the name's cells is `cell_size` units of the board across. A letter's place takes its own
// cells to those.
pub data Layout {
  letters: List<Letter>,
  cell_size: F64,
  wrapped: List<Wrapped>,
  places: List<Placement>,
}

pub fn Layout.skeletons(self) -> List<Skeleton> {
  List.filled_by(@wrapped.size, i => skeleton_of(@wrapped[i], @places[i]))
}

pub fn Layout.molds(self) -> List<Mold> {
  List.filled_by(@wrapped.size, i => mold_of(@wrapped[i], @places[i]))
}

pub fn layout_of(writing: Writing) -> Layout {
  claim result.letters == letters_of(writing.strokes)

  // Each letter has one skin, with the holes and pieces that its own drawing gives it.
  claim result.wrapped.size == result.letters.size and result.places.size == result.letters.size
  claim every i, letter in result.letters {
    identical(result.wrapped[i], skin_for(letter, writing, typical_height(writing.strokes)).0)
      and has_same_counts(
        result.wrapped[i].skin,
        wrapped_as(drawing_of(letter.strokes, writing)).skin,
      )
  }

  (letters, height) = (letters_of(writing.strokes), typical_height(writing.strokes))
  skins = letters.map(letter => skin_for(letter, writing, height))
  (wrapped, places) = (skins.map(it => it.0), skins.map(it => it.1))
  Layout { letters, cell_size: height / cells_high, wrapped, places }
}

fn skin_for(letter: Letter, writing: Writing, height: F64) -> (Wrapped, Placement) {
  card = card_of(letter.strokes, writing.strokes, height)
  wrapped_as(drawing_on(card, letter.strokes, writing.strokes)).fitted(Placement {
    scale: card.place.scale * card.height / height,
    x: card.place.x * cells_high / height,
    y: card.place.y * cells_high / height,
  })
}

fn wrapped_as(drawing: Drawing) -> Wrapped { wrap(drawing.paths, drawing.height / cells_high) }

// The drawing that `skin_for` wraps, for claims to speak of.
pub fn drawing_of(letter: [Int], writing: Writing) -> Drawing {
  drawing_on(
    card_of(letter, writing.strokes, typical_height(writing.strokes)),
    letter,
    writing.strokes,
  )
}

// Banner.pump claims that it meets this condition, so no pumping changes a letter or its snug skin.
pub proof fn air_leaves_the_layout_alone(before: Banner, after: Banner) {
  require differ_only_in_air(before, after)
  claim writing_of(before) == writing_of(after)
  claim identical(layout_of(writing_of(before)), layout_of(writing_of(after)))
}
