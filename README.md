# Swelling Bubble Letters

Write a name in thin lines, pump it into fat bubble letters that squash against each other, and take
the outlines away to paint on a banner.

1. **Write** in separate print letters, on one line or two. The page groups the strokes into
   letters, and wraps each in a skin of its own color.
2. **Tidy** if it guessed wrong: tap a stroke, and then the letter that it belongs to. You can also
   split, join and rub out.
3. **Arrange** the letters, if you like: pick some, and drag them, resize them or level them. The
   page can't know what's a tail, so leave a g or a y unpicked when you press "Level".
4. **Pump** by holding the pump, with the pointer or the space bar. Hold a letter, or use its slider,
   to give it extra air.
5. **Save** the outlines as an SVG file at the banner's real size, or print them on pages to tape
   together. There's a color guide too. Choose your brush, and the creases and highlights that are
   too small to paint with it are left out.

The browser keeps your work, and Undo takes back any change to the writing, its arrangement or
its air.

It's written in Stet, whose pages are experimental. It has been tried only in Chromium.

    stet run --watch    # serves it at http://127.0.0.1:8080, with Node 22.15 or later
    stet prove
    stet test           # some of the tests need Chromium

## The rules, and how far each is checked

The proofs are about the shapes and lists that the page works out. That it shows, saves and prints
them rightly is only tested, and so is that it never crashes or hangs. The tests write with 128
glyphs, which are made-up handwriting with at least two ways to form each of the 52 letters.
REVIEWS.md has what reviews have found.

**Swelling never changes the number of letters, or the number of holes in any letter.**
A letter's skin is a set of cells on a grid of its own, and it only takes a new cell if that opens
no hole, closes none, and joins no two pieces.
- Proved, of air: pumping changes nothing but the air, and air has no part in how strokes are
  grouped into letters or wrapped in skins.
- Proved, of skins: each letter gets one skin, and its pieces and holes are counted rightly.
  Swelling keeps both counts, and all that the skin covered before. A skin takes every cell that
  it's offered and safely can.
- Proved, of outlines: they're traced round that same skin. Every piece and every hole gets a loop,
  and each loop runs between one piece and one stretch of air. Smoothing the outlines and bringing
  them to the banner's size keep the number of loops.
- Checked on every call: that a resized letter starts to swell with the pieces and holes that it
  had. The page would stop with an error rather than show one that hadn't.
- Only tested, on every glyph and on random scribbles: that a skin stays off the rim of its grid,
  that no piece or hole gets a second loop, and that the finished loops run the right way round and
  don't cross.
- Only tested: how far a letter swells, and that a hole stays wide enough to see. A proved hole may
  be a single cell.

**The color guide shows every hole,** clear of ink for at least half of its width and half of its
height. This is only tested, by reading the file back: on generated glyphs and scribbles, at any
size, air, width and brush. So is that every letter still has a dark line round it.

**Neighbors press together without overlapping.** This is only tested. Overlaps are looked for
between all the finished outlines, at varied air and extra air: for every glyph, and for generated
words, pairs of lines, caught hooks, scribbles, and letters that are resized, heaped up or dragged
until they all but touch. That letters do press is tested on chosen words.

**Arranging never changes which strokes make each letter, or the number of holes in any letter.**
Each letter is wrapped on a card of its own, and arranging only moves and enlarges the cards.
- Proved: after any move, the same strokes make each letter, and all are pinned, so a correction
  stays. Every letter, picked or not, is wrapped from the same drawing as before. The strokes keep
  their extra air, and the points that they were written with. "Bigger" and "Smaller" are refused
  if they'd take a stroke more than seven steps from its written size.
- Checked on every call: that fitting that skin to the letter's new size keeps its holes and pieces.
- Only tested: where each drag, key and button puts the letters, that they stay on the board, the
  other reasons for a button to be off, and that a shrunken letter's holes can still be seen.

**Letters that press at full air have different colors.** Two that only meet through extra air, on
different lines, may be alike.
- Proved: a name that's read as one line takes the six colors in turn. On more lines, or in a
  border, the choice of one letter's color avoids those that its neighbors have so far, unless they
  have all six.
- Only tested: finding the neighbors, and that the finished colors differ, in generated names of two
  or three lines. That each step and the color guide show the same colors at any air.

**Pumping neither closes a clear space between words, nor opens one inside a word.**
- Proved, of a line's gaps as they were measured: if they're all either narrow, or over three times
  that and over 60% of the height, the wide ones are spaces, however short the words are. If none is
  over 2.2 times another, only one that's over three heights wide is a space. A gap that's as wide as
  a space is one too.
- Only tested, on generated words: measuring the gaps, that a line has the same spaces at any size
  and beside any other, and that the finished letters press within a word and not across a space.

**Letters in a border move as they would without it, as far as there's room.** This is only tested,
on generated lines in square, oval and open borders. So is that they stay inside and overlap
nothing, in boxes that leave little room.

**Two close lines part.** This is only tested, on generated pairs of lines: that each moves as a
whole and without a jump, slides and presses as it would far from the other, and still presses on
it. That the page, both files and the printed pages agree is tested on one such name.

**Each stroke is in exactly one letter.** This is proved of the list of letters that the page uses,
and so is that no letter is empty. That they're listed in reading order is only tested, on one line
or two, level or drifting.

**A dot or a crossbar joins the letter that it most plausibly belongs to.**
- Proved: the page scores each stroke that isn't a dot or a bar as a home for it. Unless it has a
  pin, it joins the letter of the stroke that scores best. If a dot was found to be on a line of
  writing, that's the best on its own line, however well one on another line scores.
- Only tested: finding a dot's line, on generated pairs of lines with i's, umlauts and punctuation.
- Only tested: that the score, and telling a dot or a bar from other strokes, agree with a reader,
  and that a ring over an i joins it. The tests try every pair of glyphs, a careless slanting hand,
  dots and bars that stray, and four kinds of dot between any two neighbors.

**A grouping that was corrected by hand stays corrected.** A correction pins the letters involved.
- Proved: it puts the picked strokes together, and with the chosen letter if there's one. It parts
  them from the rest of their old letter, pins both, and keeps earlier corrections to other strokes.
  Whatever else is on the board, strokes with the same pin are in one letter, and strokes with
  different pins never are. A letter is marked as pinned just if one of its strokes is. Writing,
  pumping and rubbing out leave other strokes' pins alone.
- Only tested: that a correction regroups no unpinned letter elsewhere, and keeping pins through a
  reload.

**A small gap in a letter is closed, and a wide one isn't.** This is only tested, on generated stems
and arms of any tilt, on scribbles, and on shaky corners that must get no hole. So is that each
glyph gets the holes and pieces that a reader would count, in a neat hand and in a careless one.

**Which strokes make one letter,** apart from dots, bars and pins, is only tested: on every pair of
glyphs, on generated words, pairs of lines, Ys and ms, on strokes that are gone over again, on round
letters that brush, and on narrow capitals with hasty letters among them. All of that writing is
made up, and none is from a real hand.

**A file is never saved at a width other than the one in the box.**
- Proved: the page's buttons never save or print unless the box has just passed its check.
- Only tested: that the check refuses the right entries, that the name in the file has the box's
  width, and that the browser's own Print also refuses a bad one. A file has a 1 cm border besides.

**A brush leaves out just the creases and highlights that are too small for it.**
- Proved: "Any" leaves none out. Another brush leaves out just those whose box is both narrower and
  shorter than the brush, and the count is of just those. Every other shape is just as it is with
  "Any", and so is every letter, hole and dot, however small.
- Only tested: finding a shape's box at its real size, and each brush's width. That the picture,
  both files and the printed pages have the same shapes, that the line shows the count, and that
  the brush is kept.

**Tidy's numbers don't cover one another.** It's proved that the boxes that are kept for them never
meet. That each letter gets one, on the board and plainly its own, is only tested.

**A stroke gets its letter's extra air.**
- Proved: a stroke that's written as a new letter has none. One that's written into a letter, or
  moved to one, has that letter's, or the fullest one's if it ties several together. A new stroke
  gives the same to its letter's dots and bars, and no other stroke's air changes. One that's split
  off keeps what it had. A letter's extra air is always that of one of its own strokes.
- Only tested: that a letter keeps its extra air through more writing and corrections, and that air
  makes it larger.

It's also proved that rubbing out removes just the picked strokes, that pumping puts air only in the
strokes that it's sent to, and that a name is never cut into more than 300 pages. That those pages
cover the whole name is only tested. So are Undo, which stroke a tap picks, and passing each step's
work on to the next.

## What the page decides

- A letter's holes are settled when it's wrapped. A gap under about a tenth of the writing's height
  is closed, whether the pen stopped there, as at the top of a hasty O, or turned back there, as at
  the waist of an R, a B or a K. A gap over an eighth stays open, and one in between may go either
  way. The page can't know whether a gap was meant, so it goes by the size.
- Where the pen turned back or passed by, a gap is only closed if the air widens on both sides of
  it, to about a sixth of the height. So the inside of a V or an M gets no hole, and nor does a very
  thin bowl. A stroke under three tenths of the height each way could be a dot, so its turns are
  left as they are.
- Specks of air left by going over a line are filled.
- The writing's height is that of a typical stroke, which is less than a capital's if many strokes
  are short. So writing more can tip a borderline case, in a letter that hasn't been through
  Arrange. Pumping and arranging can't.
- Strokes that touch, or come within about a tenth of the height, are usually one letter. So
  joined-up writing swells as one shape, and so may letters that touch from one line to the next.
- Narrow letters may be closer: side by side, they need only a fifth of a typical letter's width
  between them, though never less than a twentieth of the height. So a letter's own strokes have to
  come that near each other too. The exception is a hasty K, R, B or Y that's over half as wide as
  it's tall, whose point may still stop a tenth of the height short of its stem. Bare stems and
  slashes don't count toward the typical width. Tight letters that lean by more than about eight
  degrees overhang each other, and may still be read as one.
- A line of writing follows the hand uphill or down.
- Two wide strokes that are side by side are one letter only if their ends meet, or if they make a
  fork, as in a Y: both are fairly straight, one comes down onto the other or stops under about a
  tenth of the height short, and the other goes on below. So round letters that brush are two.
  A stroke is fairly straight if it's under 1.3 times as long as the distance between its ends. So a
  Y with a big curl may need joining in Tidy, and two letters that make a fork need splitting there.
- Or they may make an m: an arch springs from the other's leg, and comes down level with its foot.
- A ring or a heart that's just over an upright stem is its dot, if it's under about 45% of the
  stem's height, and half of the writing's. A letter that small on the line above isn't, so long as
  both lines have other letters.
- Tidy can mend a shape that reads two ways. "tt" with one crossbar is one letter, like an H.
- A hyphen or an apostrophe joins a letter near it, as does any lone stroke under three tenths of
  the height, even a tiny o. An accent that's larger than that is a letter of its own.
- A dot that's level with a line of writing, or up to a seventh of the height below it, joins a
  letter of that line. Tails don't count as part of the line. Between two lines, a dot goes to the
  letter below unless it's twice as near to the line above. So a "!" whose dot is well below its
  line can still lose it, and an i can lose a dot that's up among the feet of the line above, or
  beside a line of nothing but tails. A dot that all but touches a letter goes by its score alone,
  and so does one in two lines that are taken for one.
- A dash that floats over a letter, and reaches no other, is its dot or its tilde.
- A dot stays apart from its stem, unless it's so near that their skins touch. A ring that's over
  three tenths of the height across needs a gap of an eighth. Pumping never closes a C into an O.
- A stroke that's added or moved to a letter takes on that letter's extra air. If it ties two
  letters together, they show the extra air of their longest stroke until they're parted. A stem
  that only takes over dots or bars is a new letter, and has none.
- Arranging isn't rewriting. It never changes which strokes make a letter, or any letter's holes. It
  pins every letter, so those that were moved close merge only after "Take out the pins". Until then
  a new stroke can join a letter, but can't tie two together. Taking the pins out moves nothing.
- A stroke that's added to a resized letter is judged at that letter's size, and the letter's gaps
  stay as they were. If it becomes the letter's longest stroke, they're all judged afresh.
- In Arrange, a tap picks a whole letter or lets it go. Picked letters move together, by a drag or
  by 5 for an arrow key, and stop together at the board's edge. A key that's held is one Undo.
  "Let go" does what Escape does, for a screen with no keys. Undo lets go too.
- "Bigger" and "Smaller" go by a factor of 1.1, about the middle of the bottom edge of the picked
  strokes' box. No stroke goes more than seven steps from the size it was written at.
- "Level" lines up the lowest points of the picked letters with the leftmost of them in each line.
  "Center the lines" moves each line sideways as a whole.
- A button is off if it would do nothing, take a stroke off the board, or leave a letter too small
  to keep its holes open. A hole is measured beside the writing's height. Its own letter can't be
  shrunk until it's under about 4% of that across, nor the others enlarged until it's under 2%.
- The air goes by the writing's height as it's arranged, so resizing the whole name doesn't change
  how fat it looks. A shrunken letter has a thinner skin, and is as fat as the rest at full air,
  unless it's been shrunk to under half the size that it had beside them.
- Letters take six colors in turn. On more than one line, those that press at full air get different
  colors, as far as six allow. Pumping never changes a color, but writing and arranging can.
- Letters slide along their line as they swell, until they press together. A clear space between
  words is kept.
- A space is a gap between two letters' boxes that's over 2.2 times the line's usual one, and over
  45% of the line's height. A gap over three times that height is always one. The usual gap is the middle
  one, leaving out any that are over both 60% of the height and three times the narrowest. So evenly
  spaced initials, such as "J R", are one word unless they're far apart, and a very loose word with
  one tight pair is split. Other lines have no part in this, so resizing a whole line leaves its
  spaces as they were.
- A border is a shape that goes round a letter on every side, and is clear of it. It counts as a
  letter, but isn't in the lines that it's round, in Arrange or anywhere else. Its pieces have to be
  joined. If it slides, all that's in it goes along.
- Letters in a border spread toward the side that has room. Where there isn't enough, the spaces get
  it first, and the letters squash. A border with hardly any room can still squash a space shut.
- A border counts toward the writing's height. So the letters in it are fatter, and those under
  about a sixth of its height may be taken for dots, and need splitting in Tidy.
- Two close lines part as they swell, one up and one down, until each can slide and press as if the
  other weren't there. At full air that leaves about a quarter of the height between their strokes,
  so they still press where they meet. Lines that have that much room already don't move up or down.
  Write and Tidy always show the strokes where they were written or put.
- Where a tail hangs into the next line, the first third of the air draws it out, and letters only
  slide after that. One that hangs more than halfway down that line may be taken for part of it, and
  lines whose tall letters overlap may be taken for one. Those don't part as they should.
- If parting or sliding would drag a letter through one that it was clear of, as when a hook is
  caught under it, all of them stop short, and squash where they are.
- Letters whose skins meet as they're written, as after a split by hand, overlap there until they
  slide or part. So do those that are put on one another. Those that are clear then never overlap.
- A new stroke can join a pinned letter, and can bring an unpinned neighbor along. Only Undo,
  "Take out the pins" or another correction changes a pin.
- Writing takes a mouse, a pen or a finger. All the rest works from a keyboard too.
- In Tidy a letter's number goes under it, or in the nearest clear place. A dotted line ties it to
  its letter if it could be taken for another's. Only a board that's full of numbers leaves one out.
- A pen or a mouse takes the board over from a touch, which is taken to be a resting palm.
- A width is a whole number from 1 to 2000. Anything else stays in the box, and nothing is saved or
  printed until it's put right. The picture keeps the last good width.
- A crease or a highlight is too small for a brush if the upright box round it is both narrower and
  shorter than the brush's width, in millimeters at the banner's real size. So a long, thin one
  stays. It's left out of Save's picture, both files and the printed pages, and a line says how many
  went. Those that "Creases and highlights" has turned off don't count. "Any" leaves nothing out.
- A letter's outline is never left out or counted, however small it is, and nor is a hole or the dot
  of an i. The name would lose a letter or a hole, and an e with no eye is another letter. So some
  of those may need a finer brush.
- The color guide's dark line is thinner round a small hole, and round any outline that's near
  enough to reach into one. A letter that's in another's hole, or is put over it, does cover it.
- The browser keeps the brush with the width, and neither is a step of Undo.
- Printing stops at 300 pages. The saved file has no such limit.
- One banner is kept, in one browser. Undo's history goes with a reload, or a change in another tab,
  and a cleared name is then gone. A browser that's killed can lose its last minute of work. A saved
  file can't be opened again in the page.

## The code

It's all in site/src. The files in the first four rows have no vars or views.

| Job | Files |
|-|-|
| Strokes into letters | stroke, handwriting, lining, borders, grouping, banner, layout, lettering |
| Letters into places | placement, cards, arrangement (the proofs about arranging), moves |
| Letters into balloons | regions and skin (the proofs about holes), wrapping, folds, skeleton, mold, words, spacing, parting, confining, bumping, swelling |
| Balloons into drawings | geometry, field, outline, figure, colors, badges, inking, stencil, tiling |
| State | studio, inflation |
| Views | app, writing, tidying, arranging, pumping, pump, saving |

The page uses Stet's look, tabs, shortcuts, icons and undo. It leaves out extra/zoomable, since a
drag on the board writes, arranges or pumps and the name is always framed to fit, and the dialog
that asks "Are you sure?", since clearing the board can be undone. It leaves out extra/sortable too,
which puts a list in order, where a letter can be dropped anywhere.
