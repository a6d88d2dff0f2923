# Swelling Bubble Letters

This page helps you paint a huge name on a banner. You write the name in thin lines, and pump it
into fat bubble letters that squash against each other and keep their holes open. Then you save or
print the outlines at the banner's real size.

## Running it

The page is written in Stet, whose pages are experimental, and has been tried only in Chromium. You
need `stet` and Node 22.15 or later. Run this in the project's folder, and open
http://127.0.0.1:8080.

```sh
stet run --watch
```

## From a name to its outlines

The page first opens on a sample, "Katie". Here is how to make a banner for Di instead.

1. Press "Write your own name". Write a D from the top guide line to the bottom one. Write an i a
   little way after it, and tap for its dot. The board says "2 letters, 1 hole".
2. Press "Pump it up", and hold "Hold to pump" until the name is 100% full.
3. Press "Get the outlines", type 90 as the width, and press "Save the outlines". You get
   name-outlines.svg, in which the name is 90 cm wide.

This command takes those same steps in Chromium, and checks the file.

```sh
stet test site/src/app.tests --only README
```

There's more that you can do on the way.

- In **Tidy**, you mend a wrong guess by tapping a stroke, and then the letter that it belongs to.
  You can also split letters, join them and rub strokes out.
- In **Arrange**, you pick letters, and drag, resize or level them.
- In **Pump**, you hold a letter or use its slider to give it extra air.
- In **Save**, you can also save a color guide, print pages to tape together, and choose your brush.

## When it goes wrong

| What can happen | What you can do |
|-|-|
| A much smaller second line is taken for dots. | Write it larger and shrink it in Arrange, or split its letters off in Tidy. |
| A tail or an underline can fuse with a letter that it's near but doesn't touch. | Leave more room, or split them in Tidy. |
| A name in a heart can be misread. | Split each letter off in Tidy, or leave the heart out and paint it by hand. |
| A wide accent counts as a letter, and slides off its own. | Join it to its letter in Tidy. |
| Joined-up letters swell as one, and so may tight ones that lean by over about eight degrees. | Write separate print letters, or split their strokes in Tidy. |
| A "tt" with one crossbar is one letter. Splitting it leaves one t bare, so "Betty" reads "Betly". | Rub the bar out, and write two. |
| "Take out the pins" takes your corrections by hand too. | Press Undo, or make them again. |
| "Level" can't know what's a tail. | Leave a g or a y unpicked. |
| Overlapping letters are saved with no warning. | Look at Save's picture first. Move them apart in Arrange, or pump more. |
| Printing on landscape paper doubles the pages. | Print in portrait. |
| A cleared name is gone after a reload, and a saved file can't be opened in the page. | Press Undo straight away. |

## What's proved, and what's only tested

`stet prove` checks the proofs, and `stet test` runs the tests, some of which need Chromium.

The proofs are about the shapes and lists that the page works out. That it shows, saves and prints
them rightly is only tested, and so is that it never crashes or hangs. The tests use scribbles and
128 made-up glyphs, and none is from a real hand.

**Each stroke is in exactly one letter,** and no letter is empty. That's proved. Which strokes make
a letter, apart from dots, bars and pins, is only tested, and so is the reading order.

**A dot or a crossbar joins the letter that it most plausibly belongs to.** It's proved that one
with no pin joins the stroke that scores best, and that a dot stays on the line that was found for
it. Finding that line, telling dots and bars from other strokes, and whether the score agrees with
a reader are only tested.

**A correction by hand stays corrected.** It's proved that it puts the picked strokes together, with
the chosen letter if there's one, pins both letters, and keeps other strokes' corrections. Strokes
with the same pin are always one letter, which shows it, and those with different pins never are.
Writing, pumping and rubbing out leave other strokes' pins alone. That a correction regroups nothing
else, and outlasts a reload, is only tested.

**Swelling never changes the number of letters, or of holes in a letter.** It's proved that air has
no part in grouping or wrapping, that each letter gets one skin, whose pieces and holes are counted
rightly, and that swelling keeps both counts and all that the skin covered. So is that each piece
and hole gets a loop of outline, and that smoothing and scaling keep the number of loops. It's only
tested that no loop is doubled, crossed or backward, that a skin stays on its grid, how far it
swells, and that a hole is wide enough to see.

**Arranging never changes a letter's strokes or holes.** It's proved that each letter keeps its
strokes and extra air, and is wrapped from the same drawing, and that the buttons refuse an eighth
step of resizing. That its skin keeps its pieces and holes at the new size is checked on every call,
and the page would stop with an error otherwise. Where the letters go is only tested.

**A stroke gets its letter's extra air.** That's proved for a stroke that's written or moved, and so
is that a letter's extra air is that of one of its own strokes. That a letter keeps it through more
writing and corrections is only tested.

**Pumping neither closes a clear space nor opens one in a word.** It's proved that a line's
measured gaps are sorted rightly if they're all either narrow or plainly wide, or are all within 2.2
times one another. Measuring them, and the finished spacing, are only tested.

**Letters that press at full air have different colors.** It's proved that a name that's read as
one line takes the six colors in turn, and that otherwise a letter's choice avoids its neighbors'
colors so far, unless they have all six. Finding the neighbors, and the finished colors, are only
tested.

**A file is never saved at a width other than the one in the box.** It's proved that the buttons
only save or print once the box has passed its check. The check itself, the file's width and the
browser's own Print are only tested.

**A brush leaves out just the creases and highlights that are too small for it.** It's proved that
it counts just those, and changes no other shape. Each brush's width, and finding a shape's box at
its real size, are only tested.

It's also proved that rubbing out removes just the picked strokes, that air goes only where it's
sent, that the boxes kept for Tidy's numbers never meet, and that there are never over 300 pages.

Everything else is at most tested. That includes closing small gaps, pressing without overlapping,
parting two lines, moving inside a border, the holes in the color guide, and Undo.

## The rules

"The height" is that of a typical stroke, which is less than a capital's if many strokes are short.

### In every step

- The browser keeps one banner, though it can lose the last minute's work if it's killed.
- Undo takes back any change to the writing, its arrangement or its air. Its history goes with a
  reload, or a change in another tab.
- Writing takes a mouse, a pen or a finger, and all the rest works from a keyboard too. A pen or a
  mouse takes the board over from a touch, which is taken for a resting palm.

### Write

**Letters**

- Strokes within about a tenth of the height are usually one letter, even across two lines.
- Narrow letters need only a fifth of a typical letter's width between them, not counting bare
  stems and slashes, and never less than a twentieth of the height. A letter's own strokes must then
  come that near, except at the point of a hasty K, R, B or Y that's over half as wide as it's tall.
- Two wide strokes side by side are one letter only if their ends meet, or they make a Y's fork or
  an m's arch. So round letters that brush are two. Both strokes of a fork must be under 1.3 times
  as long as the distance between their ends, so a curly Y may need joining.
- A line of writing follows the hand uphill or down.
- A border is a joined-up shape that's round a letter on every side, and clear of it. It counts as
  a letter, and comes before those in it, but isn't in their lines. It counts toward the height, so
  they're fatter, and any under about a sixth of its own height may be taken for dots, and need
  splitting in Tidy.

**Dots and bars**

- A hyphen, an apostrophe or any lone stroke under three tenths of the height joins a letter near
  it. So does a dash that floats over a letter and reaches no other.
- A ring or a heart just over an upright stem is its dot, if it's under about 45% of the stem's
  height and half of the writing's. A letter on the line above isn't, if both lines have others.
- A dot joins the line that it's level with, or up to a seventh of the height below, not counting
  tails. Between two lines it goes to the letter below, unless it's twice as near the line above. So
  a "!" can lose a very low dot, and an i can lose one that's among the feet above, or beside a line
  of nothing but tails. A dot that all but touches a letter goes by its score alone.
- A dot stays apart from its stem unless their skins touch. A ring over three tenths of the height
  across needs a gap of an eighth.

**Holes**

- A gap under about a tenth of the height is closed, as in a hasty O. One over an eighth stays open,
  and one in between may go either way. Writing more can tip it, until the letter has been arranged,
  but pumping and arranging can't.
- Where the pen turned back or passed by, the air must also widen to about a sixth of the height on
  both sides. So a V, an M or a very thin bowl gets no hole. A dot's turns are left as they are.
- Pinholes left by going over a line are filled.

### Tidy

- A correction pins the letters involved. Only Undo, "Take out the pins" or another correction
  changes a pin, and taking the pins out moves nothing.
- A new stroke can join a pinned letter, and bring an unpinned neighbor along, but can't tie two
  pinned letters together.
- A letter's number goes under it, or in the nearest clear place, with a dotted line if it could be
  taken for another's. Only a board that's full of numbers leaves one out.

### Arrange

- Arranging pins every letter, so those that were moved close merge only once the pins are out.
- A tap picks a whole letter or lets it go. "Let go", Escape and Undo let go of them all.
- Picked letters move together, by a drag or by 5 for an arrow key, and stop together at the edge of
  the board, which is 1200 by 500. A key that's held is one Undo.
- "Bigger" and "Smaller" go by a factor of 1.1, about the middle of the picked letters' bottom edge,
  for up to seven steps from a stroke's written size.
- "Level" lines up the picked letters' lowest points with the leftmost of them in each line. "Center
  the lines" moves each line sideways as a whole.
- A button is off if it would do nothing, take a stroke off the board, or make a hole too small. A
  hole can't be shrunk to under about 4% of the height, or be left under 2% by enlarging the rest.
- A stroke that's added to a resized letter is judged at that letter's size. The letter's gaps are
  only judged afresh if it becomes the longest stroke.

### Pump

**Air and color**

- Air goes by the height as it's arranged, so resizing the whole name doesn't change how fat it
  looks. A shrunken letter has a thinner skin, but is as fat as the rest at full air, unless it's
  been shrunk by more than half beside them.
- A stroke that's added or moved to a letter takes its extra air, and one that's split off keeps its
  own. A new letter has none, and nor do any dots or bars that it takes over. A stroke that ties
  letters together takes the fullest one's, and they show their longest stroke's until they're
  parted.
- Letters take six colors in turn, except that those that press at full air differ, as far as six
  allow. Two that only meet through extra air may be alike. Writing and arranging can change a
  color, but pumping never does.

**Sliding and parting**

- Letters slide along their line until they press together, and keep the spaces between words. The
  earlier steps still show the strokes where they were written or put.
- A space is a gap between two letters' boxes that's over both 45% of their line's own height and
  2.2 times its usual gap, or else is over three times that height. The usual gap is the middle one,
  leaving out the plainly wide, which are over both 60% of that height and three times the
  narrowest. So "J R" is one word unless it's far apart, and a very loose word with one tight pair
  is split.
- Two close lines part, one up and one down, until each can slide as if it were alone. At full air
  they're about a quarter of the height apart, and still press. Lines with that much room stay put.
- The first third of the air draws out a tail that hangs into the next line, and letters only slide
  after that. A tail that hangs over halfway down it, or tall letters that overlap, can keep two
  lines from being told apart. Then they don't part, and their dots go by score alone.
- A border takes all that's in it along. Those letters move as they would without it, toward the
  side that has room. Spaces get the room first, though a very tight border can squash one shut.
- Letters that start clear never overlap. If one would be dragged through another, as with a caught
  hook, they all stop short and squash. Those that start out touching overlap until they slide or
  part.

### Save

- A width is a whole number from 1 to 2000. Anything else stays in the box, the picture keeps the
  last good width, and nothing is saved or printed. A file has a 1 cm margin besides.
- A crease or a highlight is left out if its upright box is both narrower and shorter than the
  brush, at real size. That goes for the picture, both files and the printed pages. A line says how
  many went, not counting any that are turned off. "Any" leaves nothing out.
- A letter, a hole or a dot is never left out, however small, so some may need a finer brush.
- The browser keeps the brush and the width, and neither is a step of Undo.
- In the color guide every letter has a dark line. It's thinner round or near a small hole, so that
  half of the hole's width and height stay clear. A letter that's in or over a hole does cover it.
- Printing stops at 300 pages. A saved file has no such limit.

## The code

It's all in site/src. Only the files in the last two rows have vars or views.

| Job | Files |
|-|-|
| Points, strokes and the banner | geometry, stroke, banner, lettering |
| Strokes into letters | handwriting (measuring), joining, hosts (where a dot or a bar goes), dots (a dot's line), doubt (the score), grouping, layout |
| Letters into lines and words | lines, borders, words |
| Arranging | placement, cards, arrangement (its proofs), moves |
| Where swelling letters go | spacing (start here), skeleton, sliding, parting, bumping, enclosures, confining |
| Letters into balloons | regions and skin (the proofs about holes), field, wrapping, folds, mold, swelling |
| Balloons into drawings | outline, figure, colors, badges |
| Drawings onto paper | width, brush, plan, stencil (scaling), inking, svg_files, tiling |
| State | studio, inflation |
| Views | app, writing, tidying, arranging, pumping, pump, saving, and the shared skins and pointer |

Each .tests file is named for the file or the subject that it tests, and their shared helpers are in
site/src/helpers. A spec function or a test's own model may look like a copy of the code that it
checks. Keep the two apart, so that one slip can't change both.

The page uses Stet's look, tabs, shortcuts, icons and undo. It leaves out extra/zoomable, since a
drag on the board has other work and the name is always framed to fit. It needs no dialog, since
clearing the board can be undone, and no extra/sortable, since a letter can be dropped anywhere.
