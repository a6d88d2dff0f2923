# Reviews

The five bugs below have been fixed. What's listed for the owner to decide is still open.

## 2027-01-09, of faaa0be

Two bugs, both seen in the built page in Chromium. `written` is the helper in
site/src/alphabet.tests, and places are on the 1200 by 500 board.

### Bugs, worst first

**1. Pumping closes the spaces between short words.**
- Input: four upright strokes from y = 110 to 390, at x = 150, 450, 750 and 830. Pump to full. Or
  `written("J R Li", scale: 2.2)`, or "I ♥ JO" spaced in the same way.
- Right: three words, with two spaces. README.md says "A clear space between words is kept". The
  four strokes' spaces are wider than they are tall, and almost four times the gap in the last word.
- Seen: both spaces are gone. The letters press together as one word, "JRLi" or "I♥JO", and are
  saved that way, with no warning. Add a fifth stroke at x = 910, and the same two spaces stay.

**2. The color guide paints over small holes.**
- Input: `written("Adele", scale: 1.0, top: 20.0)` and `written("Sweeney", scale: 1.0, top: 350.0)`.
  In Arrange, pick the second line and press "Smaller" seven times, which it allows. Pump to full,
  and save a color guide at 120 cm.
- Right: every e has an open eye, as it does in Pump, which says "12 letters, 7 holes". SPEC.md has
  the letters "keeping their holes open", and README.md has "Smaller" turn off before one is lost.
- Seen: the three eyes in "Sweeney" are solid ink, so the guide shows 4 holes. They're 13.0 mm
  high, and the line round them is 13.33 mm thick. Arranging isn't needed: write the two lines at
  scale 0.9, with tops of 30 and 360, and for each e use this one, which has a smaller eye:
  `M 5 58 L 44 57 C 38 40 0 38 0 73 C 0 102 30 106 48 91`. All five eyes are then filled.

### For the owner to decide

README.md gives each of these as a rule or a limit. They were tried, and could hurt a user.

- **A cleared name is easily lost for good.** "Clear the board" doesn't ask, since it can be undone.
  But after a reload, or one stroke in another tab, Undo is off. A saved file can't be opened again.
- **The brush leaves in shapes that the ticket would leave out.** The ticket counts outlines as
  shapes, and the page keeps every hole and dot. "Alexandria Josephine" at 120 cm with "40 mm" says
  "168 small shapes left out", and still has 11 that are 17 to 36 mm long. Keeping them suits
  SPEC.md, but the page doesn't say that they need a finer brush.
- **A much smaller second line is taken for dots.** With `written("EMMA", scale: 2.8, top: 30.0)`
  and "Rose" under it at scale 1.1, the o joins one M, and the s and e the other. That makes 5
  letters of 8, and "Rose" can't be read once it's pumped. An o in a small "Go" above does the same.
  An underline below "Lily" joins the L, and the other letters are pushed off its end.
- **A wide accent slides off its letter.** In "Siân", a circumflex half as wide as the a is a letter
  of its own. Pumping puts it between the i and the a.
- **"Take out the pins" takes the hand's corrections with Arrange's pins.** Give the dot in "Katie"
  to the e, center the line, and take the pins out: the dot is back on the i. It's the only way to
  let the page merge letters that were arranged, though Undo brings the correction back.
- **Extra air can bring two letters of one color together.** Write "HANNAH" over "HARPER" at scale
  1.5, with tops of 40 and 285. At full air, give both first H's all their extra air. They touch,
  and both are pink.
- **Some ordinary writing needs Tidy.** "Betty" with one crossbar has 4 letters, and a tight
  "WILLIAM" that leans by 15 degrees has 6.

### What else was tried

- By real mouse, touch and key events: writing off the board's edge, letting go off the pump, Undo
  and Redo, a correction through arranging and a reload, two tabs, and taps on a phone's screen.
- Good and bad widths, changes of unit, and the ticket's counts for each brush. Printing to Letter
  and A4 gave the promised 21 pages. Landscape paper gave 42, and the page doesn't say to avoid it.
- 18 names with accents, umlauts, rings or exclamation marks, at three spacings. Only "Siân" was
  misread.
- 6,000 generated names with random resizing, moving, scribbling and regrouping, and 6,000 more
  that were plain or had one letter resized. None panicked. In the first lot, none lost a hole from
  its outline, gained an overlap, or pressed on its own color. In 28 of those, a crease or a
  highlight strayed outside its letter, which no plain name did.
- 76 letters, 200 dots, and a scribble of 3,000 points. Nothing took much over a second.
- Not tried: another browser, a real hand, a screen reader or a printer.

## 2027-01-09, a second look, of 993a5c4

Three more bugs, each written with real mouse events in the built page in Chromium, and seen again
in the saved color guide. The code hasn't changed since the review above, so its two are still open.

### Bugs, worst first

**3. The dot of a "!", or a full stop, joins a letter on the line below.**
- Input: `written("Go", scale: 1.5, top: 40.0)`, a "!" made of `M 289 40 L 289 148 M 289 187`, and
  `written("Emily", scale: 1.5, top: 260.0)`. Pump to full.
- Right: the dot joins the stem just over it, as it does when there's no second line. SPEC.md has a
  dot join "the letter it most plausibly belongs to". It's on the first line, 39 straight below its
  stem, and 142 above the stem of the i, which has a dot of its own.
- Seen: the i gets both dots. The "!" is saved as a bare stem, and its dot, in the i's color, slides
  off toward the o. The count of letters is right, so it gives no hint. Of "Go!", "Bravo!", "BRAVO!"
  and "Yay!" over eight names, 17 of the 32 lost the dot in this way.
- A full stop does the same. Write "St Mary" over "Recital" at those sizes, with a dot at (234, 187),
  and "Mary" moved 27 to the right. The dot joins the e of "Recital", and ends up under the t.

**4. "Smaller" takes away the spaces between a line's words.**
- Input: `written("Ann Lee Cox", scale: 1.3, top: 40.0)` and
  `written("KATIE", scale: 2.4, top: 220.0)`. In Arrange, pick the first line and press "Smaller"
  three times. Pump to full.
- Right: three words, as before it was shrunk. README.md says "A clear space between words is kept".
  Arrange still shows both spaces, each over four times as wide as the gaps between the letters.
- Seen: "AnnLeeCox", with no warning. Two presses give "AnnLee Cox". Unlike in bug 1, the spaces
  are only two of the line's eight gaps, and they're kept until the line is shrunk.

**5. A border round a name splits it into two words.**
- Input: `written("Hannah", scale: 1.6, top: 170.0)`, moved 260 to the right, and then a box that's
  well clear of it: `M 150 50 L 1050 50 1050 450 150 450 150 52`. Pump to full.
- Right: "Hannah", as without the box. README.md has letters slide "until they press together". The
  page rightly finds six letters and the box, and no space was written.
- Seen: "Han nah". The two n's are pulled about a letter's width apart, and the H and the h are
  squashed against the box. "Emma" in a box becomes "Em ma".

### For the owner to decide

- **Splitting a "tt" in Tidy doesn't mend it.** README.md offers Tidy for a "tt" with one crossbar.
  But the whole bar stays with one t, and pumping pushes the other off its end, so "Betty" reads
  "Betly". The page doesn't say to rub the bar out and write two.
- **A tail that comes near the next line fuses with it.** With "Emily" at scale 1.5 and a top of 20,
  and "Birthday" at a top of 235 and 31 further right, the y and the h are one letter though they
  don't touch. Pumping takes the y out of "Emily". That kind of join hit 10 of 400 two-line names,
  all with tails that end about 13 above the next line, and none with 28 or more.
- **A name in a heart, or on a flourish, is misread.** "Mia" at scale 1.2, in a heart that's nearly
  the board's height, makes 2 letters in all. A curved underline close below "Emma" takes the E and
  the a with it.
- **Overlapping letters are saved without a warning.** Drag the O of "Olivia" onto the l, and pump
  only a little. They cross in the saved file.

### What else was tried

- Apostrophes, hyphens, commas, initials, a cedilla and digits. Large and shared initials, a heart
  beside two lines, arched, bouncing and staggered names, and tiny and board-high writing.
- Writing more after arranging, unpinning a shrunken name, an enlarged capital, and extra air in a
  flat name and a full one.
- Undo and Redo by keys, in the width's box too, sliders by keys, and Redo after pumping a full name.
- Stored work that's cut short is set aside, and the sample opens. A plan from before the brush
  opens. When storage is full, the page says that it couldn't save.
- Pages printed to PDF are at true size on Letter and A4, and their count holds with the browser's
  headers on. At 390 pixels no step scrolls sideways, and a finger picks a stroke from 14 pixels off.
- Not tried: another browser, a real hand, a screen reader or a printer.
