# Reviews

## 2027-01-09, at ee7191f

I drove the built page in Chromium, at 1366 by 768 unless another size is given. Places are in
millimeters from the plate's top left.

### Bugs, worst first

**1. The question promises an Undo that isn't there, and your own drawing is lost.**

- *Input:* with your own drawing open in one tab, open a friend's link in a second. The page says
  "Undo brings yours back, until you leave the page." Choose *Open it*. Draw one stroke in the first
  tab, and then press Undo in each.
- *Right answer:* your drawing comes back, since neither page was left. README.md's limits do say
  that Undo ends sooner, but the person who's answering the question is told otherwise.
- *What it did:* Undo is disabled in the second tab, and in the first it goes back only to the
  friend's drawing. Yours is gone for good.
- It happens in one tab too. Open Night sail over your drawing, choose Hull, and on *Turn* press the
  right arrow 50 times and the left arrow 50 times. Undo then stops at Night sail.

**2. A long pen stroke loses whole stretches, or turns into one straight line.**

- *Input:* without lifting the pen, shade up and down between 40 and 70 down, starting at 20 across
  and moving 0.2 mm to the right with each pass. Make 500 passes.
- *Right answer:* glints over all that was shaded, as there are with 399 passes, or else a word that
  the stroke is too long. The brief has the glints form your drawing. README.md gives no limit on a
  stroke's length, and the page shows none.
- *What it did:* the shading from 82 to 114 across became one slanting line. With 500 passes from 20
  to 140 across, and three pointer moves in each, all of it became a single line from (20, 40) to
  (140, 50), with "101 arcs". Five rows of zigzag, 10 mm high, with 90 passes in each, kept 306 of
  their 450 points. Undo can only remove the stroke.

**3. A slider that's dragged away and back makes a change that isn't saved.** This one is small.

- *Input:* open Caged star at Fine, and choose Bar 1, which is "9.8 mm below". Drag the *Depth*
  thumb to the right and back to where it was, let go, and reload.
- *Right answer:* the same plate before and after. README.md says that a reload gives the same arcs
  and sheets.
- *What it did:* before the reload it has "10 mm below" and "680 arcs · 81 trimmed · 8 crowded out".
  After it, it has "9.8 mm below" and "679 arcs · 81 trimmed · 9 crowded out".

### For the owner to decide

README.md doesn't mention these:

- **A strip along the plate's side can't be drawn in while the candle is off center.** With the
  candle 40° right and the pen 15 mm above, a circle of radius 10 round (145, 30) becomes a D, and a
  box from (152, 85) to (158, 100) becomes a line. That strip is 10 mm wide. It grows with the depth
  and the bearing, and the candle sways by default.
- **On a small phone that's held sideways,** 568 by 320, the plate stays in view and leaves 33 pixels
  for all the controls.
- **Printing in landscape splits the sheets.** Planet at By hand takes 15 pages of A4, and not 8. The
  instructions don't ask for portrait.

It gives these as limits, and each could hurt someone:

- **What only peeps out makes holes in front, even in a favored line.** At By hand, take a solid box
  from (60, 30) to (100, 90) at the surface, and a favored line from (20, 56) to (140, 56), 10 mm
  above. A star 10 mm wide at (72, 56), 30 mm below, leaves the line no glint between 60 and 80
  across. A favored spiral there does the same to a line that isn't favored.
- **Favor can reshuffle the sheets while the plate looks the same.** Two lines run from 40 to 120
  across, 60 down and 10 mm above, and 62 down and 13 mm above. At By hand, favoring the first changes
  no arc, but moves all 42 to other sheets. Someone who reprints one sheet would scratch some arcs
  twice and miss others, and only README.md warns of it.
- **A heavy link that does finish is saved, and then slows every visit.** One with 100 strokes of 400
  long passes took 13 seconds to open, and 22 to reload. With 100 solid wavy loops, each edit took 6.

### What I tried and found sound

- The template's arcs against a model that I wrote separately, on 90 random drawings with solids,
  leans and Favor, at every detail and step. Of 10,899 arcs, about 15 differed. Those that I looked
  at were 0.1 mm apart, but for one with three 1° pieces that the model had as always hidden. No other
  cut differed, leaving out radii under 2 mm and glints within 0.15 mm of a solid's edge.
- PDFs on A4 and Letter, in portrait, which have one page for each sheet. A4's isn't scaled.
- Keys while a question is open, a second link during a question, a slider clicked again after Undo,
  full storage, drawing by touch, and Favor in Caged star.
- Closing a tab that a heavy link had frozen for a minute, which kept my drawing and detail.

I didn't try another browser, a screen reader, a real phone or a real printer.
