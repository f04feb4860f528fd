# Reviews

## 2027-01-09, at ee7191f

I drove the built page in Chromium, at 1366 by 768 unless another size is given. Places are in
millimeters from the plate's top left.

### Bugs, worst first

**1. The question promises an Undo that isn't there, and your own drawing is lost.**

- *Input:* with your own drawing open in one tab, open a friend's link in a second. The page says
  "Undo brings yours back, until you leave the page." Choose *Open it*. Draw one stroke in the first
  tab, and then press Undo in each.
- *Right answer:* your drawing comes back, since neither page was left. README.md's limits do say
  that Undo ends sooner, but the person who's answering the question is told otherwise.
- *What it did:* Undo is disabled in the second tab, and in the first it goes back only to the
  friend's drawing. Yours is gone for good.
- It happens in one tab too. Open Night sail over your drawing, choose Hull, and on *Turn* press the
  right arrow 50 times and the left arrow 50 times. Undo then stops at Night sail.

**2. A long pen stroke loses whole stretches, or turns into one straight line.**

- *Input:* without lifting the pen, shade up and down between 40 and 70 down, starting at 20 across
  and moving 0.2 mm to the right with each pass. Make 500 passes.
- *Right answer:* glints over all that was shaded, as there are with 399 passes, or else a word that
  the stroke is too long. The brief has the glints form your drawing. README.md gives no limit on a
  stroke's length, and the page shows none.
- *What it did:* the shading from 82 to 114 across became one slanting line. With 500 passes from 20
  to 140 across, and three pointer moves in each, all of it became a single line from (20, 40) to
  (140, 50), with "101 arcs". Five rows of zigzag, 10 mm high, with 90 passes in each, kept 306 of
  their 450 points. Undo can only remove the stroke.

**3. A slider that's dragged away and back makes a change that isn't saved.** This one is small.

- *Input:* open Caged star at Fine, and choose Bar 1, which is "9.8 mm below". Drag the *Depth*
  thumb to the right and back to where it was, let go, and reload.
- *Right answer:* the same plate before and after. README.md says that a reload gives the same arcs
  and sheets.
- *What it did:* before the reload it has "10 mm below" and "680 arcs · 81 trimmed · 8 crowded out".
  After it, it has "9.8 mm below" and "679 arcs · 81 trimmed · 9 crowded out".

### For the owner to decide

README.md doesn't mention these:

- **A strip along the plate's side can't be drawn in while the candle is off center.** With the
  candle 40° right and the pen 15 mm above, a circle of radius 10 round (145, 30) becomes a D, and a
  box from (152, 85) to (158, 100) becomes a line. That strip is 10 mm wide. It grows with the depth
  and the bearing, and the candle sways by default.
- **On a small phone that's held sideways,** 568 by 320, the plate stays in view and leaves 33 pixels
  for all the controls.
- **Printing in landscape splits the sheets.** Planet at By hand takes 15 pages of A4, and not 8. The
  instructions don't ask for portrait.

It gives these as limits, and each could hurt someone:

- **What only peeps out makes holes in front, even in a favored line.** At By hand, take a solid box
  from (60, 30) to (100, 90) at the surface, and a favored line from (20, 56) to (140, 56), 10 mm
  above. A star 10 mm wide at (72, 56), 30 mm below, leaves the line no glint between 60 and 80
  across. A favored spiral there does the same to a line that isn't favored.
- **Favor can reshuffle the sheets while the plate looks the same.** Two lines run from 40 to 120
  across, 60 down and 10 mm above, and 62 down and 13 mm above. At By hand, favoring the first changes
  no arc, but moves all 42 to other sheets. Someone who reprints one sheet would scratch some arcs
  twice and miss others, and only README.md warns of it.
- **A heavy link that does finish is saved, and then slows every visit.** One with 100 strokes of 400
  long passes took 13 seconds to open, and 22 to reload. With 100 solid wavy loops, each edit took 6.

### What I tried and found sound

- The template's arcs against a model that I wrote separately, on 90 random drawings with solids,
  leans and Favor, at every detail and step. Of 10,899 arcs, about 15 differed. Those that I looked
  at were 0.1 mm apart, but for one with three 1° pieces that the model had as always hidden. No other
  cut differed, leaving out radii under 2 mm and glints within 0.15 mm of a solid's edge.
- PDFs on A4 and Letter, in portrait, which have one page for each sheet. A4's isn't scaled.
- Keys while a question is open, a second link during a question, a slider clicked again after Undo,
  full storage, drawing by touch, and Favor in Caged star.
- Closing a tab that a heavy link had frozen for a minute, which kept my drawing and detail.

I didn't try another browser, a screen reader, a real phone or a real printer.

## 2027-01-09, a second review, at e0a9033

The code is the same, so the findings above still stand. This time I looked at how real mice,
fingers and keys reach the page, and at the browser round it. I drove the release build in Chromium,
at 1366 by 768 and By hand unless I say otherwise. Touch and high contrast were emulated.

### Bugs, worst first

**1. A smooth curve that's drawn slowly with a mouse gets false corners, which beat Favor.**

- *Input:* the page is 1366 by 650, as in a laptop's browser window. Drag a Ring from (68, 48) to
  (92, 72), raise it to 20 mm above, and favor it. Then with the pen, 15 mm above, draw a circle of
  radius 10 round (80, 60), clockwise from its top. Move one whole pixel at a time, as a slow mouse
  does. That's about 300 moves, or five seconds.
- *Right answer:* the favored ring keeps all 19 of its arcs, as it does when the circle is drawn
  with the Ring tool, or in moves of 3 pixels. A circle has no corners, and the ticket has the other
  strokes thin out first.
- *What it did:* the favored ring kept 5 arcs, and the circle took 35. Its saved stroke has 40
  corners.
- It shows without Favor too. Alone on the plate, that circle is "35 arcs · 7 crowded out" and not
  16 arcs, in bright clumps with gaps from 0.3 to 7.9 mm. A circle of radius 40 gets 4
  corners at 1920 by 950, 25 at 1366 by 768, and 188 at 1024 by 700, where it takes 157 arcs in
  place of about 63.

**2. On a phone, scrolling the page changes the drawing.**

- *Input:* at 390 by 800 with touch, open Night sail and choose Hull. Put a finger on the *Depth*
  slider's track, 70 pixels from the left and far from its thumb, and swipe straight up.
- *Right answer:* the page scrolls, and Hull stays "6 mm above". The three sliders run right across
  the part of the screen that's left for scrolling.
- *What it did:* the page scrolled, and Hull became "22 mm below", which a reload kept. Undo is off
  the top of the screen by then. *Turn* does the same. So does a bare slider in Chromium, but here
  it edits saved work.

**3. In a high-contrast theme, there's no candle.**

- *Input:* open the page with `forced-colors: active`, light or dark, and choose Moon.
- *Right answer:* a candle to drag, and a chosen row that can be read.
- *What it did:* "Drag the candle" stands over an empty rail. The name Moon is white on cream, or
  black on dark brown, and the list no longer shows which strokes are solid.

**4. Escape saves a slider's drag, though it's listed as "Cancel a drag".** This one is small.

- *Input:* choose a line that's 10 mm above. Drag its *Depth* thumb to 26 mm below, and press Escape
  before letting go.
- *Right answer:* the line is 10 mm above again, since How it works says that the key cancels a drag.
- *What it did:* it saved "26 mm below", and closed the editor. Undo takes it back.

### For the owner to decide

README.md's rules allow these, and each could hurt someone:

- **Closing a loop eats narrow handwriting.** A pen W through (20, 20), (21.75, 30), (23.5, 20),
  (25.25, 30) and (27, 20) loses its second half and becomes a triangle, and so does an M of that
  size. A p that's 12 mm high and 3.8 mm wide, drawn down its stem and back up, becomes a bare line.
  A W that's 9 mm wide is kept.
- **A line of corners doesn't thin out evenly, but breaks into dashes.** Draw a zigzag from 32 to 128
  across, between 56 and 59 down, with a turn every millimeter. Alone on the plate, it has six holes
  of 7 mm, such as from 41 to 48 across.

README.md doesn't mention these:

- **A hand that's resting on the plate blocks a stylus.** If a touch lands first, the stylus draws
  nothing, and the touch leaves a dot when it's lifted.
- **On a phone, the template opens partway down.** At 390 by 750, Print is in view, but what you need
  and "Print at 100%" have been scrolled off the top.
- **A double click with Erase can remove two strokes,** as it did with two lines 3 mm apart.
- **`]` does nothing when it's typed with AltGr or Option,** as it has to be on a German keyboard. I
  sent these as made-up key events.

### What I tried and found sound

- Going Back to the page, with and without the browser's page cache, and waking a frozen tab. The
  controls matched the state, and strokes from another tab were kept. Just opening a second tab
  doesn't end Undo.
- Storage that's blocked altogether. A link opens, drawing works, and a notice says that nothing is
  saved. It isn't printed with the template.
- PDFs on Letter, from a phone's width, with backgrounds on, and with the sheets scrolled. Planet took
  8 pages each time, and wasn't scaled.
- Undo and Redo keys with a slider focused, with Caps Lock and on a Russian layout. Letters and Escape
  in the Examples menu, and a link through `index.html` with a query.
- Straight pen lines that are drawn a pixel at a time, in five sizes of window, which get no false
  corners.

I didn't try another browser, a screen reader, or a real phone, stylus or printer.
