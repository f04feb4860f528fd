# Glints Scratched in Gold

Draw on a gold plate, and each stroke becomes a field of fine circular scratches. Their glints form
your drawing, which floats above or below the plate and turns as a candle moves.

It's written in Stet, whose pages are experimental. It has only been tried in Chromium.

    stet run --watch                # serves it at http://127.0.0.1:8080
    stet prove --thorough
    stet test --thorough --scripts  # the page tests need Chromium, and the script needs Python
    stet release                    # writes the site to site/dist

## Using it

- **Draw** with the pen or a shape, on a blank plate or over an example.
- **Give each stroke a depth,** from 30 mm below the plate to 30 mm above. That's the radius of its
  arcs. *Turn* and *Tip* lean a stroke, and *Solid* makes it hide what's behind it.
- **Favor** the stroke that matters, and where the plate is crowded, the others thin out first.
- **Drag the candle,** or let it sway. It waits while you draw.
- **Compass template** prints the arcs at true size, for a plate of 160 by 120 mm. Choose *By hand*
  for fewer of them. Nobody has yet scratched a real plate from it.
- **Depth steps** rounds every depth to 2 mm or 5 mm, so that the compass is set only a dozen or so
  times. The plate on screen shows what that does to the figure, and *Exact* takes it back.
- The drawing, the detail and the depth step are saved in your browser, and **Copy link** puts them
  in an address to send to someone. Only one drawing is saved, so the page asks before a link, an
  example or a blank plate replaces your own. To keep yours, choose *Keep mine* and then *Copy link*.
- **How it works** explains the illusion, and lists the keys.

## Depth steps

At *Exact* nothing is rounded, and a sheet mixes radii, each written beside its cross. At 2 mm or
5 mm:

- **Arcs.** Each point's depth goes to the nearest multiple of the step, and a half goes away from
  the plate. A point that goes to zero is a *nick*, with a radius of 0.1 mm. The plate, the glints,
  the tally and the template all use these arcs.
- **The drawing doesn't change.** The sliders, their readings, the list of strokes, picking and the
  side view go by the depths as drawn. Where a flat stroke's editor gives its radius, it adds what
  the step makes of that.
- **Hiding.** Whether a solid is nearer than a point goes by the depths as drawn. Where an arc is
  cut goes by where its stepped glint is. A solid whose whole outline goes to one step covers what
  it would from that depth, which for nicks is the surface itself. Any other covers what it does at
  *Exact*.
- **Crowding** compares stepped depths, so two points that come to the same arc get it once. Between
  corners, a favored stroke's keeps it, or else the one that's drawn nearer.
- **Sheets.** Each has one radius, above and below the plate together. Nicks come first, and then
  the radii from smallest to largest. A sheet's heading gives its radius, with a gauge to set the
  compass on. Its crosses have no labels, and are at least 2 mm apart, across or down. Nicks have no
  gauge, and don't count as a compass setting.
- **Keeping it.** The step is saved, shared by tabs and carried in links, as the detail is, and is no
  Undo step. If none is saved, or it can't be read, it's *Exact*. An older link that has a detail
  sets *Exact*, and one with no detail leaves the step as it is.

## Favor

- **Who gives way.** Where there isn't room for every point, the other strokes thin out before a
  favored one does, even if they're nearer, at every detail and depth step. Favored strokes share
  the room among themselves as any strokes do, and so do the rest.
- **Corners still come first,** on any stroke. So the room goes to favored corners, then to the
  other corners, then to favored plain points, and last to the other plain points.
- **Nothing else changes.** There's no more room, and a point that gives way is crowded out. Favor
  doesn't move a stroke, add points to it or brighten it, and a nearer solid hides it as before.
  With no stroke favored, or all of them, the arcs and sheets are as they'd be without Favor. Where
  nothing is crowded out, it changes no arc.
- **Keeping it.** The switch belongs to its stroke, so it's saved and carried in links, and changing
  it is one Undo step. It's off for a new stroke, in the examples, and in older drawings and links.
  The list marks each favored stroke with a crown, which a screen reader calls "favored".

## The rules

The proofs start from the strokes as they're saved. Turning a drag into a stroke is only tested, and
so is showing the results on the page, the tally included.

A stroke is *sampled* at its corners, and at *plain points* between them. The detail sets their
*spacing*. A point is *always hidden* if solids or the plate's edge leave nothing of its arc.

**Each sampled point has exactly one arc.** (`plate.stet`, `sampling.stet`)

- *Proved:* every point that's sampled from any stroke has one arc, unless it's always hidden or is
  crowded out, and both of those are counted. There are no other arcs, and no two have the same
  place and depth. Every stroke is sampled, with all its corners, and an open one at both its ends.
  Trimming may leave an arc in pieces.
- *Only tested:* that the plain points lie on their stroke and are evenly spaced, which turns are
  sharp enough to be corners, and the depth that a stroke has at each place.

**No point's depth moves by more than half a step.** (`depth_steps.stet`, `sampling.stet`,
`plate.stet`)

- *Proved:* each point keeps its place, and its depth, in whole tenths of a millimeter, goes to the
  nearest multiple of the step. A half goes away from the plate, and zero becomes a nick. That moves
  it by at most half a step, and at *Exact* not at all.
- *Only tested:* that the drawing and its readings don't change, and that going back to *Exact* gives
  the arcs and sheets that you had.

**A glint appears only on a scratch.** (`plate.stet`, `arcs.stet`, `paint.stet`)

- *Proved:* an arc has one glint when the candle's bearing falls on a piece of it that's scratched,
  and otherwise has none. The painter traces every piece of every arc from end to end, and no other
  part of it. It traces a bright core for each glint, which stays within one piece.
- *Only tested:* those proofs stop at the angles where a traced piece starts and ends. Turning them
  into pixels, keeping the canvases up to date, and placing the glow are tested by reading pixels
  back. That a glint lies on its circle, where that runs square to the light, is tested too.

**Arcs are trimmed for the angles at which a nearer solid should hide them.** (`plate.stet`,
`arcs.stet`, `solids.stet`, `region.stet`)

- *Proved:* at each whole degree of the candle's travel, an arc is cut away exactly when its glint is
  found to be behind a nearer solid, or at the plate's edge. No solid is overlooked, and nor is any
  side of one. A depth step never changes which solids are found to be nearer than a point.
- *Only tested:* finding which solids are nearer, what they cover and where the edge is, against
  models that work another way. That includes the depth that a stepped solid covers from, and that
  no solid hides its own outline.

**Crowded areas lose plain points before they lose corners.** (`crowding.stet`, `plate.stet`)

The plate is divided into square patches, each with room for ten points.

- *Proved:* a corner is lost only to a corner with the same place and stepped depth, or to a patch
  full of corners. A plain point is lost only to a full patch, or to a point that's less than half
  the spacing away across, down and in stepped depth. No patch is overfull, or over four spacings
  wide or high. A point that's always hidden never costs another its place.
- *Only tested:* that a full patch is ten points, just where a patch ends, just how near is too near,
  that lines thin out evenly, and which of two corners keeps their arc.

**Other strokes thin out before a favored one does, though corners still come first.**
(`plate.stet`, `crowding.stet`, `sampling.stet`)

- *Proved:* a favored stroke loses a plain point only to corners and to favored strokes' points, and
  a corner only to favored strokes' corners. Favor doesn't change the points that are sampled from a
  stroke. All that's proved above holds whichever strokes are favored.
- *Only tested:* that favoring every stroke gives the same plate as favoring none, that Favor changes
  no arc in a patch where nothing is crowded out, and that a solid hides a favored stroke as before.
  How favored strokes share the room among themselves, and how the rest do, is tested against a slow
  model. The switch, the mark in the list, Undo, saving and links are only tested too.

**The template has every scratch once, and its needle marks have room.** (`template.stet`,
`sheet_view.stet`)

- *Proved:* each arc is on exactly one sheet, and no sheet is blank. Any two needles on a sheet are
  at least 6.6 mm apart across or 2.8 mm apart down, or with a depth step, 2 mm apart across or down.
  The path that's written for an arc includes each of its pieces.
- *Only tested:* the numbers in that path, that the page prints every sheet with all its arcs, and
  their true size. It's measured in Chromium that the longest label fits in that room, and that
  marks stay on the paper and clear of the captions. In DejaVu Sans, a wide font, it's 0.1 mm over.
- It's tested that arcs and needles are inked, with no label over them. In a picture of Planet's
  first sheet with its print styles, every arc, cross and radius is checked to be dark on white.

**With a depth step, you never return to an earlier compass setting.** (`template.stet`,
`sheet_view.stet`)

- *Proved:* all the arcs on a sheet have one radius, and no arc is smaller than one on an earlier
  sheet.
- *Only tested:* that each arc goes on the first sheet where it fits, that the page shows the sheets
  in that order, and the summary and instructions. It's measured in Chromium that each heading and
  gauge gives its sheet's radius, and stays clear of the crosses and arcs.

**No drawing can crash the etching.** It's proved that turning a drawing into arcs always ends, and
that neither that, finding the glints, sharing arcs among sheets, nor writing or reading a link can
panic. Nothing is proved about how much time or memory etching takes, and a heavy link can need over
a gigabyte. Elsewhere a panic isn't ruled out, and indexes and ranges are checked as the page runs.

**Your own drawing isn't replaced without a question.** (`app.stet`, `studio.stet`)

- *Proved:* a link, an example or a blank plate is opened only after one check has allowed it.
  The new drawing, its detail and its depth step aren't saved until it's been etched.
- *Only tested:* that the check asks you whenever your own work is on the plate, and heeds your
  answer, and that a link's detail and step wait for that answer. So is getting your drawing back
  from its link, as the question advises, or with Undo, which has its [limits](#limits).

**A reload or a link gives the same arcs and sheets,** but for one slider's [limit](#limits). This
is only tested, and so is the rest of this paragraph. Opening a link sets its detail and depth step
along with its drawing, and *Keep mine* or a damaged link changes none of them. The oldest links
have no detail, and leave both as they are, as an example or a blank plate does. If no detail is
saved, or it can't be read, it's *Fine*. All tabs share the detail and the step. Changing either is
no Undo step, even when a link does it, and doesn't end Undo in another tab. (`studio.stet`,
`link.stet`)

**Turn and Tip show the lean that a stroke really has.** This is only tested. Each gives it to the
nearest percent, with "(limit)" whenever the limit of 40 mm holds it back. A slider at zero reads
"flat", and so does one that has nothing to lean: *Tip* on a level line, *Turn* on an upright one,
and both on a dot. On a slanting line the two leans add up, and may cancel. (`wording.stet`)

**A pen stroke stays within 1 mm of where you drew.** This is only tested, and holds away from the
plate's edges. Nothing is left out but a loop's overshoot. A stroke holds 400 points, which is 399
straight passes of shading, or about 2 m of curves with a radius of 30 mm. When it can hold no more,
it ends there as if you'd lifted the pen, the page says so, and the rest of that drag draws nothing.
(`steadying.stet`, `hand.stet`)

**The pen has corners where you turn sharply, and not at the steps of a pixel.** This is only tested.
A turn is sharp if it's over 40°, measured between the trail 3 mm before it and 3 mm after, and sticks
out by more than 0.9 mm. Its tip is kept as it was drawn, and the rest of the trail is smoothed.
(`steadying.stet`) The rule has these limits:

- Straight runs, and curves with a radius of 10 mm or more, get no corners however slowly they're
  drawn, and in moves of up to 4 mm. A curve that's so quick that the pointer's own moves turn by
  about 40° can't be told from a polygon.
- A turn of 75° or more, between runs of 6 mm or more, is one corner. Pixels blur the gentler ones:
  nearly all turns of 50° are corners, most of 45°, and about half of 40°.
- Bumps under 1 mm may be smoothed away, and a curve with a radius under 10 mm may get corners. Of
  two sharp turns within 2 mm of each other, one may be blunted.
- All this takes a pixel of under 0.6 mm, as in a window of 568 by 320. Near that size, about one
  stroke in 10,000 still gets a stray corner, and in a smaller window more do.

**A pen stroke that comes back to its start is a loop.** This is only tested. It has to have been
more than 8 mm from its start. If it then ends within 4 mm of the start, it's a loop with nothing
dropped. Otherwise it's a loop if it comes back to within 4 mm of the start, and from there on stays
within 4 mm of its own first 20 mm. Whatever follows the closest point of that return is dropped, so
a figure of eight that crossed its start earlier keeps both halves. But if the loop that's left would
fit between two parallel lines 5 mm apart, at any angle, the stroke stays open and whole, as a narrow
W or p does. The 20 mm are measured in moves of at least 1 mm, so that a shaky hand doesn't use them
up. (`shapes.stet`)

**Scrolling doesn't change your drawing.** This is only tested, with emulated touch. A swipe that
scrolls the page from *Draw at*, *Depth*, *Turn* or *Tip* leaves it as it was, saves nothing and adds
no Undo step, though the slider follows the finger until the scroll begins. A tap on the track or a
sideways drag sets it. During a drag on the plate, the wheel doesn't scroll there. (`slider.stet`,
`hand.stet`)

**An edit changes only its own stroke.** It's proved that adding or replacing a stroke leaves the
others as they were, that only a full plate refuses one, and that a moved stroke keeps its shape and
goes as far as it's asked to, if there's room. (`drawing.stet`) That the controls pick the right
stroke and pass it on is only tested, and so are deleting, gestures, Undo and the layout.

## Limits

- A point that only peeps out from behind a solid takes as much room as any other, since corners
  come first. In *By hand*, one such small star can leave a 16 mm hole in a line in front.
- A favored stroke takes room even where it only peeps out, so favoring one that's mostly behind a
  solid can leave holes in what's in front.
- Favoring only some strokes can move an arc to another sheet, even if it changes no arc. So print
  the whole template afresh.
- Drawing and moving a stroke need a pointer.
- One drawing is saved. Undo ends at a reload, after 100 steps, or when another tab changes the
  drawing.
- A heavy link isn't refused, and one that's made for the purpose can freeze its tab for minutes or
  longer. It's never saved before it has been etched, so closing the tab leaves your own drawing,
  detail and depth step as they were.
- A heavy link that does finish is saved, and can then add 20 seconds to every visit.
- A slider that's dragged away and back can leave a change on screen that a reload loses, such as
  9.8 mm becoming 10.
- Escape doesn't cancel a slider's drag, but saves it. Undo takes it back.
- While the candle is off center, a strip along one side of the plate can't be drawn in. It's 10 mm
  wide at 40° and 15 mm above.
- A pen stroke that ends up to 4 mm past its start doubles back to close, which makes two corners.
- A line of corners, such as a tight zigzag, breaks into dashes where it's crowded.
- A hand that's resting on the plate blocks a stylus, and leaves a dot when it's lifted.
- A double click with *Erase* can remove two strokes.
- `]` does nothing when it's typed with AltGr or Option, as on a German keyboard.
- In a high-contrast theme, the candle and the marks for solid strokes don't show, and the chosen
  stroke's name can't be read.
- On a small phone that's held sideways, the plate leaves only a sliver of screen for the controls.
- On a phone, the template opens partway down, below its instructions.
- Printing in landscape splits the sheets across pages, so print in portrait.
- A nick that a solid hides for only some of the candle's travel is printed like any other, since
  it's too small to leave a gap in.
- A glint's glow spreads beyond its scratch, and its core's rounded tip does by 0.15 mm.

## What the brief left open

- The candle is treated as far away, so it has one bearing from the whole plate, up to 40° to either
  side. On a real plate, how deep the figure looks also depends on how steeply the light falls.
- A solid hides a point only if it's more than half a millimeter nearer.
- Arcs stop 0.4 mm short of the plate's edge, to the nearest degree.
- In a saved stroke, a corner is a turn of more than 35°, or the end of an open stroke. Repeating a
  point doesn't hide one.
- A click picks the nearest line within 3.5 mm, even a hidden one, or else the solid in front there.
- A stroke leans less than its sliders ask if it would otherwise reach more than 40 mm from the
  plate. They keep their settings, so the lean comes back when there's room for it.
- A point that's exactly at the surface gets a radius of 0.1 mm.
- A plate holds 100 strokes. With that many large solid stars, an edit takes about half a second,
  and with that many solid scribbles, about five seconds.

## The code

It's all in `site/src`, with each file's tests and styles beside it. The one script,
`test/printed_ink.py`, reads the ink's color from a picture, which a page test can't do.

| Part | Files |
|-|-|
| From strokes to glints | `geometry`, `drawing`, `depth_steps`, `sampling`, `crowding`, `light`, `region`, `solids`, `arcs`, `plate` |
| Other plain functions | `shapes`, `steadying`, `sight`, `template`, `link`, `examples`, `wording` |
| State | `studio`, `hand`, `candle`, `commands`, `sharing` |
| What's shown | `app`, `stage`, `paint`, `overlay`, `toolbar`, `tools`, `strokes`, `side_view`, `slider`, `printing`, `sheet_view`, `help` |

The page uses Stet's look, icons, dialogs, menus, toasts, tooltips, shortcuts and undo. It leaves out
extra/sortable, since depth and not order decides what's in front, and extra/data_table, since the
strokes are a short list to pick from. It leaves out extra/zoomable and extra/gestures because a
drag on the plate has to draw, and the whole plate is always in view.
