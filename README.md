# Glints Scratched in Gold

This web page turns a drawing into a scratch hologram, and prints a template for making one by hand.

A *scratch hologram* is a shiny plate that's covered in fine circular scratches, or *arcs*. Each arc
catches the light at just one spot, its *glint*, which slides along it as the light moves. The
larger the arc's radius, the farther the glint slides, and your eye reads that as depth. So with an
arc for each point of a drawing, the glints form a figure that floats above or below the plate, and
turns as the light goes by. On the page, the plate is gold and the light is a candle.

## From a drawing to a template

The page is written in Stet, whose pages are experimental. Run this in the project's folder, and
open http://127.0.0.1:8080.

    stet run --watch

1. Open *Examples*, and choose *Night sail*. Drag the candle, or let it sway, to see the boat turn.
2. Choose *By hand*. That's a *detail*, which sets how far apart the points are, and it's the one
   that takes the fewest arcs.
3. Under *Depth steps*, choose *5 mm*. That rounds every depth, so that you seldom have to reset the
   compass. The *tally* below the plate now reads:

       249 arcs · 44 trimmed · 15 points always hidden · 11 crowded out

   An arc is *trimmed* where a solid shape or the plate's edge would hide its glint. A point is
   *always hidden* if that leaves nothing of its arc, and *crowded out* if there's no room for it.
4. Press *Compass template*. It says "249 arcs on 7 sheets, 4 compass settings", and the sheets'
   headings give radii of 5, 5, 15, 15, 25, 30 and 30 mm.
5. Press *Print*, and print in portrait at 100%. The sheets fit a plate of 160 by 120 mm, and have a
   cross wherever the compass's needle goes. The instructions beside them say how to scratch it.

To make your own, draw with the pen or a shape, on a blank plate or over an example. The candle
waits while you draw. Each line or shape is a *stroke*, and has these controls:

- *Depth* puts it anywhere from 30 mm below the plate to 30 mm above. That's the radius of its arcs.
- *Turn* and *Tip* lean it, so that one side is nearer than the other.
- *Solid* makes it hide what's behind it.
- *Favor* makes other strokes thin out first, where the plate is crowded.

Your work is saved in the browser, and *Copy link* shares it. *How it works* explains the illusion,
and lists the keys.

## Terms

- A *corner* of a stroke is a turn of more than 35°, or an end if the stroke is open. Repeating a
  point doesn't hide one.
- A stroke is *sampled* at its corners, and at evenly spaced *plain points* between them. Their
  *spacing* is 1.2 mm at the detail *Fine*, 2 mm at *Medium* and 4 mm at *By hand*.
- The depth step is *Exact*, 2 mm or 5 mm. A point's *stepped depth* is its depth after rounding.
- A *nick* is an arc with a radius of 0.1 mm, for a point at the plate's surface.
- The *settings* are the detail and the depth step, and *etching* is working out a drawing's arcs.
- A *patch* is one of the squares that the plate is divided into. It has room for ten points.
- The candle's *bearing* is its direction from the plate, up to 40° to either side. It's treated as
  far away, so the whole plate has one bearing.

## What's proved and what's only tested

A proof covers every input, and a test only some. The proofs start from the strokes as they're
saved. Making a stroke from a drag is only tested, and so is all that the page shows.

| Subject | Proved | Only tested |
|-|-|-|
| [Arcs](#each-sampled-point-has-exactly-one-arc) | Each point has one arc, or is counted. | Where the points are. |
| [Depth steps](#no-points-depth-moves-by-more-than-half-a-step) | Each depth goes to the nearest step. | The drawing doesn't change. |
| [Glints](#a-glint-appears-only-on-a-scratch) | A glint is on a scratch. | The pixels. |
| [Trimming](#arcs-are-trimmed-for-the-angles-at-which-a-nearer-solid-should-hide-them) | An arc is cut just where it's found to be hidden. | Finding what a solid covers. |
| [Crowding](#crowded-areas-lose-plain-points-before-they-lose-corners) | Plain points go before corners. | The exact distances. |
| [Favor](#other-strokes-thin-out-before-a-favored-one-does-though-corners-still-come-first) | Other strokes give way first. | How equals share the room. |
| [Crashes](#no-drawing-can-crash-the-etching) | Etching ends, and can't crash. | The rest of the page. |
| [Printing](#the-rules-for-printing) | Each arc is on one sheet, and stepped radii never shrink. | The ink and its true size. |
| [Drawing](#the-rules-for-drawing) | An edit changes only its own stroke. | The pen, the sliders and Undo. |
| [Saving](#the-rules-for-saving-and-sharing) | A drawing is replaced only after a check. | That check, reloads and links. |

## The rules for the plate

### Each sampled point has exactly one arc

- *Proved:* Every point that's sampled from any stroke has one arc, unless it's always hidden or is
  crowded out, and both of those are counted. There are no other arcs, none is empty, and no two
  have the same place and depth. Every stroke is sampled, with all its corners.
- *Only tested:* Plain points lie on their stroke and are evenly spaced. The page rightly finds
  which turns are corners, and a stroke's depth at each place.

### No point's depth moves by more than half a step

The plate, the glints, the tally and the template all use stepped depths.

- *Proved:* Each point keeps its place, and its depth, in whole tenths of a millimeter, goes to the
  nearest multiple of the step. A half goes away from the plate, and zero becomes a nick. At
  *Exact*, no depth moves.
- *Only tested:* The drawing doesn't change, so going back to *Exact* gives the arcs and sheets that
  you had. The sliders, their readings, the list of strokes, picking and the side view go by the
  depths as drawn. Where a flat stroke's editor gives its radius, it adds what the step makes of
  that.

### A glint appears only on a scratch

- *Proved:* An arc has one glint when the candle's bearing falls on a piece of it that's scratched,
  and otherwise has none. The painter traces every piece of every arc from end to end, and no other
  part of it. It traces a bright core for each glint, which stays within one piece.
- *Only tested:* A glint lies on its circle, where that runs square to the light. The traced pieces
  and the glow come out at the right pixels, and are kept up to date.

### Arcs are trimmed for the angles at which a nearer solid should hide them

A solid hides a point only if it's more than half a millimeter nearer, going by the depths as drawn.
Arcs also stop 0.4 mm short of the plate's edge, to the nearest degree. Trimming may leave an arc in
several pieces.

With a depth step, an arc is cut by where its stepped glint is. A solid whose whole outline goes to
one step covers what it would from that depth, which for nicks is the surface itself. Any other
solid covers what it does at *Exact*.

- *Proved:* At each whole degree of the candle's travel, an arc is cut away exactly when its glint
  is found to be behind a nearer solid, or at the plate's edge. No solid is overlooked, and nor is
  any side of one. A depth step never changes which solids are found to be nearer than a point.
- *Only tested:* The page rightly finds which solids are nearer, what they cover and where the edge
  is. No solid hides its own outline.

### Crowded areas lose plain points before they lose corners

- *Proved:* A corner is lost only to a corner with the same place and stepped depth, or to a patch
  full of corners. A plain point is lost only to a full patch, or to a point that's less than half
  the spacing away across, down and in stepped depth. No patch is overfull, or over four spacings
  wide or high. A point that's always hidden never costs another its place.
- *Only tested:* Lines thin out evenly. Of two corners that come to the same arc, a favored stroke's
  keeps it, or else the one that's drawn nearer. The proof doesn't say how many points fill a patch,
  just where one ends, or just how near is too near, so tests do.

### Other strokes thin out before a favored one does, though corners still come first

At any settings, the room goes to favored corners, then to other corners, then to favored plain
points, and last to other plain points, even if those are nearer. Favor makes no more room.

- *Proved:* A favored stroke loses a plain point only to corners and to favored strokes' points, and
  a corner only to favored strokes' corners. Favor doesn't change the points that are sampled from a
  stroke. All that's proved above holds whichever strokes are favored.
- *Only tested:* Favored strokes share the room among themselves as the rest do, so favoring every
  stroke is the same as favoring none. Favor changes no arc in a patch where nothing is crowded out,
  and a solid hides a favored stroke like any other. The switch is saved and shared with its stroke,
  and changing it is one Undo step. It's off for a new stroke, in the examples, and in older
  drawings and links. The list marks a favored stroke with a crown, which a screen reader calls
  "favored".

### No drawing can crash the etching

It's proved that etching always ends, and that neither it, finding the glints, sharing arcs among
sheets, nor writing or reading a link can crash. Nothing is proved about time or memory. Elsewhere a
crash isn't ruled out, and indexes and ranges are checked as the page runs.

## The rules for printing

### The template has every scratch once, and its crosses have room

At *Exact*, a sheet mixes radii, and each cross has its radius beside it as a label. With a depth
step, the crosses have no labels.

- *Proved:* Each arc is on exactly one sheet, and no sheet is blank. Any two crosses on a sheet are
  at least 6.6 mm apart across or 2.8 mm apart down, or with a depth step, 2 mm apart across or
  down. The path that's written for an arc includes each of its pieces.
- *Only tested:* The numbers in that path are right, and the page prints every sheet with all its
  arcs at true size. Arcs and crosses are inked, with no label over them, and on Planet's first
  sheet they and the labels are dark on white. Marks stay on the paper and clear of the captions.
  The longest label fits in its room, though in DejaVu Sans, a wide font, it's 0.1 mm over.

### With a depth step, you never return to an earlier compass setting

Nicks come first, and then the radii from smallest to largest, with arcs above and below the plate
together. A sheet's heading gives its radius, with a gauge to set the compass on. Nicks have no
gauge, and don't count as a compass setting.

- *Proved:* All the arcs on a sheet have one radius, and no arc is smaller than one on an earlier
  sheet.
- *Only tested:* Each arc goes on the first sheet where it fits, and the page shows the sheets in
  order, with a true summary and instructions. Each heading and gauge gives its sheet's radius, and
  stays clear of the crosses and arcs.

## The rules for drawing

Only the first of these has a proof. The rest are only tested.

**An edit changes only its own stroke.** It's proved that adding or replacing a stroke leaves the
others as they were, that only a full plate refuses one, and that a moved stroke keeps its shape and
goes as far as it's asked to, if there's room. That the controls pick the right stroke and pass it
on is only tested, and so are deleting, gestures, Undo and the layout.

**A click picks the nearest line within 3.5 mm,** even a hidden one, or else the solid that's in
front there.

**A pen stroke stays within 1 mm of where you drew,** away from the plate's edges. Nothing is left
out but the part of a loop that runs past its start.

**The pen makes corners where you turn sharply, and not at the steps of a pixel.** A turn is sharp
if it's over 40°, measured between the pen's trail 3 mm before it and 3 mm after, and sticks out by
more than 0.9 mm. Its tip is kept as it was drawn, and the rest of the trail is smoothed. Straight
runs, and curves with a radius of 10 mm or more, get no corners, in pointer moves of any size up to
4 mm. A turn of 75° or more, between runs of 6 mm or more, is one corner.

**A pen stroke that comes back to its start is a loop.** It has to have been more than 8 mm from its
start. If it then ends within 4 mm of the start, it's a loop with nothing dropped. Otherwise it's a
loop if it comes back to within 4 mm of the start, and from there on stays within 4 mm of its own
first 20 mm. Those are measured in moves of at least 1 mm, so that a shaky hand doesn't use them up.
Whatever follows the closest point of that return is dropped, so a figure of eight that crossed its
start earlier keeps both halves. But if the loop that's left would fit between two parallel lines
5 mm apart, at any angle, the stroke stays open and whole, as a narrow W or p does.

**Turn and Tip show the lean that a stroke really has,** to the nearest percent. A stroke leans less
than they ask if it would otherwise reach more than 40 mm from the plate, and they then add
"(limit)". They stay as they were set, so the lean comes back when there's room. A slider at zero
reads "flat", and so does one that has nothing to lean: *Tip* on a level line, *Turn* on an upright
one, and both on a dot. On a slanting line the two leans add up, and may cancel.

**Scrolling doesn't change your drawing.** A swipe that scrolls the page from the slider *Draw at*,
*Depth*, *Turn* or *Tip* leaves it as it was, saves nothing and adds no Undo step, though the slider
follows the finger until the scroll begins. A tap on the track or a sideways drag sets it. During a
drag on the plate, the wheel doesn't scroll there.

## The rules for saving and sharing

### Your own drawing isn't replaced without a question

Only one drawing is saved, so the page asks before a link, an example or a blank plate replaces your
own. To keep yours, choose *Keep mine* and then *Copy link*.

- *Proved:* Another drawing is opened only after one check has allowed it. Neither it nor its
  settings are saved until it's been etched.
- *Only tested:* That check asks you whenever your own work is on the plate, and heeds your answer.
  You can get your drawing back from its link, or with Undo for as long as that lasts.

### A reload or a link gives the same arcs and sheets

All of this section is only tested, and a slider's drag has one [exception](#saving-and-sharing).

The settings are saved, and all tabs share them. A detail that's missing or can't be read is *Fine*,
and such a depth step is *Exact*. Changing either is no Undo step, even when a link does it, and
doesn't end Undo in another tab.

A link brings its settings along with its drawing, and *Keep mine* or a damaged link changes none of
them. An older link that has a detail and no depth step sets *Exact*. The oldest links have neither,
and leave both as they are, as an example or a blank plate does.

## Limits

The page has only been tried in Chromium, and touch has only been emulated. Nobody has tried it with
a screen reader, or with a real phone, stylus or printer.

### Drawing

- A plate holds 100 strokes. With that many large solid stars, an edit takes about half a second,
  and with that many solid scribbles, five or six seconds.
- A stroke holds 400 points, which is 399 straight passes of shading, or about 2 m of curves with a
  radius of 30 mm. When it can hold no more, it ends there as if you'd lifted the pen, the page says
  so, and the rest of that drag draws nothing.
- Undo ends at a reload, after 100 steps, or when another tab changes the drawing.
- Drawing and moving a stroke need a pointer.
- While the candle is off center, a strip along one side of the plate can't be drawn in. It's 10 mm
  wide at 40° and 15 mm above.
- Pixels blur the pen's gentler turns. Nearly all turns of 50° are corners, most of 45°, and about
  half of 40°. Bumps under 1 mm may be smoothed away, and of two sharp turns within 2 mm of each
  other, one may be blunted.
- A curve may get corners if its radius is under 10 mm, or if it's so quick that the pointer's own
  moves turn by about 40°.
- The pen's rule for corners takes a pixel of under 0.6 mm, as in a window of 568 by 320. Near that
  size, about one stroke in 10,000 still gets a stray corner, and in a smaller window more do.
- A pen stroke that ends up to 4 mm past its start doubles back to close, which makes two corners.
- A line of corners, such as a tight zigzag, breaks into dashes where it's crowded.
- A point that only peeps out from behind a solid takes as much room as any other. So a stroke
  that's mostly hidden can leave holes in one that's in front, if it's favored or has many corners.
  At *By hand*, one such small star can leave a hole of 16 to 20 mm, even in a favored line.
- A glint's glow spreads beyond its scratch, and its core's rounded tip does by 0.15 mm.
- Escape doesn't cancel a slider's drag, but saves it. Undo takes it back.
- A double click with *Erase* can remove two strokes.
- A hand that's resting on the plate blocks a stylus, and leaves a dot when it's lifted.
- The key `]` does nothing when it's typed with AltGr or Option, as on a German keyboard.
- In a high-contrast theme, the candle and the marks for solid strokes don't show, and the chosen
  stroke's name can't be read.
- On a small phone that's held sideways, the plate leaves only a sliver of screen for the controls.

### Saving and sharing

- A slider that's dragged away and back can leave a change on screen that a reload loses, such as
  9.8 mm becoming 10.
- A link with a very heavy drawing isn't refused. One that's made for the purpose can need over a
  gigabyte, and freeze its tab for minutes or longer. Closing that tab leaves your own drawing and
  settings as they were.
- A heavy link that does finish is saved, and can then add 20 seconds to every visit.

### Printing

- Nobody has yet scratched a real plate from the template. On one, how deep the figure looks also
  depends on how steeply the light falls.
- Printing in landscape splits the sheets across pages.
- Favoring only some strokes can move an arc to another sheet, even if it changes no arc. So print
  the whole template afresh.
- A nick that a solid hides for only some of the candle's travel is printed like any other, since
  it's too small to leave a gap in.
- On a phone, the template opens partway down, below its instructions.

## The code

    stet prove --thorough
    stet test --thorough --scripts  # the page tests need Chromium, and the script needs Python
    stet release                    # writes the site to site/dist

The code is in `site/src`, and each file's tests and styles are beside it.

| Subject | Files |
|-|-|
| Etching | `plate` does it, and lists its claims under the rules above. `plate_rules` spells them out. |
| Arcs and depth steps | `settings`, `sampling`, `depth_steps`, `arcs`, `light`, `geometry` |
| Trimming | `arcs`, `solids`, `region`, with whole plates in `trimming.tests` |
| Crowding and Favor | `candidates`, `crowding`, `crowding_proofs`, with Favor in `favor.tests` |
| Glints | `plate`, `paint`, `stage`, `candle` |
| Printing | `template`, `sheet_view`, `printing` |
| Drawing | `drawing`, `examples`, `hand`, `shapes`, `steadying`, `loops`, `sight`, `overlay` |
| Saving and sharing | `studio`, `link`, `sharing`, `toolbar` |
| The rest of the page | `app`, `tools`, `strokes`, `slider`, `side_view`, `commands`, `help`, `wording` |
| What the tests share | `helpers.tests`, `page_helpers.tests`, `old_links.tests` |

The one script, `test/printed_ink.py`, reads the ink's color from a picture, which a page test can't
do.

The page uses Stet's look, icons, dialogs, menus, toasts, tooltips, shortcuts and undo. It leaves
out extra/sortable, since depth and not order decides what's in front, and extra/data_table, since
the strokes are a short list to pick from. It leaves out extra/zoomable and extra/gestures because a
drag on the plate has to draw, and the whole plate is always in view.
