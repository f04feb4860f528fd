# Glints Scratched in Gold

Draw on a gold plate, and each stroke becomes a field of fine circular scratches. Their glints form
your drawing, which floats above or below the plate and turns as a candle moves.

It's written in Stet, whose pages are experimental. It has only been tried in Chromium.

    stet run --watch                # serves it at http://127.0.0.1:8080
    stet prove --thorough
    stet test --thorough --scripts  # the page tests need Chromium
    stet release                    # writes the site to site/dist

## Using it

- **Draw** with the pen or a shape, on a blank plate or over an example.
- **Give each stroke a depth,** from 30 mm below the plate to 30 mm above. That's the radius of its
  arcs. *Turn* and *Tip* lean a stroke, and *Solid* makes it hide what's behind it.
- **Drag the candle,** or let it sway. It waits while you draw.
- **Compass template** prints the arcs at true size, for a plate of 160 by 120 mm. Choose *By hand*
  for fewer of them. Nobody has yet scratched a real plate from it.
- The drawing is saved in your browser, and **Copy link** puts it in an address to send to someone.
  **How it works** explains the illusion, and lists the keys.

## The rules

**Each sampled point has exactly one arc.** It's proved that every point that survives crowding gets
one arc, and that there are no others. Trimming may leave an arc in pieces, or leave nothing of it,
and the line under the plate counts that point as "always hidden". Choosing the points along a
stroke, and deciding which are corners, are only tested. (`plate.stet`)

**A glint appears only on a scratch.** It's proved that an arc has one glint when the candle's
bearing falls on a piece of it that's scratched, and otherwise has none. That the glint lies on the
circle, where that runs square to the light, is only tested, and so is the painting. A glint's glow
does spread beyond its scratch. (`plate.stet`, `arcs.stet`)

**Arcs are trimmed for the angles at which a nearer solid should hide them.** It's proved that, for
each whole degree of the candle's travel, an arc is cut away exactly when a solid is found to be
nearer and to cover the glint, or the glint would be at the plate's edge. The geometry that finds
those things is only tested, against a model that works another way. Its fast test for the inside of
a shape is proved to agree with a plain one. (`arcs.stet`, `solids.stet`, `region.stet`)

**Crowded areas lose plain points before they lose corners.** The plate is divided into patches,
each with room for ten points. It's proved that no patch is overfull, that a point is lost only to a
full patch or to another point right beside it, and that a patch that has lost a corner has no plain
point left. Which patch a point is in, what counts as right beside it, and that lines thin out
evenly are only tested. (`crowding.stet`)

**The template has every scratch once.** It's proved that each arc that has any length is on exactly
one sheet, and that each pair of needle marks on a sheet has passed a check for room. That check,
and drawing the sheets at true size, are only tested. (`template.stet`)

The proofs are about calls that return, and don't rule out a panic. Gestures, Undo, saving, links
and the layout are only tested.

## What the brief left open

- The candle is treated as far away, so it has one bearing from the whole plate, up to 40° to either
  side. On a real plate, how deep the figure looks also depends on how steeply the light falls.
- A solid hides a point only if it's more than half a millimeter nearer.
- A corner is a turn of more than 35°, or the end of an open stroke.
- Crowding comes before trimming, so a hidden point takes up room in its patch.
- A stroke leans less than its sliders say if it would otherwise reach more than 40 mm from the
  plate. A point that's exactly at the surface gets a radius of 0.1 mm.
- A plate holds 100 strokes. With that many large solids, an edit takes most of a second.

## The code

It's all in `site/src`, with each file's tests and styles beside it.

| Part | Files |
|-|-|
| From strokes to glints | `geometry`, `drawing`, `sampling`, `crowding`, `light`, `region`, `solids`, `arcs`, `plate` |
| Other plain functions | `shapes`, `sight`, `template`, `link`, `examples`, `wording` |
| State | `studio`, `hand`, `candle`, `commands`, `sharing` |
| What's shown | `app`, `stage`, `paint`, `overlay`, `toolbar`, `tools`, `strokes`, `side_view`, `slider`, `printing`, `sheet_view`, `help` |

The page uses Stet's look, icons, dialogs, menus, toasts, tooltips, shortcuts and undo. It leaves out
extra/sortable, since depth and not order decides what's in front, and extra/data_table, since the
strokes are a short list to pick from. It leaves out extra/zoomable and extra/gestures because a
drag on the plate has to draw, and the whole plate is always in view.
