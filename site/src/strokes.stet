// The panel that lists the strokes, and edits the one that's selected.
import browser
import icons { Icon }

import ./drawing { Stroke, max_stroke_depth }
import ./geometry { per_mm }
import ./slider { Slider }
import ./studio
import ./wording

pub view Strokes() {
  <aside class="panel strokes" aria-label="Strokes">
    <section class="listing">
      <h2>"Strokes"</h2>
      if studio.artwork.strokes.is_empty() {
        <p class="muted">"There are none yet."</p>
      } else {
        <ul id="stroke-list">
          for i, stroke in studio.artwork.strokes key i { <Row index={i} stroke={stroke}/> }
        </ul>
      }
    </section>
    <section class="editor" tabindex="-1">
      if studio.selected_stroke is some(stroke) {
        <Editor stroke={stroke}/>
      } else {
        <h2>"Depth"</h2>
        <p class="muted">"Draw a stroke or choose one from the list, and set its depth here."</p>
        <p class="muted">"The larger its arcs, the farther it floats from the plate."</p>
      }
    </section>
  </aside>
}

// A stroke that's drawn or picked on the plate may be far down the list. Only the list is scrolled,
// since on a phone, scrolling the page would take the plate from under the finger.
task show_selected {
  restart on studio.selected

  await next_draw()
  row = document.query_selector("#stroke-list [aria-pressed=true]") else return
  list = document.element("ul#stroke-list")
  (inner, outer) = (row.get_bounding_client_rect(), list.get_bounding_client_rect())
  list.scroll_top += min(inner.top - outer.top, 0.0) + max(inner.bottom - outer.bottom, 0.0)
}

view Row(index: Int, stroke: Stroke) {
  live is_selected = studio.selected == index

  <li>
    <button
      class="plain"
      aria-pressed={@is_selected}
      on.click={studio.select(if @is_selected { none } else { index })}
    >
      <span class="swatch" class.solid={stroke.is_solid} aria-hidden="true"></span>
      <span class="name">{stroke.name}</span>
      if stroke.is_favored {
        <span class="favored" role="img" aria-label="favored"><Icon name={icons.crown}/></span>
      }
      <small class="muted">{wording.depth(stroke.depth)}</small>
    </button>
  </li>
}

view Editor(stroke: Stroke) {
  live range = stroke.depth_range()

  <h2>{stroke.name}</h2>
  <Slider
    label="Depth"
    reading={wording.depth(stroke.depth)}
    limit={max_stroke_depth}
    step={per_mm}
    setting={stroke.depth}
    on.slide={studio.try_out(it => it.depth = value)}
    on.settle={studio.settle()}
  />
  <Slider
    label="Turn"
    reading={wording.turn(stroke)}
    limit={100}
    step={2}
    setting={stroke.lean_across}
    on.slide={studio.try_out(it => it.lean_across = value)}
    on.settle={studio.settle()}
  />
  <Slider
    label="Tip"
    reading={wording.tip(stroke)}
    limit={100}
    step={2}
    setting={stroke.lean_down}
    on.slide={studio.try_out(it => it.lean_down = value)}
    on.settle={studio.settle()}
  />
  <p class="extent muted">{wording.extent(@range.0, @range.1, studio.settings.step)}</p>

  // Delete may wrap to the line below the switches, where a tip would cover it.
  <div class="row">
    <label data-tip="A solid shape hides what's behind it" data-tip-side="top">
      <input
        type="checkbox"
        role="switch"
        checked={stroke.is_solid}
        disabled={not stroke.can_be_solid()}
        on.change={
          studio.try_out(it => it.is_solid = checked)
          studio.settle()
        }
      />
      "Solid"
    </label>
    <label data-tip="Other strokes thin out first" data-tip-side="top">
      <input
        type="checkbox"
        role="switch"
        checked={stroke.is_favored}
        on.change={
          studio.try_out(it => it.is_favored = checked)
          studio.settle()
        }
      />
      "Favor"
    </label>
    <button class="ghost end" on.click={studio.delete_selected()}>
      <Icon name={icons.trash_2}/>"Delete"
    </button>
  </div>
}
