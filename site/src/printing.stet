// The dialog that explains the compass template, shows its sheets and prints them.
import icons { Icon }
import widgets/dialog

import ./geometry { in_mm, plate_height, plate_width }
import ./sheet_view { SheetView }
import ./studio
import ./template { Template }
import ./tools { DetailChoice, StepChoice }
import ./wording

pub view TemplateDialog(on.close) {
  live template = Template(studio.etched)

  <dialog.Dialog class="template" aria-label="Compass template" on.close={on.close()}>
    <div class="guide">
      <h2>"Scratch it by hand"</h2>
      <Instructions template={@template}/>
      <div class="foot">
        <p class="summary" role="status">
          if @template.sheets.is_empty() {
            "There's nothing to scratch yet. Draw on the plate first."
          } else {
            {wording.summary(@template)}
          }
        </p>
        <div class="controls">
          <DetailChoice/>
          <StepChoice/>
          <div class="row">
            <button
              class="primary"
              disabled={@template.sheets.is_empty()}
              on.click={Window.print()}
            >
              <Icon name={icons.printer}/>"Print"
            </button>
            <button on.click={on.close()}>"Close"</button>
          </div>
        </div>
      </div>
    </div>
    <div class="sheets" tabindex="0" role="group" aria-label="Sheets">
      for i, sheet in @template.sheets key i {
        <SheetView sheet={sheet} number={i + 1} total={@template.sheets.size}/>
      }
    </div>
  </dialog.Dialog>
}

view Instructions(template: Template) {
  <p>
    if template.is_all_nicks() {
      "You need a steel point"
    } else {
      "You need a compass with two steel points"
    }
    ", and a piece of clear acrylic or shiny metal that's "
    "{in_mm(plate_width)} by {in_mm(plate_height)} mm."
  </p>
  <ol>
    <li>"Print at 100%, and check the bar at the foot of a sheet with a ruler."</li>
    <li>
      "Tape the acrylic over a sheet's rectangle. For metal, lay the sheet on top and prick the "
      if template.is_all_nicks() {
        "crosses through."
      } else {
        "crosses and the arcs' ends through. If a cross is off the plate, put a scrap under it."
      }
    </li>
    if template.has_labels {
      <li>
        "Set one point on a cross, open the compass to the millimeters beside it, and swing lightly "
        "along its arc. Leave the gaps, which are where a solid shape hides it."
      </li>
      <li>
        "Where the number is under 2, just make a tiny nick. Do every sheet on the same plate."
      </li>
    } else {
      <li>
        "Do every sheet on the same plate, in order."
        if template.has_nicks() { " On a sheet of nicks, just make a tiny nick at each cross." }
      </li>
      if not template.is_all_nicks() {
        <li>
          "When a heading gives a new radius, set the compass on the gauge under it. Put one point "
          "on each cross, and swing lightly along its arc. Leave the gaps, which are where a solid "
          "shape hides it."
        </li>
      }
    }
    <li>
      "Put it on something black, with one small light beyond its top edge, and move the light or "
      "your head from side to side."
    </li>
  </ol>
  if template.has_labels {
    <p>"Depth steps saves resetting the compass, by giving each sheet just one radius."</p>
  }
}
