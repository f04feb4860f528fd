// The dialog that explains the compass template, shows its sheets and prints them.
import icons { Icon }
import widgets/dialog

import ./geometry { in_mm, plate_height, plate_width }
import ./sheet_view { SheetView }
import ./studio
import ./template
import ./tools { DetailChoice, StepChoice }

pub view TemplateDialog(on.close) {
  live sheets = template.sheets(studio.etched)
  live arc_count = @sheets.sum(sheet => sheet.arcs.size)

  <dialog.Dialog class="template" aria-label="Compass template" on.close={on.close()}>
    <div class="guide">
      <h2>"Scratch it by hand"</h2>
      <Steps/>
      <p class="summary" role="status">
        if @sheets.is_empty() {
          "There's nothing to scratch yet. Draw on the plate first."
        } else {
          "{@arc_count.with_noun("arc", "arcs")} on {@sheets.size.with_noun("sheet", "sheets")}"
        }
      </p>
      <div class="controls">
        <DetailChoice/>
        <StepChoice/>
        <div class="row">
          <button class="primary" disabled={@sheets.is_empty()} on.click={Window.print()}>
            <Icon name={icons.printer}/>"Print"
          </button>
          <button on.click={on.close()}>"Close"</button>
        </div>
      </div>
    </div>
    <div class="sheets" tabindex="0" role="group" aria-label="Sheets">
      for i, sheet in @sheets key i {
        <SheetView sheet={sheet} number={i + 1} total={@sheets.size}/>
      }
    </div>
  </dialog.Dialog>
}

view Steps() {
  <p>
    "You need a compass with two steel points, and a piece of clear acrylic or shiny metal that's "
    "{in_mm(plate_width)} by {in_mm(plate_height)} mm."
  </p>
  <ol>
    <li>"Print at 100%, and check the bar at the foot of a sheet with a ruler."</li>
    <li>
      "Tape the acrylic over a sheet's rectangle. For metal, lay the sheet on top and prick the "
      "crosses and the arcs' ends through. If a cross is off the plate, put a scrap under it."
    </li>
    <li>
      "Set one point on a cross, open the compass to the millimeters beside it, and swing lightly "
      "along its arc. Leave the gaps, which are where a solid shape hides it."
    </li>
    <li>"Where the number is under 2, just make a tiny nick. Do every sheet on the same plate."</li>
    <li>
      "Put it on something black, with one small light beyond its top edge, and move the light or "
      "your head from side to side."
    </li>
  </ol>
}
