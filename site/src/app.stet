import widgets/toasts
import widgets/tooltips

import ./printing { TemplateDialog }
import ./stage { Stage }
import ./strokes { Strokes }
import ./toolbar { Toolbar }
import ./tools { Tools }

var shows_template = false

view Page() {
  <div class="app dark">
    <Toolbar on.template={@shows_template = true}/>
    <Stage/>
    <Tools/>
    <Strokes/>
    if @shows_template { <TemplateDialog on.close={@shows_template = false}/> }
    <toasts.ToastList/>
    <tooltips.Tooltips/>
  </div>
}
