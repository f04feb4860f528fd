import widgets/toasts
import widgets/tooltips

import ./stage { Stage }
import ./strokes { Strokes }
import ./toolbar { Toolbar }
import ./tools { Tools }

view Page() {
  <div class="app dark">
    <Toolbar/>
    <Stage/>
    <Tools/>
    <Strokes/>
    <toasts.ToastList/>
    <tooltips.Tooltips/>
  </div>
}
