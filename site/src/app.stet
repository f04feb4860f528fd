import widgets/toasts
import widgets/tooltips

import ./stage { Stage }
import ./toolbar { Toolbar }
import ./tools { Tools }

view Page() {
  <div class="app dark">
    <Toolbar/>
    <Stage/>
    <Tools/>
    <toasts.ToastList/>
    <tooltips.Tooltips/>
  </div>
}
