// Strokes that are drawn on a gold plate become circular scratches, whose glints show the drawing
// in depth.
import widgets/dialog
import widgets/toasts
import widgets/tooltips

import ./commands
import ./help { HelpDialog }
import ./printing { TemplateDialog }
import ./sharing { BrowserCopier, Copier }
import ./stage { Stage }
import ./strokes { Strokes }
import ./studio
import ./toolbar { Toolbar }
import ./tools { Tools }

with Copier = BrowserCopier {}

// Nothing replaces the drawing without leave, whichever control it comes from.
claim before studio.open(other, _) { studio.may_open(other, _, _) returned true }

view Page() {
  <div class="app dark" on.keydown={commands.hear(event)}>
    <Toolbar/>
    <Stage/>
    <Tools/>
    <Strokes/>
    match commands.dialog {
      some(:help) => <HelpDialog on.close={commands.show(none)}/>
      some(:template) => <TemplateDialog on.close={commands.show(none)}/>
      none => {}
    }
    <dialog.ConfirmDialog/>
    <toasts.ToastList/>
    <tooltips.Tooltips/>
  </div>
}
