// The bar along the top, with what can be done to the whole drawing.
import icons { Icon }
import widgets/menus

import ./commands
import ./drawing { Drawing }
import ./examples { Example }
import ./sharing
import ./studio

pub view Toolbar() {
  <header>
    <h1>"Glints Scratched in Gold"</h1>
    <button
      class="ghost icon"
      aria-label="Undo"
      data-tip="Undo"
      disabled={not studio.can_undo}
      on.click={studio.step_back()}
    >
      <Icon name={icons.undo_2}/>
    </button>
    <button
      class="ghost icon"
      aria-label="Redo"
      data-tip="Redo"
      disabled={not studio.can_redo}
      on.click={studio.step_forward()}
    >
      <Icon name={icons.redo_2}/>
    </button>
    <button class="ghost" on.click={studio.open(Drawing {})}>
      <Icon name={icons.file}/>"Blank plate"
    </button>
    <menus.Menu class="ghost">
      view label() { <Icon name={icons.sparkles}/>"Examples" }
      for example in Example.all {
        <menus.MenuItem on.click={studio.open(example.drawing())}>{example.title}</menus.MenuItem>
      }
    </menus.Menu>
    <button class="ghost" on.click={sharing.copy_link()}>
      <Icon name={icons.link}/>"Copy link"
    </button>
    <button class="ghost" on.click={commands.show(:help)}>
      <Icon name={icons.lightbulb}/>"How it works"
    </button>
    <button class="primary" on.click={commands.show(:template)}>
      <Icon name={icons.drafting_compass}/>"Compass template"
    </button>
  </header>
}
