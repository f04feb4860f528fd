// The bar along the top, with what can be done to the whole drawing.
import icons { Icon }
import widgets/menus

import ./commands
import ./drawing { Drawing }
import ./examples { Example }
import ./sharing
import ./studio

action offer(other: Drawing, question: Text, accept: Text) {
  skip if running

  if await studio.may_open(other, question, accept) { studio.open(other) }
}

pub view Toolbar() {
  <header>
    <h1>"Glints Scratched in Gold"</h1>
    <div class="actions">
      <History/>
      <button class="ghost" on.click={offer(Drawing {}, "Start a blank plate?", "Start afresh")}>
        <Icon name={icons.file}/><span>"Blank plate"</span>
      </button>
      <menus.Menu class="ghost">
        view label() { <Icon name={icons.sparkles}/><span>"Examples"</span> }
        for example in Example.all {
          <menus.MenuItem on.click={offer(example.drawing(), "Open “{example.title}”?", "Open it")}>
            {example.title}
          </menus.MenuItem>
        }
      </menus.Menu>
      <button class="ghost" on.click={sharing.copy_link()}>
        <Icon name={icons.link}/><span>"Copy link"</span>
      </button>
      <button class="ghost" on.click={commands.show(:help)}>
        <Icon name={icons.lightbulb}/><span>"How it works"</span>
      </button>
      <button class="primary" on.click={commands.show(:template)}>
        <Icon name={icons.drafting_compass}/><span>"Compass template"</span>
      </button>
    </div>
  </header>
}

view History() {
  <button class="ghost" disabled={not studio.can_undo} on.click={studio.step_back()}>
    <Icon name={icons.undo_2}/><span>"Undo"</span>
  </button>
  <button class="ghost" disabled={not studio.can_redo} on.click={studio.step_forward()}>
    <Icon name={icons.redo_2}/><span>"Redo"</span>
  </button>
}
