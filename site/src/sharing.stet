// Copies a link to the drawing and its settings, and opens one that someone has sent. They're in
// the link's fragment, so they're never sent to a server.
import browser
import router
import widgets/toasts

import ./link
import ./studio

// A page test can't make its browser refuse the clipboard, but it can provide a port in its place.
pub port Copier {
  write(text: Str) within forever -> copied | refused
}

pub data BrowserCopier {}

pub BrowserCopier is Copier {
  fn write(self, text: Str) -> Copier.write {
    if await Clipboard.write(text) { :copied } else { :refused }
  }
}

pub action copy_link() {
  skip if running

  fragment = link.pack(studio.artwork, studio.settings)
  address = "{window.location.origin}{window.location.pathname}#{fragment}"
  if await Copier.write(address) is :copied {
    toasts.show("A link to this drawing has been copied.", kind: :success)
  } else {
    toasts.show("This browser wouldn't copy the link.", kind: :error)
  }
}

task open_link {
  restart on router.url

  if router.fragment().is_empty() { return }
  if link.unpack(router.fragment()) is some((shared, settings)) {
    if await studio.may_open(shared, "Open the shared drawing?", "Open it") {
      studio.open(shared, its_settings: settings)
    }
  } else {
    toasts.show("That link is damaged, or has been cut short.", kind: :error)
  }

  // Otherwise a reload would open the link again, over any changes.
  router.replace("/")
}
