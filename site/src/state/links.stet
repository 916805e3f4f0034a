// Sharing a design by a link.
import browser
import router
import widgets/toasts
import ../rules/sharing
import ./editor

task open_link {
  code = router.query("design") else return
  if sharing.decode(code) is some(shared) {
    editor.open(shared)
  } else {
    toasts.show("That link doesn't hold a design that can be read.", kind: :error)
  }

  // With the code left in the address, a reload would open the link's design again.
  router.replace(Href.on_this_site(window.location.pathname) else "./")
}

pub action copy_link() {
  skip if running

  page = "{window.location.origin}{window.location.pathname}"
  if await Clipboard.write("{page}?design={sharing.encode(editor.design)}") {
    toasts.show("Copied a link to this design.", kind: :success)
  } else {
    toasts.show("This browser wouldn't copy the link.", kind: :error)
  }
}
