// Keeps the address and the open mission in step.
import browser
import router
import widgets/toasts
import ./desk
import ./link
import ./outlining

// The fragment that the page last wrote or opened, so that it isn't taken for a new link.
var known_fragment = ""

task open_links {
  restart on router.fragment()

  if router.fragment() == @known_fragment { return }
  @known_fragment = router.fragment()
  if not @known_fragment.is_empty() and link.read(@known_fragment) is none {
    return toasts.show("That link is damaged, so it wasn't opened.", kind: :error)
  }

  outlining.interrupt()
  desk.open(desk.opened_by(@known_fragment))
}

task keep_address {
  restart on desk.current, router.fragment()

  // A drag makes many changes a second, and only the last one matters.
  await sleep(200ms)
  if desk.opened_by(router.fragment()) != desk.current { write_address() }
}

// A reload shows what the page shows, unless the address is about to be written.
tested claim keep_address.running or desk.opened_by(router.fragment()) == desk.current

fn write_address() {
  @known_fragment = link.write(desk.current)
  router.replace("#{@known_fragment}")
}

pub action copy_link() {
  skip if running

  write_address()
  if await Clipboard.write("{window.origin}{router.url}") {
    toasts.show("Copied a link to this area and these scenes.", kind: :success)
  } else {
    toasts.show("This browser wouldn't copy. The link is in the address bar.", kind: :warning)
  }
}
