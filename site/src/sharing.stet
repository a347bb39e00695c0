// Keeps the address in step with the mission and the task that are open.
import browser
import router
import widgets/toasts
import ./desk
import ./link
import ./outlining
import ./views/showing

// The fragment that the page last wrote or opened, so that it isn't taken for a new link.
var known_fragment = ""

live task_name: Text? = if desk.subject is :task(open) { open.name() } else { none }

task open_links {
  restart on router.fragment()

  if router.fragment() == @known_fragment { return }
  @known_fragment = router.fragment()
  if not @known_fragment.is_empty() and link.read(@known_fragment) is none {
    return toasts.show("That link is damaged, so it wasn't opened.", kind: :error)
  }

  outlining.interrupt()
  desk.open(desk.opened_by(@known_fragment))
  if link.task_in(@known_fragment) is some(name) { showing.show_task(name) }
}

task keep_address {
  restart on desk.current, @task_name, router.fragment()

  // A drag makes many changes a second, and only the last one matters.
  await sleep(200ms)
  if not opens_this_page(router.fragment()) { write_address() }
}

// A reload shows what the page shows, unless the address is about to be written.
tested claim keep_address.running or opens_this_page(router.fragment())

fn opens_this_page(fragment: Str) -> Bool {
  task = if link.read(fragment) is none { none } else { link.task_in(fragment) }
  desk.opened_by(fragment) == desk.current and task == @task_name
}

fn write_address() {
  @known_fragment = link.write(desk.current, task: @task_name)
  router.replace("#{@known_fragment}")
}

pub action copy_link() {
  skip if running

  write_address()
  if await Clipboard.write("{window.origin}{router.url}") {
    subject = if @task_name is some(name) { "task {name}" } else { "this area and these scenes" }
    toasts.show("Copied a link to {subject}.", kind: :success)
  } else {
    toasts.show("This browser wouldn't copy. The link is in the address bar.", kind: :warning)
  }
}
