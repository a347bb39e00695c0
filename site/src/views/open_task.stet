// Looking at one task, in place of the whole comparison.
import icons { Icon }
import locale
import ../desk
import ../outlining
import ../rules/handout { Task }
import ../rules/scene { Listing, Side }
import ./words

pub fn open(name: Str) {
  outlining.interrupt()
  desk.show_task(name)
  Window.focus("map")
}

pub view TaskBar(task: Task) {
  <div class="task-bar">
    <p role="status">
      <b class="name">{task.name()}</b>
      <span class="ground">
        <span>{words.square_km(task.spots.size)}</span>
        if not task.can_trace() { <span class="badge warning">"Look only"</span> }
      </span>
      <span>
        <DatedScene side={:before} listing={task.before}/>
        <DatedScene side={:after} listing={task.after}/>
      </span>
    </p>
    <button
      on.click={
        desk.inspect(none)

        // By the keys, the list is a long way from the map.
        Window.focus(if event.click_count == 0 { "tasks" } else { "map" })
      }
    >
      <Icon name={icons.arrow_left}/>"Back"
    </button>
  </div>
}

view DatedScene(side: Side, listing: Listing) {
  <span class="scene-line {side.name}">
    <span class="sr-only">"{side.name}: "</span>
    <b>{listing.name}</b>
    " "
    <small>{locale.date(listing.taken)}</small>
  </span>
}
