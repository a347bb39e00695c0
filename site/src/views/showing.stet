// Opens a scene or a task on the map, from anywhere on the page or from a link.
import ../desk { Subject }
import ../outlining
import ./viewport

pub fn open_scene(id: Int) {
  turn_to_the_map()
  show(:scene(id))
}

pub fn open_task(name: Str) {
  turn_to_the_map()
  show_task(name)
}

// This leaves the focus where it is, as a link should. It does nothing if there's no such task.
pub fn show_task(name: Str) {
  task = desk.task_named(name) else return
  viewport.zoom_to(task.square)
  show(:task(task))
}

fn turn_to_the_map() {
  outlining.interrupt()
  Window.focus("map")
}

fn show(subject: Subject) {
  desk.show(subject)

  // If the map's panel is taller than the window, the second scroll keeps its heading in sight.
  Window.scroll_into_view("map")
  Window.scroll_into_view("map-heading")
}
