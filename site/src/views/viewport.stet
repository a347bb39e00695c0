// The frame through which the map is seen, with its zoom, its divider and its scale bar.
import extra/zoomable { Zoom, Zoomable }
import ../desk
import ../outlining
import ../rules/grid { Point }
import ../rules/squares { Square }

const most_zoom = 5.0
const first_place = 58

var zoom = Zoom.new()
pub live scale = @zoom.scale

// The divider's place is a percentage of the frame, so it stays in sight when the map is zoomed. An
// open task has a place of its own, so that the comparison's is still there when it closes.
var comparison_place = first_place
var task_place = 50

live has_task = desk.subject is :task(_)
live place = if @has_task { @task_place } else { @comparison_place }

// The same place, as a percentage of the whole map.
pub live divider_on_map = (@zoom.x - 0.5 / @scale) * 100.0 + F64(@place) / @scale

pub view Viewport(children: view()) {
  task put_the_divider_back {
    restart on desk.seed

    @comparison_place = first_place
  }

  task zoom_out_from_a_task_or_a_landscape {
    restart on @has_task, desk.seed

    zoom_out()
  }

  task find_a_distant_outline {
    restart on desk.corners

    if not desk.corners.any(corner => is_in_frame(corner)) { zoom_out() }
  }

  <div class="frame">
    <Zoomable label="Landscape" zoom={edit @zoom} most={most_zoom}>children()</Zoomable>
    match desk.subject {
      :comparison => <Divider place={edit @comparison_place}/>
      :task(_) => <Divider place={edit @task_place}/>
      :drawing | :scene(_) => {}
    }
    <ScaleBar/>
  </div>
}

// The map never moves by itself away from an open task, or from under a corner that's held.
fn zoom_out() {
  if not @has_task and outlining.held is none { @zoom = Zoom.new() }
}

// Shows the square with a margin, and puts the task's divider where it halves it.
pub fn zoom_to(square: Square) {
  (corner, side) = (square.top_left(), F64(square.side()))
  x = (F64(corner.x) + side / 2.0) / F64(grid.width)
  y = (F64(corner.y) + side / 2.0) / F64(grid.height)
  closer = min(0.8 * F64(grid.height) / side, most_zoom)

  // The frame stops at the edges of the map.
  reach = 0.5 / closer
  @zoom = Zoom.new(scale: closer, x: x.clamp(reach, 1.0 - reach), y: y.clamp(reach, 1.0 - reach))
  @task_place = (50.0 + (x - @zoom.x) * closer * 100.0).round().to_int_clamped(0, 100)
}

// The event has to be from an element that covers the whole map.
pub fn point_under(event: PointerEvent) -> Point {
  units_per_pixel = F64(grid.width) / event.width
  grid.nearest_point(event.x * units_per_pixel, event.y * units_per_pixel)
}

pub fn bring_into_sight(corner: Point) {
  if outlining.held is not none or is_in_frame(corner) { return }
  (x, y) = (F64(corner.x) / F64(grid.width), F64(corner.y) / F64(grid.height))
  @zoom = Zoom.new(scale: @scale, x: x, y: y)

  // The browser scrolls the page to where a corner is as it takes the focus.
  Window.scroll_into_view("map")
}

fn is_in_frame(point: Point) -> Bool {
  across = F64(point.x) / F64(grid.width) - @zoom.x
  down = F64(point.y) / F64(grid.height) - @zoom.y
  max(across.abs(), down.abs()) <= 0.5 / @scale
}

// The browser's own slider lies unseen over the handle, for its dragging and its keys.
view Divider(edit place: Int) {
  <input
    class="divider-input"
    type="range"
    aria-label="Before and after divider"
    min="0"
    max="100"
    value={edit @place}
  />
  <div class="divider" style.left="{@place}%" aria-hidden="true">
    <div class="handle">
      <span class="before">"◂ Before"</span><span class="after">"After ▸"</span>
    </div>
  </div>
}

view ScaleBar() {
  live km = if @scale < 2.5 { 2 } else { 1 }

  <div
    class="scale-bar"
    style.width="{F64(@km * grid.units_per_km) * @scale * 100.0 / F64(grid.width)}%"
  >
    "{@km} km"
  </div>
}
