// The map, with the scenes from before on the left of a divider and those from after on its right.
import extra/zoomable { Zoom, Zoomable }
import ../desk
import ../outlining
import ../rules/grid { Point }
import ../rules/squares { Square }
import ./imagery { BareGround, Imagery }
import ./inspection { InspectionBar }
import ./open_task { TaskBar }
import ./outline { Draft, DraftBar, Handles }
import ./overlay { Overlay, VillageNames }
import ./steady { Steady }
import ./summary { Legend, Summary }

const most_zoom = 5.0

// This outlasts the panel, which starts over with each landscape.
var shows_tasks = false

// Scrolls the page to the panel. If that's taller than the window, its heading is what's kept.
pub fn show_heading() {
  Window.scroll_into_view("map")
  Window.scroll_into_view("map-heading")
}

pub view MapPanel() {
  var zoom = Zoom.new()
  var marks_holes = true
  live has_task = desk.subject is :task(_)

  // The divider's place is a percentage of the frame, so it stays in sight when the map is zoomed.
  // An open task has a place of its own, which starts in the middle of its square.
  var divider = 58
  var task_divider = 50
  live place = if @has_task { @task_divider } else { @divider }
  live divider_on_map = (@zoom.x - 0.5 / @zoom.scale) * 100.0 + F64(@place) / @zoom.scale

  task follow_the_open_task {
    restart on @has_task, desk.tasks_opened

    if desk.subject is :task(open) {
      (@zoom, @task_divider) = framing(open.square)
      show_heading()
    } else if outlining.held is none {
      @zoom = Zoom.new()
    }
  }

  task find_a_distant_outline {
    restart on desk.corners

    if @has_task { return }
    if outlining.held is none and not desk.corners.any(corner => is_in_frame(corner, @zoom)) {
      @zoom = Zoom.new()
    }
  }

  fn bring_into_sight(corner: Point) {
    if outlining.held is not none or is_in_frame(corner, @zoom) { return }
    (x, y) = (F64(corner.x) / F64(grid.width), F64(corner.y) / F64(grid.height))
    @zoom = Zoom.new(scale: @zoom.scale, x: x, y: y)

    // The browser scrolls the page to where a corner is as it takes the focus.
    Window.scroll_into_view("map")
  }

  <section
    id="map"
    class="panel map-panel"
    class.with-task={@has_task}
    aria-label="Map"
    tabindex="-1"
    on.keydown.enter={if event.target_is_self and outlining.can_finish { outlining.finish() }}
  >
    <Steady id="map-heading" class="heading">
      match desk.subject {
        :comparison => <Summary/>
        :drawing => <DraftBar/>
        :scene(id) => <InspectionBar entry={desk.listed[id]}/>
        :task(open) => <TaskBar task={open}/>
      }
    </Steady>
    <div class="frame">
      <Zoomable label="Landscape" zoom={edit @zoom} most={most_zoom}>
        <Layers
          scale={@zoom.scale}
          divider={@divider_on_map}
          marks_holes={@marks_holes}
          on.steer={bring_into_sight(value)}
        />
      </Zoomable>
      match desk.subject {
        :comparison => <Divider place={edit @divider}/>
        :task(_) => <Divider place={edit @task_divider}/>
        :drawing | :scene(_) => {}
      }
      <ScaleBar scale={@zoom.scale}/>
    </div>
    <Footer marks_holes={edit @marks_holes}/>
  </section>
}

view Footer(edit marks_holes: Bool) {
  live is_blank = desk.subject is not :scene(_) and desk.in_use.is_empty()

  <footer>
    match desk.subject {
      :drawing => <small>
        "Enter finishes, Backspace takes back a corner, and Escape gives up."
      </small>
      :scene(_) => <small>"Hatched ground is under cloud, or beyond the edge of this scene."</small>
      _ if @is_blank => <small>"There's no pair to compare, so the map shows no imagery."</small>
      :comparison | :task(_) => <Legend/>
    }
    if desk.subject != :drawing {
      <div class="switches">
        if not @is_blank {
          <label><input type="checkbox" checked={edit @marks_holes}/>"Mark holes"</label>
        }
        <label>
          <input type="checkbox" role="switch" checked={edit @shows_tasks}/>"Show tasks"
        </label>
      </div>
    }
  </footer>
}

// The zoom that shows the square with a margin, and the divider's place that then halves it.
fn framing(square: Square) -> (Zoom, Int) {
  (corner, side) = (square.top_left(), F64(square.side()))
  x = (F64(corner.x) + side / 2.0) / F64(grid.width)
  y = (F64(corner.y) + side / 2.0) / F64(grid.height)
  scale = min(0.8 * F64(grid.height) / side, most_zoom)

  // The frame stops at the edges of the map.
  reach = 0.5 / scale
  zoom = Zoom.new(scale: scale, x: x.clamp(reach, 1.0 - reach), y: y.clamp(reach, 1.0 - reach))
  (zoom, (50.0 + (x - zoom.x) * scale * 100.0).round().to_int_clamped(0, 100))
}

fn is_in_frame(point: Point, zoom: Zoom) -> Bool {
  across = F64(point.x) / F64(grid.width) - zoom.x
  down = F64(point.y) / F64(grid.height) - zoom.y
  max(across.abs(), down.abs()) <= 0.5 / zoom.scale
}

// The comparison stays painted under a drawing or a single scene, so that it comes back at once.
view Layers(scale: F64, divider: F64, marks_holes: Bool, on.steer: Point) {
  live before: List<Int> = if desk.subject is :task(open) {
    [open.before.id]
  } else {
    desk.used_before
  }

  live after: List<Int> = if desk.subject is :task(open) {
    [open.after.id]
  } else {
    desk.used_after
  }

  <div class="layers" style.--zoom="{scale}">
    <Imagery class="picture" ids={@before} label="Before the disaster"/>
    <div class="picture" style.clip-path="inset(0 0 0 {divider}%)">
      <Imagery class="picture" ids={@after} label="After the disaster"/>
    </div>
    if desk.subject == :drawing {
      <BareGround class="picture"/>
      <VillageNames/>
      <Draft corners={outlining.draft}/>
    } else {
      if desk.subject is :scene(id) {
        <Imagery class="picture" ids={[id]} label={desk.scenes[id].listing.name}/>
      }
      <Overlay scale={scale} marks_holes={marks_holes} shows_tasks={@shows_tasks}/>
      <VillageNames/>
      <Handles on.steer={on.steer(value)}/>
    }
  </div>
}

// The browser's own slider lies unseen over the handle, for its dragging and its keys.
view Divider(edit place: Int) {
  <input
    class="divider-input"
    type="range"
    aria-label="Before and after divider"
    min="0"
    max="100"
    value={edit @place}
  />
  <div class="divider" style.left="{@place}%" aria-hidden="true">
    <div class="handle">
      <span class="before">"◂ Before"</span><span class="after">"After ▸"</span>
    </div>
  </div>
}

view ScaleBar(scale: F64) {
  live km = if scale < 2.5 { 2 } else { 1 }

  <div
    class="scale-bar"
    style.width="{F64(@km * grid.units_per_km) * scale * 100.0 / F64(grid.width)}%"
  >
    "{@km} km"
  </div>
}
