// The controls for the outline: its handles, the one that's being drawn, and the buttons.
import icons { Icon }
import widgets/menus
import ../desk
import ../mission
import ../outlining
import ../rules/grid { Point }
import ../shapes
import ./viewport

// How near a click has to be to a corner to count as on it, in the screen's pixels.
const click_reach = 10.0

const double_click_ms = 500.0

fn point_under(event: PointerEvent) -> Point {
  units_per_pixel = F64(grid.width) / event.width
  grid.nearest_point(event.x * units_per_pixel, event.y * units_per_pixel)
}

// A press that's stopped here doesn't reach the frame, which would take it as the start of a pan.
pub view Handles() {
  <svg
    class="handles"
    viewBox="0 0 {grid.width} {grid.height}"
    on.pointermove={if outlining.is_held_by(event.id) { outlining.drag_to(point_under(event)) }}
    on.pointerup={if outlining.is_held_by(event.id) { outlining.release() }}
    on.pointercancel={if outlining.is_held_by(event.id) { outlining.interrupt() }}
  >
    <g>
      for i in 0..desk.corners.size {
        middle = outlining.middle_of_edge(desk.corners, i)
        <circle
          class="middle"
          cx={middle.x}
          cy={middle.y}
          on.pointerdown={
            if event.button == 0 {
              event.stop_propagation()
              outlining.split_edge(i, event.id)
            }
          }
          on.pointermove={}
        />
      }
    </g>
    for i, corner in desk.corners key i {
      <Corner index={i} corner={corner}/>
    }
  </svg>
}

view Corner(index: Int, corner: Point) {
  // A double click's first half may be what put this corner here, and then it isn't to be removed.
  var had_first_click = false

  fn press(event: KeyEvent) {
    match event.key {
      "ArrowLeft" => outlining.nudge(index, -1, 0)
      "ArrowRight" => outlining.nudge(index, 1, 0)
      "ArrowUp" => outlining.nudge(index, 0, -1)
      "ArrowDown" => outlining.nudge(index, 0, 1)
      "Delete" | "Backspace" => outlining.remove_corner(index)
      "Enter" => {
        outlining.add_corner(index)
        Window.focus("corner-{index + 1}")
      }
      else => return
    }

    if desk.corners.get(index) is some(moved) { viewport.bring_into_sight(moved) }
    event.prevent_default()
    event.stop_propagation()
  }

  // The map follows the focus to a corner, so Tab passes them by while it's showing a task.
  <circle
    id="corner-{index}"
    class="corner"
    role="button"
    tabindex={if desk.subject is :task(_) { -1 } else { 0 }}
    aria-label="Corner {index + 1}"
    cx={corner.x}
    cy={corner.y}
    on.pointerdown={
      if event.button == 0 {
        event.stop_propagation()
        outlining.grab(index, event.id)
      }
    }
    on.pointermove={}
    on.click={if event.click_count == 1 { @had_first_click = true }}
    on.blur={@had_first_click = false}
    on.dblclick={
      event.stop_propagation()
      if @had_first_click { outlining.remove_corner(index) }
    }
    on.focus={viewport.bring_into_sight(corner)}
    on.keydown={press(event)}
  />
}

// A press here leaves the focus on the map's panel, where Enter finishes the outline.
pub view Draft(corners: [Point]) {
  var pointer: Point? = none
  live ahead: List<Point> = if @pointer is some(point) { corners + [point] } else { copy corners }

  fn place(event: PointerEvent) {
    reach = (click_reach * F64(grid.width) / event.width).to_int_clamped(1, grid.width)
    outlining.place(point_under(event), reach)
    Window.focus("map")
  }

  <svg
    class="draft"
    role="presentation"
    viewBox="0 0 {grid.width} {grid.height}"
    on.pointerdown={event.stop_propagation()}
    on.mousedown={event.prevent_default()}
    on.pointermove={@pointer = point_under(event)}
    on.pointerleave={@pointer = none}
    on.click={place(event)}
    on.dblclick={event.stop_propagation()}
  >
    <path class="inside" d={shapes.ring(@ahead)}/>
    <path class="line" d={shapes.line_through(@ahead)}/>
    for i, corner in corners key i { <circle class="corner" cx={corner.x} cy={corner.y}/> }
  </svg>
}

pub view DraftBar() {
  <div class="draft-bar">
    <p role="status">
      if outlining.can_finish {
        "Keep going, or click the first corner to close the outline."
      } else {
        "Click the map to place each corner of your area."
      }
    </p>
    <button
      class="ghost"
      disabled={outlining.draft.is_empty()}
      on.click={outlining.take_back_corner()}
    >
      "Take back"
    </button>
    <button class="primary" disabled={not outlining.can_finish} on.click={outlining.finish()}>
      "Finish"
    </button>
  </div>
}

data Press { time: F64, began_drawing: Bool }

pub view AreaButtons() {
  // The last press of the drawing's button, unless the mouse has been elsewhere since.
  var last_press: Press? = none
  live is_drawing = desk.subject == :drawing

  // A double click's first half changes what the button does. So its second mustn't press it, or
  // take the focus from the map, where Enter finishes the outline. The browser counts each half as
  // a first click if the hand moves between them, and a key's press has no count.
  fn is_second_half(event: PointerEvent) -> Bool {
    if event.click_count != 1 { return event.click_count > 1 }
    last = @last_press else return false
    last.began_drawing == @is_drawing and event.time_stamp - last.time < double_click_ms
  }

  fn toggle_drawing(event: PointerEvent) {
    if is_second_half(event) { return }
    @last_press = Press { time: event.time_stamp, began_drawing: not @is_drawing }
    if @is_drawing { return outlining.give_up() }
    outlining.begin()
    Window.focus("map")
  }

  <div class="area-buttons" role="group" aria-labelledby="area-label">
    <span id="area-label">"Area that matters"</span>
    <button
      class.primary={not @is_drawing}
      on.pointerenter={if not event.touch { @last_press = none }}
      on.mousedown={if is_second_half(event) { event.prevent_default() }}
      on.click={toggle_drawing(event)}
    >
      if @is_drawing {
        <Icon name={icons.x}/>"Stop drawing"
      } else if outlining.draft.is_empty() {
        <Icon name={icons.pen_tool}/>"Draw outline"
      } else {
        <Icon name={icons.pen_tool}/>"Keep drawing"
      }
    </button>
    <menus.Menu>
      view label() { "Places" <Icon name={icons.chevron_down}/> }
      for village in desk.valley.villages key village.name {
        <menus.MenuItem on.click={outlining.replace_outline(mission.outline_round(village))}>
          "Around {village.name}"
        </menus.MenuItem>
      }
      <menus.MenuItem on.click={outlining.replace_outline(mission.whole_map)}>
        "The whole map"
      </menus.MenuItem>
    </menus.Menu>
  </div>
}
