// The handles that reshape the outline: one on each corner, and one in the middle of each edge.
import ../desk
import ../outlining
import ../rules/grid { Point }
import ./viewport { bring_into_sight, point_under }

// A press on a handle is stopped there, since the frame would take it as the start of a pan. Its
// moves bubble up to the `<svg>`, which has the whole map to measure them against.
pub view Handles() {
  <svg
    class="handles"
    viewBox="0 0 {grid.width} {grid.height}"
    on.pointermove={if outlining.is_held_by(event.id) { outlining.drag_to(point_under(event)) }}
    on.pointerup={if outlining.is_held_by(event.id) { outlining.release() }}
    on.pointercancel={if outlining.is_held_by(event.id) { outlining.interrupt() }}
  >
    <g>
      for i in 0..desk.corners.size {
        middle = outlining.middle_of_edge(desk.corners, i)
        <circle
          class="middle"
          cx={middle.x}
          cy={middle.y}
          on.pointerdown={
            if event.button == 0 {
              event.stop_propagation()
              outlining.split_edge(i, event.id)
            }
          }
          // Stet only follows a drag beyond an element that has this handler too.
          on.pointermove={}
        />
      }
    </g>
    for i, corner in desk.corners key i {
      <Corner index={i} corner={corner}/>
    }
  </svg>
}

view Corner(index: Int, corner: Point) {
  // A double click's first half may be what put this corner here, and then it isn't to be removed.
  var had_first_click = false

  fn press(event: KeyEvent) {
    match event.key {
      "ArrowLeft" => outlining.nudge(index, -1, 0)
      "ArrowRight" => outlining.nudge(index, 1, 0)
      "ArrowUp" => outlining.nudge(index, 0, -1)
      "ArrowDown" => outlining.nudge(index, 0, 1)
      "Delete" | "Backspace" => outlining.remove_corner(index)
      "Enter" => {
        outlining.add_corner(index)
        Window.focus("corner-{index + 1}")
      }
      else => return
    }

    if desk.corners.get(index) is some(moved) { bring_into_sight(moved) }
    event.prevent_default()
    event.stop_propagation()
  }

  // The map follows the focus to a corner, so Tab passes them by while it's showing a task.
  <circle
    id="corner-{index}"
    class="corner"
    role="button"
    tabindex={if desk.subject is :task(_) { -1 } else { 0 }}
    aria-label="Corner {index + 1}"
    cx={corner.x}
    cy={corner.y}
    on.pointerdown={
      if event.button == 0 {
        event.stop_propagation()
        outlining.grab(index, event.id)
      }
    }
    // Stet only follows a drag beyond an element that has this handler too.
    on.pointermove={}
    on.click={if event.click_count == 1 { @had_first_click = true }}
    on.blur={@had_first_click = false}
    on.dblclick={
      event.stop_propagation()
      if @had_first_click { outlining.remove_corner(index) }
    }
    on.focus={bring_into_sight(corner)}
    on.keydown={press(event)}
  />
}

// This looks like any other corner, but can't be taken hold of.
pub view FixedCorner(corner: Point) { <circle class="corner" cx={corner.x} cy={corner.y}/> }
