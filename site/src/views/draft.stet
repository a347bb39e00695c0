// The outline that's being drawn, and the bar above the map while it is.
import ../outlining
import ../rules/grid { Point }
import ../shapes
import ./handles { FixedCorner }
import ./viewport { point_under }

// How near a click has to be to a corner to count as on it, in the screen's pixels.
const click_reach = 10.0

// A press here leaves the focus on the map's panel, where Enter finishes the outline.
pub view Draft(corners: [Point]) {
  var pointer: Point? = none
  live ahead: List<Point> = if @pointer is some(point) { corners + [point] } else { copy corners }

  fn place(event: PointerEvent) {
    reach = (click_reach * F64(grid.width) / event.width).to_int_clamped(1, grid.width)
    outlining.place(point_under(event), reach)
    Window.focus("map")
  }

  <svg
    class="draft"
    role="presentation"
    viewBox="0 0 {grid.width} {grid.height}"
    on.pointerdown={event.stop_propagation()}
    on.mousedown={event.prevent_default()}
    on.pointermove={@pointer = point_under(event)}
    on.pointerleave={@pointer = none}
    on.click={place(event)}
    on.dblclick={event.stop_propagation()}
  >
    <path class="inside" d={shapes.ring(@ahead)}/>
    <path class="line" d={shapes.line_through(@ahead)}/>
    for i, corner in corners key i { <FixedCorner corner={corner}/> }
  </svg>
}

pub view DraftBar() {
  <div class="draft-bar">
    <p role="status">
      if outlining.can_finish {
        "Keep going, or click the first corner to close the outline."
      } else {
        "Click the map to place each corner of your area."
      }
    </p>
    <button
      class="ghost"
      disabled={outlining.draft.is_empty()}
      on.click={outlining.take_back_corner()}
    >
      "Take back"
    </button>
    <button class="primary" disabled={not outlining.can_finish} on.click={outlining.finish()}>
      "Finish"
    </button>
  </div>
}
