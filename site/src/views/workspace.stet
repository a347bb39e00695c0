// The map's column and the panels beside it, laid out so that the map stays still under a corner
// that's held.
//
// A drag changes the figures, and so the heights of the boxes that show them, which would move the
// map and put other ground under the pointer. So while a corner is held, each box that could move
// the map keeps its height, and workspace.css stops the browser from scrolling after the panels.
// Once it's let go, the page is scrolled to make up for what changed.
import browser
import page
import ../outlining

const workspace_id: Literal = "workspace"
const column_id: Literal = "map-column"

live is_held = outlining.held is not none

pub view Workspace(map: view(), panels: view()) {
  <Steady id={workspace_id} class="workspace">
    <Steady id={column_id} class="stack map-column">map()</Steady>
    <div class="stack">panels()</div>
  </Steady>
}

// A box that keeps its height for as long as a corner is held. It's measured by its id.
pub view Steady(id: Literal, children: view(), ...div) {
  var height: F64? = none

  task keep_height {
    restart on @is_held

    @height = if @is_held { box_of(id).height } else { none }
  }

  <div
    id={id}
    class.held={@is_held}
    style.height={if @height is some(height) { "{height}px" } else { none }}
    ...
  >
    children()
  </div>
}

// Once the corner is let go, the workspace takes its own height, and its end may move the map. The
// page is then scrolled to where that end leaves the map as it was.
task keep_the_map_in_place {
  restart on @is_held

  // Until the next draw, the page is still as it was during the drag.
  if @is_held or not page.exists(".held") { return }
  top = box_of(column_id).y
  await next_draw()
  (column, workspace) = (box_of(column_id), box_of(workspace_id))
  if column.y == top { return }
  window.scroll_by(0.0, workspace.y + workspace.height - column.height - top)
}

fn box_of(id: Str) -> page.Rect {
  page.rect(page.id_selector(id)) else panic("a steady box is always drawn")
}
