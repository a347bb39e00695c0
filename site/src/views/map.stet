// The map, with the scenes from before on the left of a divider and those from after on its right.
import extra/zoomable { Zoom, Zoomable }
import ../desk
import ../rules/grid
import ./imagery { Imagery }
import ./overlay { Overlay }
import ./summary { Legend, Summary }

const most_zoom = 5.0

pub view MapPanel() {
  var zoom = Zoom.new()
  var marks_holes = true

  // The divider's place is a percentage of the frame, so it stays in sight when the map is zoomed.
  var divider = 58
  live divider_on_map = (@zoom.x - 0.5 / @zoom.scale) * 100.0 + F64(@divider) / @zoom.scale

  <section class="panel map-panel" aria-label="Map">
    <Summary/>
    <div class="frame">
      <Zoomable label="Landscape" zoom={edit @zoom} most={most_zoom}>
        <div class="layers">
          <Imagery class="picture" ids={desk.used_before} label="Before the disaster"/>
          <div class="picture" style.clip-path="inset(0 0 0 {@divider_on_map}%)">
            <Imagery class="picture" ids={desk.used_after} label="After the disaster"/>
          </div>
          <Overlay scale={@zoom.scale} marks_holes={@marks_holes}/>
        </div>
      </Zoomable>
      <Divider place={edit @divider}/>
      <ScaleBar scale={@zoom.scale}/>
    </div>
    <footer>
      <Legend/>
      <label><input type="checkbox" checked={edit @marks_holes}/>"Mark holes"</label>
    </footer>
  </section>
}

// The browser's own slider lies unseen over the handle, for its dragging and its keys.
view Divider(edit place: Int) {
  <input
    class="divider-input"
    type="range"
    aria-label="Before and after divider"
    min="0"
    max="100"
    value={edit @place}
  />
  <div class="divider" style.left="{@place}%" aria-hidden="true">
    <div class="handle">
      <span class="before">"◂ Before"</span><span class="after">"After ▸"</span>
    </div>
  </div>
}

view ScaleBar(scale: F64) {
  live km = if scale < 2.5 { 2 } else { 1 }

  <div
    class="scale-bar"
    style.width="{F64(@km * grid.units_per_km) * scale * 100.0 / F64(grid.width)}%"
  >
    "{@km} km"
  </div>
}
