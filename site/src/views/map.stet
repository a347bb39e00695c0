// The map, with the scenes from before on the left of a divider and those from after on its right.
import extra/zoomable { Zoom, Zoomable }
import ../desk
import ../outlining
import ../rules/grid
import ./imagery { BareGround, Imagery }
import ./outline { Draft, DraftBar, Handles }
import ./overlay { Overlay, VillageNames }
import ./summary { Legend, Summary }

const most_zoom = 5.0

pub view MapPanel() {
  var zoom = Zoom.new()
  var marks_holes = true

  // The divider's place is a percentage of the frame, so it stays in sight when the map is zoomed.
  var divider = 58
  live divider_on_map = (@zoom.x - 0.5 / @zoom.scale) * 100.0 + F64(@divider) / @zoom.scale

  <section id="map" class="panel map-panel" aria-label="Map" tabindex="-1" on.keydown.enter={if event.target_is_self and outlining.can_finish { outlining.finish() }}>
    <div class="heading">if outlining.is_drawing { <DraftBar/> } else { <Summary/> }</div>
    <div class="frame">
      <Zoomable label="Landscape" zoom={edit @zoom} most={most_zoom}>
        <div class="layers" style.--zoom="{@zoom.scale}">
          <Imagery class="picture" ids={desk.used_before} label="Before the disaster"/>
          <div class="picture" style.clip-path="inset(0 0 0 {@divider_on_map}%)">
            <Imagery class="picture" ids={desk.used_after} label="After the disaster"/>
          </div>
          if outlining.draft is some(corners) {
            <BareGround class="picture"/>
            <VillageNames/>
            <Draft corners={corners}/>
          } else {
            <Overlay scale={@zoom.scale} marks_holes={@marks_holes}/>
            <VillageNames/>
            <Handles/>
          }
        </div>
      </Zoomable>
      if not outlining.is_drawing { <Divider place={edit @divider}/> }
      <ScaleBar scale={@zoom.scale}/>
    </div>
    <footer>
      <Legend/>
      <label><input type="checkbox" checked={edit @marks_holes}/>"Mark holes"</label>
    </footer>
  </section>
}

// The browser's own slider lies unseen over the handle, for its dragging and its keys.
view Divider(edit place: Int) {
  <input
    class="divider-input"
    type="range"
    aria-label="Before and after divider"
    min="0"
    max="100"
    value={edit @place}
  />
  <div class="divider" style.left="{@place}%" aria-hidden="true">
    <div class="handle">
      <span class="before">"◂ Before"</span><span class="after">"After ▸"</span>
    </div>
  </div>
}

view ScaleBar(scale: F64) {
  live km = if scale < 2.5 { 2 } else { 1 }

  <div
    class="scale-bar"
    style.width="{F64(@km * grid.units_per_km) * scale * 100.0 / F64(grid.width)}%"
  >
    "{@km} km"
  </div>
}
