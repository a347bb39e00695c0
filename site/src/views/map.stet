// The map, with the scenes from before on the left of a divider and those from after on its right.
import ../desk
import ../outlining
import ./draft { Draft, DraftBar }
import ./handles { Handles }
import ./imagery { BareGround, Imagery }
import ./inspection { InspectionBar }
import ./open_task { TaskBar }
import ./overlay { Overlay, VillageNames }
import ./summary { Legend, Summary }
import ./viewport { Viewport }
import ./workspace { Steady }

// This outlasts the panel, which starts over with each landscape.
var shows_tasks = false

pub view MapPanel() {
  var marks_holes = true

  <section
    id="map"
    class="panel map-panel"
    class.with-task={desk.subject is :task(_)}
    aria-label="Map"
    tabindex="-1"
    on.keydown.enter={if event.target_is_self and outlining.can_finish { outlining.finish() }}
  >
    <Steady id="map-heading" class="heading">
      match desk.subject {
        :comparison => <Summary/>
        :drawing => <DraftBar/>
        :scene(id) => <InspectionBar entry={desk.listed[id]}/>
        :task(open) => <TaskBar task={open}/>
      }
    </Steady>
    <Viewport><Layers marks_holes={@marks_holes}/></Viewport>
    <Footer marks_holes={edit @marks_holes}/>
  </section>
}

view Footer(edit marks_holes: Bool) {
  live is_blank = desk.subject is not :scene(_) and desk.in_use.is_empty()

  <footer>
    match desk.subject {
      :drawing => <small>
        "Enter finishes, Backspace takes back a corner, and Escape gives up."
      </small>
      :scene(_) => <small>"Hatched ground is under cloud, or beyond the edge of this scene."</small>
      _ if @is_blank => <small>"There's no pair to compare, so the map shows no imagery."</small>
      :comparison | :task(_) => <Legend/>
    }
    if desk.subject != :drawing {
      <div class="switches">
        if not @is_blank {
          <label><input type="checkbox" checked={edit @marks_holes}/>"Mark holes"</label>
        }
        <label>
          <input type="checkbox" role="switch" checked={edit @shows_tasks}/>"Show tasks"
        </label>
      </div>
    }
  </footer>
}

// The comparison stays painted under a drawing or a single scene, so that it comes back at once.
view Layers(marks_holes: Bool) {
  live before: List<Int> = if desk.subject is :task(open) {
    [open.before.id]
  } else {
    desk.used_before
  }

  live after: List<Int> = if desk.subject is :task(open) {
    [open.after.id]
  } else {
    desk.used_after
  }

  <div class="layers" style.--zoom="{viewport.scale}">
    <Imagery class="picture" ids={@before} label="Before the disaster"/>
    <div class="picture" style.clip-path="inset(0 0 0 {viewport.divider_on_map}%)">
      <Imagery class="picture" ids={@after} label="After the disaster"/>
    </div>
    if desk.subject == :drawing {
      <BareGround class="picture"/>
      <VillageNames/>
      <Draft corners={outlining.draft}/>
    } else {
      if desk.subject is :scene(id) {
        <Imagery class="picture" ids={[id]} label={desk.scenes[id].listing.name}/>
      }
      <Overlay scale={viewport.scale} marks_holes={marks_holes} shows_tasks={@shows_tasks}/>
      <VillageNames/>
      <Handles/>
    }
  </div>
}
