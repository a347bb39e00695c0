// Looking at one task, in place of the whole comparison.
import icons { Icon }
import ../desk
import ../rules/handout { Task }
import ./scene_line { SceneLine }
import ./words

pub view TaskBar(task: Task) {
  <div class="task-bar">
    <p role="status">
      <b class="name">{task.name()}</b>
      <span class="ground">
        <span>{words.square_km(task.spots.size)}</span>
        if not task.can_trace() { <span class="badge warning">"Look only"</span> }
      </span>
      <span>
        <SceneLine listing={task.before} with_year={true}/>
        <SceneLine listing={task.after} with_year={true}/>
      </span>
    </p>
    <button
      on.click={
        desk.show(:comparison)

        // By the keys, the list is a long way from the map.
        Window.focus(if event.click_count == 0 { "tasks" } else { "map" })
      }
    >
      <Icon name={icons.arrow_left}/>"Back"
    </button>
  </div>
}
