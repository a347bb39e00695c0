// The scenes that the map is pieced together from.
import browser
import icons { Icon }
import ../desk
import ../report
import ../rules/scene { Listing }
import ./scene_line { SceneLine }

pub view InUse() {
  <section id="in-use" class="panel" aria-labelledby="in-use-title" tabindex="-1">
    <header>
      <h2 id="in-use-title">"Scenes in use"</h2>
      if not desk.in_use.is_empty() {
        <button class="link" on.click={download()}>"Download the list"</button>
      }
    </header>
    if desk.in_use.is_empty() {
      <p class="nothing">"There are none until there's a pair."</p>
    }
    <ul class="in-use">
      for id in desk.in_use { <UsedScene listing={desk.scenes[id].listing}/> }
    </ul>
  </section>
}

fn download() {
  Files.download(
    File([report.as_csv(desk.in_use.map(id => desk.listed[id]))], "scenes-{desk.event}.csv")
  )
}

view UsedScene(listing: Listing) {
  live is_alone = desk.used_before == [listing.id] or desk.used_after == [listing.id]
  live needed_by = desk.tasks.count(it => it.before.id == listing.id or it.after.id == listing.id)

  fn remove() {
    desk.revise(desk.in_use.filter(id => id != listing.id))
    Window.focus("in-use")
  }

  <li>
    <div>
      <SceneLine listing={listing}/>
      <small class="needed">
        if @needed_by == 0 { "In no task" } else { "In {@needed_by.with_noun("task", "tasks")}" }
      </small>
    </div>
    <small class.warning={not listing.permission.allows_tracing}>{listing.permission.label}</small>
    <button
      class="ghost icon small"
      aria-label="Remove {listing.name}"
      disabled={@is_alone}
      on.click={remove()}
    >
      <Icon name={icons.x}/>
    </button>
  </li>
}
