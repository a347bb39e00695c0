// Looking at one scene by itself, in place of the comparison.
import icons { Icon }
import locale
import ../desk
import ../entries { Entry }
import ./showing
import ./words

pub view InspectionBar(entry: Entry) {
  <div class="inspection {words.tone(entry)}">
    <b>{words.percent(entry.cells, desk.survey.spots)}</b>
    <p role="status">
      <span>
        "of your area is clear in {entry.listing.name}, listed as {entry.listed_percent}% clear"
      </span>
      <small>
        "{locale.date(entry.listing.taken)} · {words.timing(entry.days)} · {words.pixel(entry.listing.pixel_cm)} · {entry.listing.permission.label}"
      </small>
    </p>
    if entry.verdict is :excluded(reason) {
      <span class="badge warning">{reason.label}</span>
    } else if desk.in_use.has(entry.listing.id) {
      <span class="badge success">"In use"</span>
    } else if not desk.in_use.is_empty() {
      <button
        on.click={
          desk.revise(desk.in_use + [entry.listing.id])
          Window.focus("map")
        }
      >
        "Use this scene"
      </button>
    }
    <button
      on.click={
        desk.show(:comparison)
        Window.focus("map")
      }
    >
      <Icon name={icons.arrow_left}/>"Back"
    </button>
  </div>
}

pub view MisleadingListing() {
  if entries.most_misleading(desk.listed, desk.archive.captures, desk.corners, desk.survey.spots)
      is some(entry) {
    <aside class="panel misleading">
      <Icon name={icons.cloud_alert}/>
      <p>
        <b>{entry.listing.name}</b>
        " is listed as {entry.listed_percent}% clear, but shows only {words.percent(entry.cells, desk.survey.spots)} of your area. "
        <button class="link" on.click={showing.open_scene(entry.listing.id)}>"See why"</button>
      </p>
    </aside>
  }
}
