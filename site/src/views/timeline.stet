// The scenes near the event, each as a dot that's as high as its share of clear ground in the area.
import locale
import ../desk
import ../entries { Entry }
import ./showing
import ./words

// A little is shown beyond each limit on age, to hint at what a longer one would bring in.
const margin_days = 10

live first_day = -desk.filters.max_days_before - margin_days
live last_day = desk.filters.max_days_after + margin_days

// As a percentage of the width.
fn place_of(days: Int) -> F64 {
  (F64(days - @first_day) * 100.0 / F64(@last_day - @first_day)).round_to(2)
}

pub view Timeline() {
  live nearby =
    desk.listed.filter(entry => @first_day < entry.days < @last_day).sorted_by(entry => entry.days)

  <section class="panel timeline" aria-labelledby="timeline-title">
    <header>
      <h2 id="timeline-title">"Clear ground in your area, day by day"</h2>
      <small>"Ringed scenes are in use, and hollow ones are filtered out"</small>
    </header>
    <div class="chart">
      <small class="top" aria-hidden="true">"100%"</small>
      <small class="bottom" aria-hidden="true">"0%"</small>
      <Period class="before" from={-desk.filters.max_days_before} to={0}/>
      <Period class="after" from={0} to={desk.filters.max_days_after}/>
      <div class="event" style.left="{place_of(0)}%">
        <span>"Disaster, {locale.date(desk.event, :month_and_day)}"</span>
      </div>
      for entry in @nearby key entry.listing.id { <Dot entry={entry}/> }
    </div>
  </section>
}

view Period(from: Int, to: Int, ...div) {
  <div
    class="period"
    style.left="{place_of(from)}%"
    style.width="{place_of(to) - place_of(from)}%"
    ...
  >
    <small>
      {words.timing(if from < 0 { from } else { to })}
    </small>
  </div>
}

view Dot(entry: Entry) {
  live note = if entry.verdict is :excluded(reason) { " ({reason.label})" } else { "" }
  live description = "{entry.listing.name}, {words.timing(entry.days)}: {words.percent(entry.cells, desk.survey.spots)} clear{@note}"

  <div
    class="stem {words.tone(entry)}"
    style.left="{place_of(entry.days)}%"
    style.height="{entry.cells * 100 / max(desk.survey.spots, 1)}%"
  >
    <button
      class="plain dot"
      class.used={desk.in_use.has(entry.listing.id)}
      aria-label={@description}
      aria-pressed={desk.subject == :scene(entry.listing.id)}
      data-tip={@description}
      on.click={showing.open_scene(entry.listing.id)}
    ></button>
  </div>
}
