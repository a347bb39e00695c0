// The date of the disaster, and the filters.
import time { Date }
import ../desk
import ../mission { EventDate }
import ../rules/scene { Filters }
import ../world/archive { Satellite }
import ./area_buttons { AreaButtons }
import ./words

pub view Controls() {
  live filters = desk.filters

  <section class="controls" aria-label="Search">
    <AreaButtons/>
    <DateField/>
    <label>
      "Sharpness"
      <select
        value={@filters.max_pixel_cm}
        on.change={desk.set_filters(Filters { ..@filters, max_pixel_cm: value })}
      >
        for satellite in Satellite.all {
          <option value="{satellite.pixel_cm}">
            "{words.pixel(satellite.pixel_cm)} or sharper"
          </option>
        }
      </select>
    </label>
    <AgeLimit
      side={:before}
      days={@filters.max_days_before}
      on.slide={desk.set_filters_mid_gesture(Filters { ..@filters, max_days_before: value })}
    />
    <AgeLimit
      side={:after}
      days={@filters.max_days_after}
      on.slide={desk.set_filters_mid_gesture(Filters { ..@filters, max_days_after: value })}
    />
    <label class="tracing">
      <input
        type="checkbox"
        role="switch"
        checked={@filters.must_allow_tracing}
        on.change={desk.set_filters(Filters { ..@filters, must_allow_tracing: checked })}
      />
      "Tracing allowed"
    </label>
  </section>
}

// A date passes through other dates as it's typed. So the field keeps what it holds apart from the
// mission, and if that turns out to be no good, the date from before the edit stands.
view DateField() {
  var typed: Date? = desk.event
  var before_edit: EventDate? = none
  live accepted = @typed.map(day => EventDate.of(day)) else none

  // Undo or a link can change the date too, even in the middle of an edit.
  task follow_the_mission {
    restart on desk.event

    if desk.event != (@accepted else @before_edit) { end_edit() }
  }

  fn end_edit() {
    @typed = desk.event
    @before_edit = none
  }

  fn apply() {
    earlier = @before_edit else desk.event
    @before_edit = earlier
    desk.set_event_mid_gesture(@accepted else earlier)
  }

  <label class="event-date">
    "Date of the disaster"
    <input
      type="date"
      min="{mission.first_year}-01-01"
      max="{mission.last_year}-12-31"
      value={edit @typed}
      on.input={apply()}
      on.blur={
        end_edit()
        desk.end_gesture()
      }
    />
    if @before_edit is not none and @accepted is none {
      <small role="alert">"Enter a date from {mission.first_year} to {mission.last_year}."</small>
    }
  </label>
}

view AgeLimit(side: scene.Side, days: scene.Days, on.slide: scene.Days) {
  <label class="age {side.name}">
    <span>"Up to " <b>{days.with_noun("day", "days")}</b> " {side.name}"</span>
    <input
      type="range"
      aria-label="Days {side.name}"
      min="1"
      max={scene.max_days}
      value={days}
      on.input={on.slide(value)}
      on.change={desk.end_gesture()}
    />
  </label>
}
