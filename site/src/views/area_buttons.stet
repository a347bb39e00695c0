// The toolbar's two ways to a new outline: drawing one, and choosing a place.
import icons { Icon }
import widgets/menus
import ../desk
import ../mission
import ../outlining

const double_click_ms = 500.0

data Press { time: F64, began_drawing: Bool }

pub view AreaButtons() {
  // The last press of the drawing's button, unless the mouse has been elsewhere since.
  var last_press: Press? = none
  live is_drawing = desk.subject == :drawing

  // A double click's first half changes what the button does. So its second mustn't press it, or
  // take the focus from the map, where Enter finishes the outline. The browser counts each half as
  // a first click if the hand moves between them, and a key's press has no count.
  fn is_second_half(event: PointerEvent) -> Bool {
    if event.click_count != 1 { return event.click_count > 1 }
    last = @last_press else return false
    last.began_drawing == @is_drawing and event.time_stamp - last.time < double_click_ms
  }

  fn toggle_drawing(event: PointerEvent) {
    if is_second_half(event) { return }
    @last_press = Press { time: event.time_stamp, began_drawing: not @is_drawing }
    if @is_drawing { return outlining.give_up() }
    outlining.begin()
    Window.focus("map")
  }

  <div class="area-buttons" role="group" aria-labelledby="area-label">
    <span id="area-label">"Area that matters"</span>
    <button
      class.primary={not @is_drawing}
      on.pointerenter={if not event.touch { @last_press = none }}
      on.mousedown={if is_second_half(event) { event.prevent_default() }}
      on.click={toggle_drawing(event)}
    >
      if @is_drawing {
        <Icon name={icons.x}/>"Stop drawing"
      } else if outlining.draft.is_empty() {
        <Icon name={icons.pen_tool}/>"Draw outline"
      } else {
        <Icon name={icons.pen_tool}/>"Keep drawing"
      }
    </button>
    <menus.Menu>
      view label() { "Places" <Icon name={icons.chevron_down}/> }
      for village in desk.valley.villages key village.name {
        <menus.MenuItem on.click={outlining.replace_outline(mission.outline_round(village))}>
          "Around {village.name}"
        </menus.MenuItem>
      }
      <menus.MenuItem on.click={outlining.replace_outline(mission.whole_map)}>
        "The whole map"
      </menus.MenuItem>
    </menus.Menu>
  </div>
}
