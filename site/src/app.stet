import icons { Icon }
import widgets/shortcuts { Command }
import widgets/toasts
import widgets/tooltips
import ./desk
import ./outlining
import ./views/catalog { Catalog }
import ./views/controls { Controls }
import ./views/holes { Holes, InUse }
import ./views/inspection { MisleadingListing }
import ./views/map { MapPanel }
import ./views/pairs { Pairs }
import ./views/timeline { Timeline }

type Order = take_back | cancel | compare

live commands: List<Command<Order>> = if outlining.is_drawing {
  [
    Command { id: :take_back, label: "Take back a corner", keys: "backspace" },
    Command { id: :cancel, label: "Stop drawing", keys: "escape" },
  ]
} else if outlining.held is not none {
  [Command { id: :cancel, label: "Put the corner back", keys: "escape" }]
} else if desk.inspected is not none {
  [Command { id: :compare, label: "Go back to the comparison", keys: "escape" }]
} else {
  []
}

fn run(order: Order) {
  match order {
    :take_back => outlining.take_back_corner()
    :compare => desk.inspect(none)
    :cancel => outlining.cancel()
  }
}

view Page() {
  var listener = shortcuts.Listener()

  <div class="app dark" on.keydown={if @listener.press(event, @commands) is some(order) { run(order) }}>
    <header class="masthead">
      <h1><Icon name={icons.satellite}/>"Clear Views"</h1>
      <p>"Find scenes that show the same ground before and after a disaster."</p>
    </header>
    <main>
      <Controls/>
      <div class="workspace">
        <div class="stack">
          <MapPanel/><Timeline/>
        </div>
        <div class="stack"><Pairs/><Holes/><MisleadingListing/><InUse/></div>
      </div>
      <Catalog/>
    </main>
    <toasts.ToastList/>
    <tooltips.Tooltips/>
  </div>
}
