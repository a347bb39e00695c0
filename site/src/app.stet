import icons { Icon }
import ./views/controls { Controls }
import ./views/map { MapPanel }
import ./views/pairs { Pairs }

view Page() {
  <div class="app dark">
    <header class="masthead">
      <h1><Icon name={icons.satellite}/>"Clear Views"</h1>
      <p>"Find scenes that show the same ground before and after a disaster."</p>
    </header>
    <main>
      <Controls/>
      <div class="workspace">
        <div class="stack">
          <MapPanel/>
        </div>
        <div class="stack"><Pairs/></div>
      </div>
    </main>
  </div>
}
