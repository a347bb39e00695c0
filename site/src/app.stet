import browser
import icons { Icon }
import ./desk
import ./paint/ground
import ./views/controls { Controls }
import ./views/pairs { Pairs }

view Page() {
  <div class="app dark">
    <header class="masthead">
      <h1><Icon name={icons.satellite}/>"Clear Views"</h1>
      <p>"Find scenes that show the same ground before and after a disaster."</p>
    </header>
    <main>
      <Controls/>
      <div class="workspace">
        <div class="stack">
          <canvas
            width="2400"
            height="1600"
            style.width="100%"
            role="img"
            aria-label="The landscape"
            on.mount={element.get_context("2d")?.draw_image(ground.paint(desk.valley).canvas, 0, 0)}
          ></canvas>
        </div>
        <div class="stack"><Pairs/></div>
      </div>
    </main>
  </div>
}
