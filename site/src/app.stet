import browser
import ./paint/ground
import ./world/landscape { Landscape }

live valley = Landscape(1)

view Page() {
  <main>
    <h1>"Clear Views"</h1>
    <canvas
      width="2400"
      height="1600"
      style.width="1200px"
      role="img"
      aria-label="The landscape"
      on.mount={element.get_context("2d")?.draw_image(ground.paint(@valley).canvas, 0, 0)}
    ></canvas>
  </main>
}
