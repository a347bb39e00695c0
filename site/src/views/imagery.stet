// A canvas that shows some of the catalog's scenes, pieced together.
import browser
import ../desk
import ../paint/ground
import ../paint/mosaic { Layer, Studio }
import ../paint/sheet { Sheet }
import ../world/geometry

// This is slow to make, so it's kept for as long as the landscape is.
var studio: Studio? = none

fn with_studio(paint: fn(Studio) -> Sheet) -> Sheet {
  if @studio?.seed != desk.seed { @studio = Studio(desk.valley) }
  paint(@studio else panic("the studio has just been made"))
}

fn layer(id: Int) -> Layer {
  scene = desk.scenes[id]
  Layer { scene, capture: desk.archive.captures[id], days: scene.listing.days_from(desk.event) }
}

pub view Imagery(ids: [Int], label: Str, ...canvas) {
  var screen: CanvasRenderingContext2D? = none
  var is_stale = true
  live wanted: List<Int> = copy ids

  task repaint {
    restart on @screen is none, @wanted, desk.seed, desk.event

    @is_stale = true
    pen = @screen else return

    // The figures come first, and a drag doesn't stop to paint each pair that it passes.
    await sleep(80ms)
    layers = @wanted.map(id => layer(id))
    pen.draw_image(with_studio(it => it.paint(layers)).canvas, 0, 0)
    @is_stale = false
  }

  <canvas
    width={geometry.width * ground.full_scale}
    height={geometry.height * ground.full_scale}
    role="img"
    aria-label={label}
    aria-busy={@is_stale}
    on.mount={@screen = element.get_context("2d")}
    ...
  ></canvas>
}

// The landscape with no clouds and no flood, to draw an outline on.
pub view BareGround(...canvas) {
  <canvas
    key={desk.seed}
    width={geometry.width * ground.full_scale}
    height={geometry.height * ground.full_scale}
    role="img"
    aria-label="The landscape"
    on.mount={element.get_context("2d")?.draw_image(with_studio(it => it.ground).canvas, 0, 0)}
    ...
  ></canvas>
}
