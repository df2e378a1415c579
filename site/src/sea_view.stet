// The picture of the sea.
import browser
import ./paint/pen
import ./paint/terrain
import ./paint/towns
import ./play

// How many of the screen's own pixels the picture is across.
var pixels = 960

fn watch_size(element: HTMLElement) {
  ResizeObserver(_ => {
    @pixels = (F64(element.client_width) * window.device_pixel_ratio).to_int_clamped(24, 3000)
  }).observe(element)
}

fn paint_scenery(canvas: HTMLCanvasElement) {
  brush = pen.fresh(canvas, @pixels) else return
  terrain.sea(brush, play.waters.current)
  terrain.land(brush, play.waters.chart)
  for town in play.towns {
    towns.buildings(brush, play.waters.chart, town)
    towns.flags(brush, town, 0.0)
    towns.name(brush, play.waters.chart, town, 0.36)
  }
}

pub view Sea() {
  var scenery: HTMLCanvasElement? = none

  task repaint {
    restart on @scenery is none, @pixels, play.waters, play.towns

    paint_scenery(@scenery else return)
  }

  <div class="sea" on.mount={watch_size(element)}>
    <canvas id="scenery" aria-hidden="true" on.mount={@scenery = element}></canvas>
  </div>
}
