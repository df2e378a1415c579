// The picture of the sea. The scenery is painted when it changes, and the traffic on every frame.
import browser
import ./double_click
import ./editing
import ./news
import ./notice
import ./paint/pen
import ./paint/ripples { Ripples }
import ./paint/scene { Frame }
import ./paint/signs { Label }
import ./paint/towns
import ./play
import ./pointer
import ./rules/grid
import ./session
import ./words

// A hidden tab gets no frames, so a long gap counts as a short one.
const longest_frame_seconds = 0.25

// In CSS pixels, and then in the screen's own.
var width = 960.0
var pixels = 960

// Only a pen can measure a name, so each frame brings these up to date.
var labels: List<Label> = []

// In tiles. On a small screen, names don't shrink with the rest of the picture.
live text_height = max(0.36, 9.5 * F64(grid.columns) / @width)

live name_signs =
  signs.laid_out(play.chart, @labels, play.forecasts, @text_height, sites: editing.beach_sites)

fn watch_size(element: HTMLElement) {
  ResizeObserver(_ => {
    @width = max(F64(element.client_width), 100.0)
    @pixels = (@width * window.device_pixel_ratio).to_int_clamped(100, 3000)
  }).observe(element)
}

// Runs the sea's clock, by the browser's frames.
fn animate(canvas: HTMLCanvasElement) {
  var foam = Ripples(), last_frame = await Window.next_frame()
  loop {
    now = await Window.next_frame()
    seconds = min((now - last_frame) / 1000.0, longest_frame_seconds) * play.pace.speed
    last_frame = now
    session.advance(seconds)
    foam.advance(play.waters.current, seconds)
    paint_frame(canvas, foam)
  }
}

fn paint_frame(canvas: HTMLCanvasElement, foam: Ripples) {
  brush = pen.fresh(canvas, @pixels) else return
  measure_names(brush)
  scene.traffic(brush, Frame {
    ocean: play.game.ocean,
    foam,
    settled: play.towns,
    name_signs: @name_signs,
    sites: editing.beach_sites,
    cursor: editing.cursor,
    preview: if editing.preview is some(tracks) { tracks[..] } else { [] },
    forecasts: play.forecasts,
    splashes: news.recent_splashes,
    text_height: @text_height,
  })
}

fn measure_names(brush: pen.Pen) {
  measured = play.chart.villages.map(village => {
    towns.label(brush, village, play.names.shown(village.people))
  })

  // Even an equal list would have the names laid out again, which is too slow for every frame.
  if measured != @labels { @labels = measured }
}

fn press(event: PointerEvent) {
  if double_click.was_meant_for_a_button(event) { return }
  match event.button {
    0 => editing.press(editing.tool, event.id, pointer.press(event))
    2 => editing.press(:dig, event.id, pointer.press(event))
    else => {}
  }
}

fn press_key(event: KeyEvent) {
  match event.key {
    "ArrowUp" => editing.move_cursor(:north)
    "ArrowRight" => editing.move_cursor(:east)
    "ArrowDown" => editing.move_cursor(:south)
    "ArrowLeft" => editing.move_cursor(:west)
    "Enter" | " " => editing.use_at_cursor()
    else => return
  }

  event.prevent_default()
}

pub view Sea() {
  var scenery: HTMLCanvasElement? = none

  task repaint {
    restart on @scenery is none, @pixels, play.waters, play.towns

    brush = pen.fresh(@scenery else return, @pixels) else return
    scene.scenery(brush, play.waters, play.towns, play.limits.spent_tiles(play.chart))
  }

  <div
    class="sea"
    role="application"
    aria-label="The sea. The arrow keys pick a tile, and Enter uses the tool on it."
    tabindex="0"
    on.mount={watch_size(element)}
    on.pointerdown={press(event)}
    on.pointermove={editing.move(event.id, pointer.follow(event))}
    on.pointerup={editing.release(event.id, pointer.release(event).tile())}
    on.pointercancel={
      pointer.forget(event)
      editing.release(event.id, none)
    }
    on.pointerleave={editing.look_away()}
    on.blur={
      editing.point_at(none)
      notice.dismiss_on(:move_focus_off_sea)
    }
    on.contextmenu={event.prevent_default()}
    on.keydown={press_key(event)}
  >
    <canvas id="scenery" aria-hidden="true" on.mount={@scenery = element}></canvas>
    <canvas id="traffic" aria-hidden="true" on.mount={await animate(element)}></canvas>
  </div>
  <Remark/>
}

// A notice comes before a preview's words, and either before the tool's hint. Only the hint takes
// up room on the page, so nothing that's said in its place can move the sea.
view Remark() {
  live hint = words.hint(editing.tool, play.limits, play.chart)
  live latest: Text =
    notice.text else words.changes(play.forecasts, editing.preview else play.forecasts, play.names)
  live has_news = not @latest.is_empty()

  <div class="hint-room" data-hint={@hint}>
    <div class="rail">
      <p class="remark" class.news={@has_news} class.refused={notice.is_refusal} role="status">
        if @has_news { {@latest} } else { <span class="muted">{@hint}</span> }
      </p>
    </div>
  </div>
}
