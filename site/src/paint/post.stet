// Paints the bottles, and the dotted tracks that the next ones will take.
import browser
import math { tau }
import ../rules/ocean { Bottle }
import ../rules/people { Culture }
import ../rules/waters { Forecast }
import ./pen { Pen, disc, line, paper, placed, slab, stroke }

// The dots creep along as `seconds` passes, to show which way the track goes.
pub fn track(pen: Pen, forecast: Forecast, seconds: F64) {
  color = forecast.village.people.culture().color
  trace_track(pen, forecast)
  pen.set_line_dash([0.001, 0.36])
  pen.line_dash_offset = -seconds * 0.5
  stroke(pen, "rgb(255 250 240 / 0.85)", 0.185)
  stroke(pen, color, 0.125)
  pen.set_line_dash(List<F64>())
}

// A thin line shows where a track would move to.
pub fn possible_track(pen: Pen, forecast: Forecast) {
  pen.global_alpha = 0.75
  trace_track(pen, forecast)
  stroke(pen, "rgb(255 250 240 / 0.5)", 0.085)
  stroke(pen, forecast.village.people.culture().color, 0.05)
  track_end(pen, forecast)
  pen.global_alpha = 1
}

fn trace_track(pen: Pen, forecast: Forecast) {
  pen.begin_path()
  for waypoint in forecast.track.waypoints { pen.line_to(waypoint.point.x, waypoint.point.y) }
}

// An envelope marks where a letter would wash up, and a cross where it would be lost.
pub fn track_end(pen: Pen, forecast: Forecast) {
  if forecast.track.fate is :afloat { return }
  color = forecast.village.people.culture().color
  placed(pen, forecast.track.end().point.kept_inside(0.3, 0.3), 1.0, () => {
    disc(pen, paper, 0.0, 0.0, 0.28)
    disc(pen, color, 0.0, 0.0, 0.24)
    if forecast.track.fate is :lost {
      line(pen, paper, 0.06, [(-0.09, -0.09), (0.09, 0.09)])
      line(pen, paper, 0.06, [(-0.09, 0.09), (0.09, -0.09)])
    } else {
      slab(pen, paper, -0.15, -0.105, 0.3, 0.21, radius: 0.03)
      line(pen, color, 0.03, [(-0.14, -0.09), (0.0, 0.03), (0.14, -0.09)])
    }
  })
}

pub fn bottle(pen: Pen, floating: Bottle, sender: Culture, seconds: F64) {
  here = floating.point_at(seconds)
  placed(pen, here, 1.15, () => {
    pen.rotate(heading(floating, seconds) + 0.3 * ((here.x + here.y) * 1.7).sin())
    pen.begin_path()
    pen.ellipse(0.02, 0, 0.42, 0.23, 0, 0, tau)
    stroke(pen, "rgb(255 255 255 / 0.35)", 0.04)
    slab(pen, "#c58a4e", 0.24, -0.045, 0.12, 0.09, radius: 0.02)
    slab(pen, "#bdf2e0", 0.08, -0.06, 0.2, 0.12, radius: 0.03)
    slab(pen, "#bdf2e0", -0.29, -0.135, 0.44, 0.27, radius: 0.1)
    stroke(pen, "#17566e", 0.025)
    slab(pen, paper, -0.22, -0.065, 0.3, 0.13, radius: 0.03)
    slab(pen, sender.color, -0.15, -0.125, 0.16, 0.25)
  })
}

fn heading(floating: Bottle, seconds: F64) -> F64 {
  // In the eye of an eddy, a lap is so short that a bottle would spin if it turned with it.
  if floating.track.fate is :afloat and floating.track.end().seconds < 1.0 { return 0.0 }
  (floating.point_at(seconds + 0.2) - floating.point_at(seconds - 0.2)).angle()
}
