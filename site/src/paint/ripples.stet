// Streaks of foam that drift with the water, to show which way it goes and how fast.
import browser
import math { pi }
import random
import ../rules/current { Current }
import ../rules/grid { Point }
import ./pen { Pen, stroke }

const ripple_count = 320
const lifetime = 3.0

// A streak trails behind for this many seconds' travel, so it's longer in faster water.
const trail_seconds = 0.32

data Ripple { point: Point, age: F64 }

pub type Ripples { ripples: List<Ripple>, rng: random.Rng }

pub fn Ripples.new() -> Ripples {
  var rng = random.new(1)
  ripples = List.filled_by(ripple_count, _ => Ripple {
    point: anywhere(edit rng),
    age: rng.float() * lifetime,
  })

  Ripples { ripples, rng }
}

fn anywhere(edit rng: random.Rng) -> Point {
  Point { x: rng.float() * F64(grid.columns), y: rng.float() * F64(grid.rows) }
}

pub fn Ripples.advance(edit self, current: Current, seconds: F64) {
  for edit ripple in @ripples {
    ripple.age += seconds
    ripple.point += current.velocity_at(ripple.point) * seconds
    if ripple.age > lifetime {
      ripple = Ripple { point: anywhere(edit @rng), age: ripple.age.floor_mod(lifetime) }
    }
  }
}

pub fn Ripples.paint(self, pen: Pen, current: Current) {
  for ripple in @ripples {
    head = ripple.point
    middle = head - current.velocity_at(head) * (trail_seconds / 2.0)
    tail = middle - current.velocity_at(middle) * (trail_seconds / 2.0)
    if [head, middle, tail].any(point => current.land.covers(point)) { continue }

    pen.global_alpha = 0.3 * (ripple.age / lifetime * pi).sin()
    pen.begin_path()
    pen.move_to(head.x, head.y)
    pen.quadratic_curve_to(middle.x, middle.y, tail.x, tail.y)
    stroke(pen, "#e6fbff", 0.04)
  }

  pen.global_alpha = 1
}
