// Short flourishes: a ring where a bottle's journey ends, and hearts over new pen pals.
import browser
import math { tau }
import ../rules/grid { Point }
import ../rules/people { Culture }
import ./pen { Pen, fill, paper, placed, scatter, stroke }

pub table Kind | seconds: F64 {
  ring         | 1.0
  hearts       | 3.0
}

pub data Splash { kind: Kind, point: Point, culture: Culture, age: F64 = 0.0 }

const heart_count = 11

pub fn Splash.is_over(self) -> Bool { @age >= @kind.seconds }

pub fn Splash.paint(self, pen: Pen) {
  progress = min(@age / @kind.seconds, 1.0)
  spread = 1.0 - (1.0 - progress).powi(3)
  placed(pen, @point, 1.0, () => {
    pen.global_alpha = 1.0 - progress.powi(3)
    match @kind {
      :ring => ring(pen, @culture, spread)
      :hearts => hearts(pen, @culture, spread)
    }
  })
}

fn ring(pen: Pen, culture: Culture, spread: F64) {
  pen.begin_path()
  pen.arc(0, 0, 0.3 + 0.55 * spread, 0, tau)
  stroke(pen, paper, 0.16 - 0.12 * spread)
  stroke(pen, culture.color, 0.09 - 0.08 * spread)
}

fn hearts(pen: Pen, culture: Culture, spread: F64) {
  for i in 0..heart_count {
    angle = tau * F64(i) / F64(heart_count)
    place = Point { x: angle.cos(), y: angle.sin() - 0.3 } * (spread * (1.5 + scatter(i)))
    placed(pen, place, 0.7 + 0.6 * scatter(i + heart_count), () => {
      pen.begin_path()
      pen.move_to(0, 0.2)
      pen.bezier_curve_to(-0.45, -0.1, -0.12, -0.36, 0, -0.12)
      pen.bezier_curve_to(0.12, -0.36, 0.45, -0.1, 0, 0.2)
      stroke(pen, paper, 0.07)
      fill(pen, culture.color)
    })
  }
}
