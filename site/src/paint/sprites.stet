// The little pictures. Each is drawn at the origin, and those that stand on the ground stand on it.
import browser
import math { tau }
import ../rules/people { Culture }
import ./pen { Pen, disc, fill, ink, line, paper, polygon, slab, stroke }

pub const timber = "#86593a"

pub fn house(pen: Pen, roof: Culture) {
  shadow(pen, 0.27)
  slab(pen, paper, -0.2, -0.22, 0.4, 0.23)
  slab(pen, "#e3d6bf", -0.2, -0.22, 0.4, 0.06)
  slab(pen, timber, -0.12, -0.13, 0.08, 0.14)
  slab(pen, ink, 0.05, -0.13, 0.07, 0.07)
  polygon(pen, roof.color, [(-0.24, -0.22), (-0.15, -0.41), (0.15, -0.41), (0.24, -0.22)])
  stroke(pen, roof.color, 0.04)
}

pub fn tree(pen: Pen, culture: Culture) {
  shadow(pen, 0.16)
  match culture {
    :coral => palm(pen)
    :amber => leafy_tree(pen, "#35803f", "#ffe23d")
    :violet => leafy_tree(pen, "#9a6fe0", "#d9c4fa")
    :rose => leafy_tree(pen, "#f9aecf", "#ffffff")
    :cobalt => pine(pen)
    :ember => leafy_tree(pen, "#e2661f", "#ffb347")
    :lime => cactus(pen)
    :slate => cypress(pen)
  }
}

fn shadow(pen: Pen, radius: F64) {
  pen.begin_path()
  pen.ellipse(0.03, 0.01, radius, 0.06, 0, 0, tau)
  fill(pen, "rgb(30 70 40 / 0.25)")
}

fn palm(pen: Pen) {
  line(pen, timber, 0.06, [(0.0, 0.0), (0.0, -0.2), (0.05, -0.44)])
  pen.begin_path()
  for tip in [(-0.22, -0.32), (-0.17, -0.54), (0.24, -0.56), (0.31, -0.33)] {
    pen.move_to(0.05, -0.44)
    pen.quadratic_curve_to((tip.0 + 0.05) / 2.0, tip.1 / 2.0 - 0.35, tip.0, tip.1)
  }

  stroke(pen, "#1f8a4c", 0.085)
}

fn leafy_tree(pen: Pen, leaves: Str, blossom: Str) {
  line(pen, timber, 0.06, [(0.0, 0.0), (0.0, -0.25)])
  for bough in [(-0.1, -0.29), (0.1, -0.3), (0.0, -0.43)] {
    disc(pen, leaves, bough.0, bough.1, 0.14)
    disc(pen, blossom, bough.0 * 1.2, bough.1, 0.04)
  }
}

fn pine(pen: Pen) {
  line(pen, timber, 0.06, [(0.0, 0.0), (0.0, -0.15)])
  polygon(pen, "#1c6157", [(-0.21, -0.1), (0.0, -0.46), (0.21, -0.1)])
  polygon(pen, "#28786b", [(-0.15, -0.31), (0.0, -0.64), (0.15, -0.31)])
}

fn cactus(pen: Pen) {
  line(pen, "#2e8b57", 0.12, [(0.0, -0.04), (0.0, -0.46)])
  line(pen, "#2e8b57", 0.08, [(-0.15, -0.36), (-0.14, -0.22), (0.14, -0.17), (0.15, -0.3)])
  disc(pen, "#ff6f91", 0.0, -0.53, 0.04)
}

fn cypress(pen: Pen) {
  pen.begin_path()
  pen.move_to(0, -0.7)
  pen.quadratic_curve_to(0.22, -0.1, 0, 0)
  pen.quadratic_curve_to(-0.22, -0.1, 0, -0.7)
  fill(pen, "#24492f")
}

// It flies to the right of the origin.
pub fn flag(pen: Pen, culture: Culture) {
  top = (0.0, -0.13)
  bottom = (0.0, 0.13)
  match culture {
    :rose => polygon(pen, culture.color, [top, (0.46, -0.13), (0.3, 0.0), (0.46, 0.13), bottom])
    :ember => polygon(pen, culture.color, [top, (0.52, 0.0), bottom])
    else => slab(pen, culture.color, 0.0, -0.13, 0.42, 0.26)
  }

  stroke(pen, paper, 0.025)
  emblem(pen, culture)
}

fn emblem(pen: Pen, culture: Culture) {
  match culture {
    :coral => disc(pen, paper, 0.21, 0.0, 0.07)
    :amber => slab(pen, paper, 0.0, -0.035, 0.42, 0.07)
    :violet => polygon(pen, paper, [(0.1, 0.0), (0.21, -0.08), (0.32, 0.0), (0.21, 0.08)])
    :cobalt => {
      slab(pen, paper, 0.0, -0.025, 0.42, 0.05)
      slab(pen, paper, 0.12, -0.13, 0.05, 0.26)
    }
    :lime => {
      slab(pen, paper, 0.21, -0.13, 0.21, 0.13)
      slab(pen, paper, 0.0, 0.0, 0.21, 0.13)
    }
    :slate => {
      disc(pen, paper, 0.2, 0.0, 0.08)
      disc(pen, culture.color, 0.24, -0.01, 0.07)
    }
    :rose | :ember => {}
  }
}

// It runs to the right, from the middle of a beach's tile out over the water.
pub fn jetty(pen: Pen, culture: Culture) {
  slab(pen, timber, 0.26, -0.13, 0.56, 0.26, radius: 0.03)
  for plank in 0..4 {
    slab(pen, "#d3a068", 0.28 + F64(plank) * 0.135, -0.11, 0.11, 0.22)
  }

  disc(pen, paper, 0.88, 0.0, 0.15)
  disc(pen, culture.color, 0.88, 0.0, 0.11)
}
