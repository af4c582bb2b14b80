// Draws one shrimp, facing right, to fit a cell of side 1 around the origin.
import browser
import math { tau }
import ./character { Markings }
import ./pen { Pen, dot }

// A plate of the shell. `angle` points toward the head.
data Plate { x: F64, y: F64, length: F64, depth: F64, angle: F64 }

// From the tail forward, so that each overlaps the one behind it.
const plates: List<Plate> = [
  Plate { x: -0.165, y: 0.245, length: 0.066, depth: 0.038, angle: -2.45 },
  Plate { x: -0.222, y: 0.175, length: 0.068, depth: 0.054, angle: -2.05 },
  Plate { x: -0.248, y: 0.09, length: 0.072, depth: 0.07, angle: -1.65 },
  Plate { x: -0.232, y: 0.0, length: 0.078, depth: 0.086, angle: -1.2 },
  Plate { x: -0.182, y: -0.072, length: 0.082, depth: 0.098, angle: -0.8 },
  Plate { x: -0.108, y: -0.122, length: 0.085, depth: 0.104, angle: -0.42 },
]

// `time` is in seconds, and moves the legs and antennae.
pub fn draw(pen: Pen, hue: F64, markings: Markings, time: F64) {
  pen.save()
  pen.scale(1.15, 1.15)
  pen.line_cap = :round
  pen.line_join = :round
  pen.stroke_style = "hsl({hue + 10.0} 95% 80% / 0.85)"
  draw_legs(pen, time)
  draw_antennae(pen, time)

  shell = pen.create_radial_gradient(0.0, 0.08, 0.1, 0.0, 0.08, 0.4)
  shell.add_color_stop(0.0, "hsl({hue + 24.0} 100% 90%)")
  shell.add_color_stop(0.4, "hsl({hue + 8.0} 100% 73%)")
  shell.add_color_stop(1.0, "hsl({hue - 4.0} 90% 57%)")
  pen.fill_style = shell
  pen.stroke_style = "hsl({hue - 8.0} 75% 42% / 0.55)"
  pen.line_width = 0.005
  draw_tail(pen, time)
  for plate in plates { draw_plate(pen, plate) }
  draw_head(pen)
  draw_markings(pen, markings)
  draw_face(pen)
  pen.restore()
}

fn draw_plate(pen: Pen, plate: Plate) {
  pen.begin_path()
  pen.ellipse(plate.x, plate.y, plate.length, plate.depth, plate.angle, 0, tau)
  pen.fill()
  pen.stroke()
}

fn draw_tail(pen: Pen, time: F64) {
  spread = 0.36 + 0.05 * (2.0 * time).sin()
  for blade in [-1.5, 1.5, -0.5, 0.5] {
    angle = 0.4 + blade * spread
    (x, y) = (-0.135 + 0.078 * angle.cos(), 0.272 + 0.078 * angle.sin())
    draw_plate(pen, Plate { x, y, length: 0.085, depth: 0.026, angle })
  }
}

fn draw_legs(pen: Pen, time: F64) {
  pen.line_width = 0.01
  pen.begin_path()
  for i, plate in plates[1..] {
    inward = plate.angle + tau / 4.0 + 0.22 * (7.0 * time + F64(i)).sin()
    length = plate.depth + 0.048
    pen.move_to(plate.x, plate.y)
    pen.line_to(plate.x + length * inward.cos(), plate.y + length * inward.sin())
  }

  for leg in 0..5 {
    hip = 0.01 + 0.04 * F64(leg)
    kick = 0.018 * (3.5 * time + 0.9 * F64(leg)).sin() + 0.016 * F64(leg)
    pen.move_to(hip, -0.09)
    pen.quadratic_curve_to(hip + 0.06 + kick, 0.0, hip + 0.01 + 1.6 * kick, 0.1 - 0.3 * hip)
  }

  pen.stroke()
}

fn draw_antennae(pen: Pen, time: F64) {
  wave = 0.025 * (1.4 * time).sin()
  pen.line_width = 0.006
  pen.begin_path()
  pen.move_to(0.29, -0.17)
  pen.bezier_curve_to(0.56, -0.36, 0.12, -0.52 + wave, -0.36, -0.29 - wave)
  pen.move_to(0.29, -0.15)
  pen.bezier_curve_to(0.54, -0.17, 0.48 - wave, 0.2, 0.2 + wave, 0.34)
  pen.move_to(0.29, -0.16)
  pen.quadratic_curve_to(0.4, -0.18, 0.45, -0.25 + wave)
  pen.stroke()
}

fn draw_head(pen: Pen) {
  pen.begin_path()
  pen.move_to(-0.07, -0.243)
  pen.bezier_curve_to(0.03, -0.28, 0.14, -0.262, 0.22, -0.238)
  pen.quadratic_curve_to(0.3, -0.225, 0.385, -0.27)
  pen.quadratic_curve_to(0.34, -0.215, 0.295, -0.195)
  pen.bezier_curve_to(0.33, -0.1, 0.16, -0.025, -0.025, -0.04)
  pen.bezier_curve_to(-0.085, -0.07, -0.11, -0.19, -0.07, -0.243)
  pen.fill()
  pen.stroke()
}

fn draw_markings(pen: Pen, markings: Markings) {
  pen.fill_style = "rgb(255 250 240 / 0.7)"
  for plate in plates {
    Plate { x, y, depth, angle, .. } = plate
    match markings {
      :plain => return
      :striped => {
        pen.begin_path()
        pen.ellipse(
          x - 0.02 * angle.cos(),
          y - 0.02 * angle.sin(),
          0.013,
          0.9 * depth,
          angle,
          0,
          tau,
        )
        pen.fill()
      }
      :spotted => {
        dot(pen, x + 0.55 * depth * angle.sin(), y - 0.55 * depth * angle.cos(), 0.19 * depth)
        dot(pen, x - 0.035 * angle.cos(), y - 0.035 * angle.sin(), 0.12 * depth)
      }
    }
  }
}

fn draw_face(pen: Pen) {
  pen.line_width = 0.007
  pen.begin_path()
  pen.arc(0.245, -0.15, 0.04, 0.7, 2.0)
  pen.stroke()
  pen.fill_style = "#fff6ec"
  dot(pen, 0.2, -0.19, 0.04)
  pen.fill_style = "#151029"
  dot(pen, 0.205, -0.193, 0.031)
  pen.fill_style = "#ffffff"
  dot(pen, 0.215, -0.205, 0.01)
}
