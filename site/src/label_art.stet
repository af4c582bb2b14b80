// Draws the marks that go over the picture.
import browser
import math { tau }
import ./geometry { Point }
import ./label_shapes { Kind, Label, marker_radius, pill_height, ring_radius, text_width }
import ./lens { Lens, Patch }
import ./pen { Pen }

// The colors of the pill and of its text.
table colors(kind: Kind, is_marked: Bool) -> (Str, Str) {
  :full    | _     => ("rgb(6 10 26 / 0.82)", "#ffeadf")
  :partial | false => ("rgb(20 34 62 / 0.9)", "#ffffff")
  :partial | true  => ("#4d63a8", "#ffffff")
  :blue    | _     => ("#6ff5ea", "#032b2b")
  :shrimp  | _     => ("rgb(6 10 26 / 0.82)", "#a6bad0")
  :visited | _     => ("#b8401c", "#ffffff")
}

pub fn draw(pen: Pen, label: Label) {
  (paper, ink) = colors(label.kind, label.marker() is not none)
  (x, y) = (label.at.x, label.at.y)
  pen.font = "600 11px system-ui, sans-serif"
  pen.text_align = :center
  width = label.width()

  pen.fill_style = paper
  pen.begin_path()
  pen.round_rect(x - width / 2.0, y - pill_height / 2.0, width, pill_height, pill_height / 2.0)
  pen.fill()
  pen.fill_style = ink
  pen.fill_text(label.text, x, y + 4.0, max_width: text_width(label.text))
}

// Draws a label's pointer, and its marker if it has one.
pub fn draw_target(pen: Pen, label: Label) {
  aim = label.target?.at else return
  is_marked = label.marker() is not none
  if is_marked { draw_marker(pen, aim) }

  gap = if is_marked { marker_radius } else { 0.0 }
  root = label.nearest_to(aim)
  step = aim.minus(root).times(1.0 / aim.distance_to(root))
  (base, tip) = (root.plus(step.times(7.0)), aim.minus(step.times(gap)))

  // A long pointer passes behind shrimp, so it's thinner.
  half = (60.0 / tip.distance_to(base)).clamp(1.5, 5.0)
  pen.fill_style = colors(label.kind, is_marked).0
  pen.begin_path()
  pen.move_to(base.x + half * step.y, base.y - half * step.x)
  pen.line_to(tip.x, tip.y)
  pen.line_to(base.x - half * step.y, base.y + half * step.x)
  pen.fill()
}

// A hollow diamond, in a color that no shrimp has, is neither a speck nor the visitor's ring.
fn draw_marker(pen: Pen, at: Point) {
  reach = marker_radius - 1.0
  pen.stroke_style = "#9db4ff"
  pen.line_width = 1.5
  pen.begin_path()
  pen.move_to(at.x, at.y - reach)
  pen.line_to(at.x + reach, at.y)
  pen.line_to(at.x, at.y + reach)
  pen.line_to(at.x - reach, at.y)
  pen.close_path()
  pen.stroke()
}

// Circles the shrimp that's being visited, so that it can be found even when it's only a speck.
pub fn draw_ring(pen: Pen, shrimp: Patch, lens: Lens) {
  pen.stroke_style = "#fff3ea"
  pen.line_width = 2
  pen.begin_path()
  pen.arc(shrimp.at.x, shrimp.at.y, max(ring_radius(lens), 7.0), 0, tau)
  pen.stroke()
}
