// Draws the marks that go over the picture.
import browser
import math { tau }
import ./labels { Kind, Label }
import ./lens { Patch }

// The colors of the pill and of its text.
table colors(kind: Kind) -> (Str, Str) {
  :full    => ("rgb(6 10 26 / 0.82)", "#ffeadf")
  :partial => ("rgb(20 34 62 / 0.9)", "#ffffff")
  :lit     => ("#6ff5ea", "#032b2b")
  :shrimp  => ("rgb(6 10 26 / 0.82)", "#a6bad0")
  :visited => ("#b8401c", "#ffffff")
}

pub fn draw(pen: CanvasRenderingContext2D, label: Label) {
  (paper, ink) = colors(label.kind)
  (x, y) = (label.at.x, label.at.y)
  pen.font = "600 11px system-ui, sans-serif"
  pen.text_align = :center
  (width, height) = (label.width(), labels.height)

  pen.fill_style = paper
  pen.begin_path()
  pen.round_rect(x - width / 2.0, y - height / 2.0, width, height, height / 2.0)
  if label.kind == :lit {
    pen.move_to(x + 5.0, y + 8.0)
    pen.line_to(x, y + 15.0)
    pen.line_to(x - 5.0, y + 8.0)
  }

  pen.fill()
  pen.fill_style = ink
  pen.fill_text(label.text, x, y + 4.0, max_width: labels.text_width(label.text))
}

// Circles the shrimp that's being visited, so that it can be found even when it's only a speck.
pub fn draw_ring(pen: CanvasRenderingContext2D, shrimp: Patch, size: F64) {
  pen.stroke_style = "#fff3ea"
  pen.line_width = 2
  pen.begin_path()
  pen.arc(shrimp.at.x, shrimp.at.y, max(0.58 * size, 7.0), 0, tau)
  pen.stroke()
}
