// What everything is drawn with.
import browser
import math { tau }

pub type Pen = CanvasRenderingContext2D

pub fn dot(pen: Pen, x: F64, y: F64, radius: F64) {
  pen.begin_path()
  pen.arc(x, y, radius, 0, tau)
  pen.fill()
}
