// Small pictures that are drawn once on a sheet, and copied from it thousands of times a frame.
import browser
import ./character { Markings, Shell }
import ./counts { Level, capacity }
import ./geometry { Point }
import ./groups
import ./lens { tightest_huddle }
import ./noise { noise }
import ./pen { Pen, dot }
import ./shrimp_art

// Groups lie flat at one level and stand upright at the next.
pub type Picture =
  | glow
  | plain_shrimp
  | striped_shrimp
  | spotted_shrimp
  | ten_shrimp
  | flat_ten
  | upright_ten
  | flat_hundred
  | upright_hundred

pub type Color = shell(Shell) | blue

pub table portrait(markings: Markings) -> Picture {
  :plain   => :plain_shrimp
  :striped => :striped_shrimp
  :spotted => :spotted_shrimp
}

const blue_hue = 178.0
const hues: List<F64> = Shell.all.map(shell => shell.hue) + [blue_hue]

// A picture flickers if it's shrunk by more than half, so there's a sheet for each of these sizes.
const stamp_sizes = [8.0, 16.0, 32.0, 64.0, 128.0, 256.0]

// How wide a stamp is, for a group whose side is 1.
const extent = 2.0 * geometry.reach

// How large each of that group's parts is, once it has huddled.
const part_side = (1.0 - tightest_huddle) / geometry.side(1)

// A sheet has a row for each picture, and a column for each color.
data Sheet { canvas: HTMLCanvasElement, pen: Pen, stamp_pixels: F64 }

pub type Stamps { sheets: List<Sheet>, density: F64 }

// `density` is how many of the canvas's pixels there are to one of the page's.
pub fn make_stamps(density: F64) -> Stamps? {
  var sheets = List<Sheet>()
  for pixels in stamp_sizes { sheets.push(try blank_sheet(pixels)) }
  stamps = Stamps { sheets, density }
  stamps.paint()

  // A browser that loses its GPU gives each canvas back blank.
  for sheet in stamps.sheets { sheet.canvas.on_contextrestored(_ => stamps.paint()) }

  stamps
}

fn blank_sheet(stamp_pixels: F64) -> Sheet? {
  canvas = document.create_element("canvas")
  canvas.width = stamp_pixels * F64(hues.size)
  canvas.height = stamp_pixels * F64(Picture.all.size)
  Sheet { canvas, pen: try canvas.get_context("2d"), stamp_pixels }
}

// Paints the largest sheet, and shrinks each into the next.
fn Stamps.paint(self) {
  for i, sheet in reverse @sheets {
    Sheet { canvas, pen, .. } = sheet
    pen.reset_transform()
    pen.clear_rect(0, 0, canvas.width, canvas.height)
    match @sheets.get(i + 1) {
      some(larger) => pen.draw_image(larger.canvas, 0, 0, canvas.width, canvas.height)
      none => draw_pictures(pen, sheet.stamp_pixels)
    }
  }
}

fn draw_pictures(pen: Pen, stamp_pixels: F64) {
  scale = stamp_pixels / extent
  for row, picture in Picture.all {
    for column, hue in hues {
      (x, y) = (F64(column) + 0.5, F64(row) + 0.5)
      pen.set_transform(scale, 0, 0, scale, x * stamp_pixels, y * stamp_pixels)
      draw_picture(pen, picture, hue)
    }
  }
}

// Draws a picture of a group whose side is `size`.
pub fn Stamps.press(self, pen: Pen, picture: Picture, color: Color, at: Point, size: F64) {
  width = size * extent
  sharp_enough = @sheets.find_where(sheet => sheet.stamp_pixels >= width * @density)
  Sheet { canvas, stamp_pixels: pixels, .. } = @sheets[sharp_enough else (@sheets.size - 1)]
  column = if color is :shell(shell) { Int(shell) } else { Shell.all.size }
  (left, top) = (F64(column) * pixels, F64(Int(picture)) * pixels)
  (x, y) = (at.x - width / 2.0, at.y - width / 2.0)
  pen.draw_image(canvas, left, top, pixels, pixels, x, y, width, width)
}

fn draw_picture(pen: Pen, picture: Picture, hue: F64) {
  // A picture has as many shrimp or specks as its name says.
  claim match picture {
    :glow => shrimp_art.draw never called and draw_specks never called
    :plain_shrimp | :striped_shrimp | :spotted_shrimp => shrimp_art.draw.calls.size == 1
    :ten_shrimp => shrimp_art.draw.calls.size == 10
    else => draw_specks.calls.size == 1
  }

  claim before draw_specks(points: points) {
    points.size == if picture is :flat_ten | :upright_ten { 10 } else { 100 }
  }

  // A portrait has the color and the markings that it's looked up by.
  claim before shrimp_art.draw(_, shell_hue, markings) {
    picture == :ten_shrimp or (picture == portrait(markings) and identical(shell_hue, hue))
  }

  match picture {
    :glow => draw_glow(pen, hue)
    :plain_shrimp => shrimp_art.draw(pen, hue, :plain, 0.0)
    :striped_shrimp => shrimp_art.draw(pen, hue, :striped, 0.0)
    :spotted_shrimp => shrimp_art.draw(pen, hue, :spotted, 0.0)
    :ten_shrimp => draw_ten_shrimp(pen, hue)
    :flat_ten => draw_specks(pen, hue, seats(1))
    :upright_ten => draw_specks(pen, hue, seats(2))
    :flat_hundred => draw_specks(pen, hue, inner_seats(3))
    :upright_hundred => draw_specks(pen, hue, inner_seats(2))
  }
}

// Where the ten parts of a group are, if its side is 1.
fn seats(level: Level) -> List<Point> {
  claim result.size == 10

  whole = groups.swarm(capacity(level))
  middle = geometry.center(whole)
  whole.parts().map(part => geometry.center(part).minus(middle).times(1.0 / geometry.side(level)))
}

// Where the hundred parts of its parts are.
fn inner_seats(level: Level) -> List<Point> {
  claim result.size == 100

  seats(level).flat_map(outer => seats(level - 1).map(inner => outer.plus(inner.times(part_side))))
}

fn draw_glow(pen: Pen, hue: F64) {
  light = pen.create_radial_gradient(0, 0, 0, 0, 0, geometry.reach)
  for stop in 0..=8 {
    out = F64(stop) / 8.0
    light.add_color_stop(out, "hsl({hue} 100% 58% / {(1.0 - out * out).powi(3)})")
  }

  pen.fill_style = light
  dot(pen, 0.0, 0.0, geometry.reach)
}

fn draw_backlight(pen: Pen, hue: F64) {
  pen.global_alpha = if hue == blue_hue { 0.55 } else { 0.38 }
  draw_glow(pen, hue)
  pen.global_alpha = 1
}

fn draw_ten_shrimp(pen: Pen, hue: F64) {
  draw_backlight(pen, hue)
  for i, seat in seats(1) {
    pen.save()
    pen.translate(seat.x, seat.y)
    pen.scale(part_side, part_side)
    pen.rotate(-0.8 * noise(i, 0))
    shrimp_art.draw(pen, hue + 30.0 * (noise(i, 1) - 0.5), :plain, 0.0)
    pen.restore()
  }
}

// However many specks there are, they cover the same area, so dividing a group keeps its
// brightness.
fn draw_specks(pen: Pen, hue: F64, points: [Point]) {
  claim dot.calls.size == points.size + 1  // The backlight is a dot too.

  draw_backlight(pen, hue)
  spacing = 1.0 / F64(points.size).sqrt()
  for i, point in points {
    at = point.plus(Point { x: noise(i, 0) - 0.5, y: noise(i, 1) - 0.5 }.times(0.3 * spacing))
    pen.fill_style = "hsl({hue + 30.0 * (noise(i, 2) - 0.4)} 100% {62.0 + 22.0 * noise(i, 3)}%)"
    dot(pen, at.x, at.y, (0.22 + 0.2 * noise(i, 4)) * spacing)
  }
}
