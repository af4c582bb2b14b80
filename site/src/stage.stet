// The canvas, and the loop that draws it.
import browser
import page
import ./camera
import ./counts { Count }
import ./geometry { Point, Square }
import ./lens { Lens, Screen }
import ./painter { Painter }
import ./stamps { make_stamps }
import ./survey { Survey }
import ./water

pub view Stage(count: Count, lit: Int) {
  fn animate(canvas: HTMLCanvasElement) {
    pen = canvas.get_context("2d") else return
    stamps = make_stamps() else return
    loop {
      now = await Window.next_frame()
      screen = measure() else continue
      fit(canvas, pen, screen)
      lens = Lens(camera.framing(count), screen, time: now / 1000.0)
      water.draw(pen, lens)
      Painter { pen, stamps, lens, survey: Survey(count, lit, lens) }.draw()
    }
  }

  <canvas
    id="sea"
    role="img"
    aria-label="{count} shrimp"
    on.mount={await animate(element)}
  ></canvas>
  <div id="porthole"></div>
}

// The style sheet decides what the panels leave uncovered, by where it puts #porthole.
fn measure() -> Screen? {
  (sea, clear) = (try page.rect("#sea"), try page.rect("#porthole"))
  side = min(clear.width, clear.height)
  if side < 1.0 { return none }
  center = Point { x: clear.x - sea.x + clear.width / 2.0, y: clear.y - sea.y + clear.height / 2.0 }
  Screen { width: sea.width, height: sea.height, porthole: Square { center, side } }
}

fn fit(canvas: HTMLCanvasElement, pen: CanvasRenderingContext2D, screen: Screen) {
  density = min(window.device_pixel_ratio, 2.0)
  width = (screen.width * density).to_int_clamped()
  height = (screen.height * density).to_int_clamped()
  if canvas.width != width or canvas.height != height {
    canvas.width = width
    canvas.height = height
  }

  pen.set_transform(density, 0, 0, density, 0, 0)
}
