// Puts a frame together, from the water at the back to the labels in front.
import browser
import ./counts { Count }
import ./crowd { Crowd }
import ./groups
import ./label_art
import ./labels
import ./lens { Lens, Patch, Screen }
import ./painter { Painter }
import ./stamps { Stamps, make_stamps }
import ./survey { Survey }
import ./water

type Pen = CanvasRenderingContext2D

// The water and the haze cover the screen many times over, but they're soft. So they're drawn on a
// small canvas, which is then stretched.
const backdrop_density = 0.125

pub type Renderer { pen: Pen, backdrop: Pen, stamps: Stamps }

pub fn attach(canvas: HTMLCanvasElement) -> Renderer? {
  Renderer {
    pen: try canvas.get_context("2d"),
    backdrop: try document.create_element("canvas").get_context("2d"),
    stamps: try make_stamps(screen_density()),
  }
}

pub fn Renderer.draw(self, lens: Lens, crowd: Crowd, visited: Count?) {
  // The swarm is painted once, with just the crowd's shrimp.
  claim Painter.draw.calls.size == 1
  claim before Painter.draw(_, painted) {
    painted.covered == crowd.count and painted.lit == crowd.lit
  }

  // The ring goes around the visited shrimp, as soon as that's in the sea.
  claim (label_art.draw_ring called) == (visited is some(number) and number <= crowd.count)
  claim before label_art.draw_ring(shrimp: ringed) {
    ringed.group.level == 0 and ringed.group.first == visited
  }

  // A swarm is labeled once it's all there, and not before. A lone shrimp needs a visitor for that.
  claim (draw_labels called) == (crowd.is_at_rest and (crowd.count > 1 or visited == 1))
  claim before draw_labels(survey: labeled) {
    labeled.covered == crowd.goal.count and labeled.lit == crowd.goal.lit
  }

  claim before draw_labels(visited: named) {
    if visited is some(number) and number <= crowd.count { named?.group.first == number }
  }

  survey = Survey(crowd.count, crowd.lit, lens)
  fit(@backdrop, lens.screen, backdrop_density)
  water.draw(@backdrop, lens)
  Painter { pen: @backdrop, stamps: @stamps, lens, crowd }.draw_haze(survey)

  fit(@pen, lens.screen, screen_density())
  @pen.draw_image(@backdrop.canvas, 0, 0, lens.screen.width, lens.screen.height)
  water.draw_specks(@pen, lens)
  Painter { pen: @pen, stamps: @stamps, lens, crowd }.draw(survey)

  var ringed: Patch? = none
  if visited is some(number) and number <= crowd.count {
    shrimp = lens.descend(lens.place_swarm(groups.swarm(crowd.count)), number, 0)
    label_art.draw_ring(@pen, shrimp, lens.size(0))
    ringed = shrimp
  }

  if crowd.is_at_rest and (crowd.count > 1 or visited == 1) {
    draw_labels(@pen, survey, lens, ringed)
  }
}

fn draw_labels(pen: Pen, survey: Survey, lens: Lens, visited: Patch?) {
  claim every label in labels.for_frame(survey, lens, visited) { label_art.draw(_, label) called }

  for label in labels.for_frame(survey, lens, visited) { label_art.draw(pen, label) }
}

fn screen_density() -> F64 { min(window.device_pixel_ratio, 2.0) }

// Gives the pen's canvas this many pixels to each of the screen's, and has it draw in the screen's.
fn fit(pen: Pen, screen: Screen, density: F64) {
  canvas = pen.canvas
  width = (screen.width * density).to_int_clamped(low: 1)
  height = (screen.height * density).to_int_clamped(low: 1)
  if canvas.width != width or canvas.height != height {
    canvas.width = width
    canvas.height = height
  }

  pen.set_transform(F64(width) / screen.width, 0, 0, F64(height) / screen.height, 0, 0)
}
