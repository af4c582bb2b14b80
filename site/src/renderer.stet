// Puts a frame together, from the water at the back to the labels in front.
import browser
import ./counts { Count }
import ./crowd { Crowd }
import ./groups
import ./label_art
import ./label_shapes { Label }
import ./labels
import ./lens { Lens, Screen }
import ./painter { Painter }
import ./pen { Pen }
import ./stamps { Stamps, make_stamps }
import ./survey { Survey }
import ./water

// The water and the haze cover the screen many times over, but they're soft. So they're drawn on a
// small canvas, which is then stretched.
const backdrop_density = 0.125

pub type Renderer { pen: Pen, backdrop: Pen, stamps: Stamps }

pub fn attach(canvas: HTMLCanvasElement) -> Renderer? {
  Renderer {
    pen: try canvas.get_context("2d"),
    backdrop: try document.create_element("canvas").get_context("2d"),
    stamps: try make_stamps(screen_density()),
  }
}

// Returns the labels that it drew.
pub fn Renderer.draw(
  self,
  lens: Lens,
  crowd: Crowd,
  visited: Count?,
  is_at_blue: Bool,
) -> List<Label> {
  // The swarm is painted once, with just the crowd's shrimp.
  claim Painter.draw.calls.size == 1
  claim before Painter.draw(_, painted) {
    painted.covered == crowd.count and painted.blue == crowd.blue
  }

  // The ring goes around the visited shrimp, as soon as that's in the sea.
  claim (label_art.draw_ring called) == (visited is some(number) and number <= crowd.count)
  claim before label_art.draw_ring(shrimp: ringed) {
    ringed.group.level == 0 and ringed.group.first == visited
  }

  // A swarm is labeled once it's all there, and not before. A lone shrimp needs a visitor for that.
  claim (labels.for_frame called) == (crowd.is_at_rest and (crowd.count > 1 or visited == 1))
  claim before labels.for_frame(survey: labeled) {
    labeled.covered == crowd.goal.count and labeled.blue == crowd.goal.blue
  }

  claim before labels.for_frame(visited: named) {
    if visited is some(number) and number <= crowd.count { named?.group.first == number }
  }

  claim after labels.for_frame returned chosen { identical(result, chosen) }
  claim every label in result { label_art.draw(_, label) called }
  claim every label in result { label_art.draw_target(_, label) called }

  survey = Survey(crowd.count, crowd.blue, lens)
  ringed = if visited is some(number) and number <= crowd.count {
    lens.descend(lens.place_swarm(groups.swarm(crowd.count)), number, 0)
  } else {
    none
  }

  is_labeled = crowd.is_at_rest and (crowd.count > 1 or visited == 1)
  shown = if is_labeled { labels.for_frame(survey, lens, ringed, is_at_blue) } else { [] }

  fit(@backdrop, lens.screen, backdrop_density)
  water.draw(@backdrop, lens)
  Painter { pen: @backdrop, stamps: @stamps, lens, crowd }.draw_haze(survey)

  fit(@pen, lens.screen, screen_density())
  @pen.draw_image(@backdrop.canvas, 0, 0, lens.screen.width, lens.screen.height)
  water.draw_dust(@pen, lens)

  // Pointers and markers go behind the shrimp, so that they hide none.
  for label in shown { label_art.draw_target(@pen, label) }
  Painter { pen: @pen, stamps: @stamps, lens, crowd }.draw(survey)
  if ringed is some(shrimp) { label_art.draw_ring(@pen, shrimp, lens) }
  for label in shown { label_art.draw(@pen, label) }
  shown
}

fn screen_density() -> F64 { min(window.device_pixel_ratio, 2.0) }

// Gives the pen's canvas this many pixels to each of the screen's, and has it draw in the screen's.
fn fit(pen: Pen, screen: Screen, density: F64) {
  canvas = pen.canvas
  width = (screen.width * density).to_int_clamped(low: 1)
  height = (screen.height * density).to_int_clamped(low: 1)
  if canvas.width != width or canvas.height != height {
    canvas.width = width
    canvas.height = height
  }

  pen.set_transform(F64(width) / screen.width, 0, 0, F64(height) / screen.height, 0, 0)
}
