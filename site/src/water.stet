// The water behind the shrimp. Its dust sinks, so that the shrimp seem to rise.
import browser
import ./easing { ramp }
import ./lens { Lens, Screen }
import ./noise { noise }
import ./pen { Pen, dot }

const mote_count = 110

pub fn draw(pen: Pen, lens: Lens) {
  // The further out the camera is, the nearer it has come to the surface.
  daylight = ramp(lens.tiers[0].side.log10(), 3.0, -5.0)
  depths = pen.create_linear_gradient(0, 0, 0, lens.screen.height)
  depths.add_color_stop(0, "hsl({212.0 - 10.0 * daylight} 75% {12.0 + 7.0 * daylight}%)")
  depths.add_color_stop(0.55, "hsl(222 70% {7.0 + 2.0 * daylight}%)")
  depths.add_color_stop(1, "hsl(230 60% 4%)")
  pen.fill_style = depths
  pen.fill_rect(0, 0, lens.screen.width, lens.screen.height)
  draw_sunbeams(pen, lens.screen, lens.time, 0.035 + 0.03 * daylight)
}

fn draw_sunbeams(pen: Pen, screen: Screen, time: F64, strength: F64) {
  Screen { width, height, .. } = screen
  light = pen.create_linear_gradient(0, 0, 0, 0.8 * height)
  light.add_color_stop(0, "rgb(150 220 255 / {strength})")
  light.add_color_stop(1, "rgb(150 220 255 / 0)")
  pen.fill_style = light
  for beam in 0..9 {
    foot = width * (0.16 * F64(beam) - 0.2 + 0.05 * (0.15 * time + 2.4 * F64(beam)).sin())
    pen.begin_path()
    pen.move_to(0.75 * width, -0.9 * height)
    pen.line_to(foot, 0.8 * height)
    pen.line_to(foot + width * (0.04 + 0.2 * noise(beam, 0)), 0.8 * height)
    pen.fill()
  }
}

// Each mote drifts outward as the camera dives, then fades and starts again from further in.
pub fn draw_dust(pen: Pen, lens: Lens) {
  Screen { width, height, porthole, .. } = lens.screen
  pen.fill_style = "#a8dcf5"
  for mote in 0..mote_count {
    nearness = (noise(mote, 1) + 0.3 * lens.tiers[0].side.ln()).floor_mod(1.0)
    sunk = (noise(mote, 2) + 0.025 * lens.time).floor_mod(1.0)
    spread = 1.3 + 2.0 * nearness * nearness
    x = porthole.center.x + (noise(mote, 3) - 0.5) * width * spread
    y = porthole.center.y + (sunk - 0.5) * height * spread
    pen.global_alpha = 1.3 * nearness * (1.0 - nearness)
    dot(pen, x, y, 0.8 * spread)
  }

  pen.global_alpha = 1
}
