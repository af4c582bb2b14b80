// Draws the tiles of a survey.
import browser
import ./character { Shell }
import ./crowd { Crowd }
import ./easing { ramp }
import ./geometry { Point }
import ./lens { Lens, Patch }
import ./pen { Pen }
import ./shrimp_art
import ./stamps { Color, Picture, Stamps }
import ./survey { Survey }

pub data Painter { pen: Pen, stamps: Stamps, lens: Lens, crowd: Crowd }

// A shrimp that's this many grains across is drawn afresh in each frame, so that its legs move.
const animated_size = 4.5

pub fn Painter.draw(self, survey: Survey) {
  // Each tile in view is drawn once, with its shrimp if it's a single one, and nothing else is.
  spec seen = survey.tiles.filter(tile => tile.is_in_view).map(tile => tile.patch)
  claim Painter.draw_light.calls.size == seen.size
  claim every patch in seen { Painter.draw_light(_, patch) called }
  claim Painter.draw_shrimp.calls.size == seen.count(patch => patch.group.level == 0)
  claim every patch in seen {
    if patch.group.level == 0 { Painter.draw_shrimp(_, patch) called }
  }

  in_view = survey.in_view()
  @pen.global_composite_operation = :lighter
  for patch in in_view { @draw_light(patch) }

  @pen.global_composite_operation = :source_over
  for patch in in_view {
    if patch.group.level == 0 { @draw_shrimp(patch) }
  }

  @pen.global_alpha = 1
}

// The glow that full groups cast on the water.
pub fn Painter.draw_haze(self, survey: Survey) {
  @pen.save()
  @pen.global_composite_operation = :lighter
  for patch in survey.divided {
    if not patch.group.is_full() { continue }
    grains = @grains(patch)
    @press(:glow, patch, 0.16 * ramp(grains, 3.2, 8.0) * ramp(grains, 40.0, 14.0), swell: 1.5)
  }

  @pen.restore()
}

// A tile that has just been divided off looks as it did in its parent, and gains detail as it
// grows.
fn Painter.draw_light(self, patch: Patch) {
  // Only a group of ten looks like ten shrimp, and a single shrimp never looks like a group.
  claim before Painter.press(_, picture, pressed) {
    identical(pressed, patch) and (picture == :glow) == (patch.group.level == 0)
  }

  claim (Painter.press(_, :ten_shrimp) called) == (patch.group.level == 1)

  // One picture fades in as the other fades out, so the tile never vanishes.
  claim any Painter.press(opacity: opacity) returned _ { not (opacity < 0.2) }

  if patch.group.level == 0 {
    strength = if @color(patch) == :blue { 0.6 } else { 0.2 }
    return @press(:glow, patch, strength)
  }

  (coarse, fine): (Picture, Picture) = match patch.group.level {
    1 => (:flat_ten, :ten_shrimp)
    level if level % 2 == 1 => (:flat_ten, :flat_hundred)
    else => (:upright_ten, :upright_hundred)
  }

  detail = ramp(@grains(patch), 1.0, 1.7)
  @press(coarse, patch, 1.0 - detail)
  @press(fine, patch, detail)
}

fn Painter.draw_shrimp(self, patch: Patch) {
  // Near or far, it's drawn once, with the shell and markings that go with its number.
  spec own = character.look(patch.group.first)
  claim shrimp_art.draw.calls.size + Stamps.press.calls.size == 1
  claim before shrimp_art.draw(_, hue, markings) {
    hue == own.shell.hue and markings == own.markings
  }

  claim before Stamps.press(_, _, picture, color) {
    picture == stamps.portrait(own.markings) and color == :shell(own.shell)
  }

  look = character.look(patch.group.first)
  size = @lens.size(0)
  (at, presence) = @entrance(patch)
  @pen.save()
  @pen.global_alpha = presence
  @pen.translate(at.x, at.y)
  @pen.scale(if look.faces_left { -1.0 } else { 1.0 }, 1.0)
  @pen.rotate(-look.tilt)
  if @grains(patch) > animated_size {
    @pen.scale(size, size)
    shrimp_art.draw(@pen, look.shell.hue, look.markings, @lens.time + 40.0 * look.tilt)
  } else {
    @stamps.press(@pen, stamps.portrait(look.markings), :shell(look.shell), Point {}, size)
  }

  @pen.restore()
}

fn Painter.press(self, picture: Picture, patch: Patch, opacity: F64, swell: F64 = 1.0) {
  claim opacity < 0.01 or Stamps.press(_, _, picture) called
  claim before Stamps.press(color: color) { (color == :blue) == (patch.group.last <= @crowd.blue) }

  if opacity < 0.01 { return }
  (at, presence) = @entrance(patch)
  @pen.global_alpha = opacity * presence
  @stamps.press(@pen, picture, @color(patch), at, swell * @lens.size(patch.group.level))
}

// Where a patch is and how solid it looks, since newcomers rise into their places from below.
fn Painter.entrance(self, patch: Patch) -> (Point, F64) {
  presence = @crowd.presence(patch.group.last)
  depth = (1.0 - presence).powi(2) * 0.15 * @lens.screen.porthole.side
  (patch.at.plus(Point { y: depth }), presence)
}

fn Painter.grains(self, patch: Patch) -> F64 { @lens.tiers[patch.group.level].side / @lens.grain }

fn Painter.color(self, patch: Patch) -> Color {
  if patch.group.last <= @crowd.blue { return :blue }
  :shell(Shell.all[(3.3 + 2.6 * patch.tint).to_int_clamped(low: 0, high: Shell.all.size - 1)])
}
