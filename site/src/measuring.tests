// The tests' own ways to place shrimp and to measure labels. Some of them repeat the page's code on
// purpose, so that one slip can't change both.
import ./character
import ./counts { Count }
import ./geometry { Point, Square }
import ./groups
import ./label_shapes { Label, pill_height, text_width }
import ./lens { Lens, Patch, Screen }
import ./reading { read_count }

pub fn find(number: Count, lens: Lens) -> Patch {
  lens.descend(lens.place_swarm(groups.swarm(number)), number, 0)
}

pub fn shrimp_up_to(count: Count, lens: Lens) -> List<Patch> {
  var all: List<Patch> = [lens.place_swarm(groups.swarm(count))]
  while all[0].group.level > 0 {
    all = all.flat_map(whole => whole.group.parts().map(part => lens.place_part(whole, part)))
  }

  all
}

// How far the tiles of a group reach, across or down.
pub fn extent(tiles: [Patch], lens: Lens) -> F64 {
  var widest = 0.0
  for a in tiles {
    for b in tiles {
      apart = a.at.minus(b.at)
      sides = lens.size(a.group.level) + lens.size(b.group.level)
      widest = max(widest, max(apart.x, apart.y) + sides / 2.0)
    }
  }

  widest
}

// Points on the outline of a shrimp's body, from shrimp_art.stet: the tip of its nose, the back of
// its head, its back and the blades of its tail.
const outline = [
  (0.385, -0.27), (0.03, -0.27), (-0.15, -0.22), (-0.31, -0.03), (-0.32, 0.1), (-0.2, 0.29),
  (-0.05, 0.41), (0.0, 0.37), (0.025, 0.3), (0.025, 0.24), (0.3, -0.13),
]

// The tip of a leg, and points on the antenna that curls in front of its legs.
const limbs = [(0.2, 0.05), (0.37, 0.2), (0.2, 0.34)]

fn drawn_at(points: [(F64, F64)], shrimp: Patch, lens: Lens) -> List<Point> {
  look = character.look(shrimp.group.first)
  (cos, sin) = (look.tilt.cos(), look.tilt.sin())
  [shrimp.at] + points.map(((x, y)) => {
    turned = Point {
      x: (x * cos + y * sin) * if look.faces_left { -1.0 } else { 1.0 },
      y: y * cos - x * sin,
    }

    shrimp.at.plus(turned.times(1.15 * lens.size(0)))
  })
}

pub fn hides_body(label: Label, shrimp: Patch, lens: Lens) -> Bool {
  label.distance_to(shrimp.at) <= lens.size(0)
    and drawn_at(outline, shrimp, lens).any(point => label.distance_to(point) < 0.0)
}

fn shows(at: Point, screen: Screen) -> Bool {
  0.0 <= at.x <= screen.width
    and 0.0 <= at.y <= screen.height
    and not screen.covers.any(it => it.left < at.x < it.right and it.top < at.y < it.bottom)
}

pub fn shows_shrimp(shrimp: Patch, lens: Lens) -> Bool {
  points = drawn_at(outline, shrimp, lens) + drawn_at(limbs, shrimp, lens)
  points.all(at => shows(at, lens.screen))
}

pub fn shows_label(label: Label, screen: Screen) -> Bool {
  (across, down) = (label.width() / 2.0, pill_height / 2.0)
  [(across, 0.0), (-across, 0.0), (0.0, down), (0.0, -down)].all(((x, y)) => {
    shows(label.at.plus(Point { x, y }), screen)
  })
}

// Whether it's whole on the canvas, and neither above the porthole nor below it.
pub fn is_in_sight(label: Label, screen: Screen) -> Bool {
  Square { center, side } = screen.porthole
  label.width() / 2.0 <= label.at.x <= screen.width - label.width() / 2.0
    and (label.at.y - center.y).abs() + pill_height / 2.0 <= side / 2.0 + 0.001
}

// The labels that have another's pill over some of their words.
pub fn covered(all: [Label]) -> List<Label> {
  all.filter(
    label => all.count(other => {
      apart = label.at.minus(other.at)
      2.0 * apart.x.abs() < text_width(label.text) + other.width() and apart.y.abs() < 15.0
    }) > 1
  )
}

// How many shrimp a label says that it stands for.
pub fn count_on(label: Label) -> Int {
  if label.kind == :shrimp { 1 } else { read_count(label.text) }
}

// The blue label is left out, since its shrimp are in the groups too.
pub fn total_of(all: [Label]) -> Int {
  all.filter(label => label.kind != :blue).sum(label => count_on(label))
}

pub fn blue_label(all: [Label]) -> Label {
  expect all.count(label => label.kind == :blue) == 1
  all.first_where(label => label.kind == :blue) else panic("there's one")
}
