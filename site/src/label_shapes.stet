// What a label is, and how much room it, a marker and the visited shrimp's ring take.
import ./counts { Count }
import ./geometry { Point }
import ./lens { Lens }

pub type Kind = full | partial | blue | shrimp | visited

// The place that a label points at, and the first of the shrimp that are there.
pub data Target { at: Point, first: Count }

pub data Label { text: Text, at: Point, kind: Kind, target: Target? = none }

// A label is a pill around its words. These are in pixels.
pub const pill_height = 18.0
pub const padding = 4.0
pub const pointer_length = 7.0
pub const marker_radius = 12.0
pub const ring_gap = 5.0

pub fn ring_radius(lens: Lens) -> F64 { 0.58 * lens.size(0) }

// The room that words get. A wider font is squeezed to fit, so the layout is the same in any font.
pub fn text_width(text: Str) -> F64 {
  narrow = text.bytes.count(letter => letter is ' ' | ',' | '.' | 'i' | 'l' | 't')
  3.0 * F64(narrow) + 6.5 * F64(text.size - narrow)
}

pub fn Label.width(self) -> F64 { text_width(@text) + 2.0 * padding }

// A partial group that's too small to see or to tap has a marker on its place.
pub fn Label.marker(self) -> Target? {
  if @kind == :partial { @target } else { none }
}

// A pill's spine runs between the centers of its round ends.
pub fn Label.half_spine(self) -> F64 { max(@width() - pill_height, 0.0) / 2.0 }

// The nearest point of its spine.
pub fn Label.nearest_to(self, point: Point) -> Point {
  half = @half_spine()
  Point { x: point.x.clamp(@at.x - half, @at.x + half), y: @at.y }
}

// From the edge of the pill. It's negative inside.
pub fn Label.distance_to(self, point: Point) -> F64 {
  @nearest_to(point).distance_to(point) - pill_height / 2.0
}

// Two pills may share their padding.
pub fn Label.covers(self, other: Label) -> Bool {
  apart = @at.minus(other.at)
  apart.y.abs() < pill_height and apart.x.abs() < (@width() + other.width()) / 2.0 - padding
}

// A label that's any higher is out of the porthole.
pub fn ceiling(lens: Lens) -> F64 {
  lens.screen.porthole.center.y - lens.screen.porthole.side / 2.0 + pill_height / 2.0
}
