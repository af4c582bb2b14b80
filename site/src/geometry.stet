// Where groups are in the sea. A shrimp's cell has an area of 1, and y runs downward.
import ./counts { Count, Level, capacity, top_level }
import ./groups { Group }

pub data Point { x: F64 = 0.0, y: F64 = 0.0 }

pub fn Point.plus(self, other: Point) -> Point { Point { x: @x + other.x, y: @y + other.y } }

pub fn Point.minus(self, other: Point) -> Point { Point { x: @x - other.x, y: @y - other.y } }

pub fn Point.times(self, factor: F64) -> Point { Point { x: @x * factor, y: @y * factor } }

pub fn Point.toward(self, other: Point, share: F64) -> Point {
  @plus(other.minus(self).times(share))
}

pub fn Point.distance_to(self, other: Point) -> F64 { (@x - other.x).hypot(@y - other.y) }

// No part of a group is further from its center than this share of its side.
pub const reach = 0.8

// The honeycomb of one level: the center of its first group, and the steps to that one's neighbors.
data Grid { origin: Point, column: Point, row: Point }

const grids: List<Grid> = build_grids()

fn build_grids() -> List<Grid> {
  // With steps in the ratio √3 : 2 : 2, every level has the same shape as the one below it.
  unit = (2.0 / 39.0.sqrt()).sqrt()
  (width, height) = (3.0.sqrt() * unit, 13.0.sqrt() / 2.0 * unit)
  var all: List<Grid> = [
    Grid {
      origin: Point {},
      column: Point { x: width },
      row: Point { x: width / 2.0, y: -height },
    },
  ]
  for level in 0..top_level {
    Grid { origin, column, row } = all[level]
    all.push(Grid {
      origin: origin.plus(column.times(0.5)),
      column: row.times(3.0).minus(column),
      row: column.times(3.0).plus(row),
    })
  }

  all
}

// The center of a group. A partial group has the center that it would have if it were full.
pub fn center(group: Group) -> Point {
  Grid { origin, column, row } = grids[group.level]
  origin.plus(column.times(F64(group.cell.column))).plus(row.times(F64(group.cell.row)))
}

// The side of a square that has the area of a full group.
pub fn side(level: Level) -> F64 { F64(capacity(level)).sqrt() }

pub data Square { center: Point, side: F64 }

pub data Rectangle { left: F64, top: F64, right: F64, bottom: F64 }

pub fn rectangle_at(center: Point, width: F64, height: F64) -> Rectangle {
  (across, down) = (width / 2.0, height / 2.0)
  Rectangle {
    left: center.x - across,
    top: center.y - down,
    right: center.x + across,
    bottom: center.y + down,
  }
}

pub fn Rectangle.encloses(self, other: Rectangle) -> Bool {
  @left <= other.left and other.right <= @right and @top <= other.top and other.bottom <= @bottom
}

pub fn Rectangle.overlaps(self, other: Rectangle) -> Bool {
  @left < other.right and other.left < @right and @top < other.bottom and other.top < @bottom
}

// A square that fits closely around a swarm.
pub fn bounds(count: Count) -> Square {
  var pieces: List<Group> = [groups.swarm(count)]
  for _ in 0..min(3, pieces[0].level) { pieces = pieces.flat_map(piece => piece.parts()) }

  var low = center(pieces[0]), high = center(pieces[0])
  for piece in pieces {
    Point { x, y } = center(piece)
    low = Point { x: min(low.x, x), y: min(low.y, y) }
    high = Point { x: max(high.x, x), y: max(high.y, y) }
  }

  margin = 2.0 * reach * side(pieces[0].level)
  Square { center: low.plus(high).times(0.5), side: max(high.x - low.x, high.y - low.y) + margin }
}
