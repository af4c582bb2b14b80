test "a full group's center is in the middle of its parts" {
  whole = groups.swarm(capacity(each(2..=15)))
  group = whole.parts()[7]
  var total = Point {}
  for part in group.parts() { total = total.plus(center(part)) }
  expect total.times(0.1).distance_to(center(group)) < 0.000001
}

test "at every level, a group has as much water as it has shrimp" {
  level = each(0..=15)
  Grid { column, row, .. } = grids[level]
  area = (column.x * row.y - column.y * row.x).abs()
  expect (area / F64(capacity(level))).is_near(1.0, 0.000000001)
}

test "a swarm's last shrimp is within its bounds, and in reach of each of its groups" (
  count: Count,
) {
  var group = groups.swarm(count), around = List<Group>()
  while group.level > 0 {
    around.push(group)
    parts = group.parts()
    group = parts[parts.size - 1]
  }

  expect around.all(it => center(it).distance_to(center(group)) + 0.5 < reach * side(it.level))
  square = bounds(count)
  offset = center(group).minus(square.center)
  expect max(offset.x.abs(), offset.y.abs()) + 0.5 < square.side / 2.0
}
