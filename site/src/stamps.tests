test "no shrimp or speck of a picture hides another, or falls off its stamp" {
  points = each(seats(1), seats(2), inner_seats(2), inner_seats(3))
  spacing = 1.0 / F64(points.size).sqrt()
  for i, point in points {
    expect point.distance_to(Point {}) + 0.5 * spacing < extent / 2.0
    expect points[..i].all(other => other.distance_to(point) > 0.7 * spacing)
  }
}
