// Tests a whole frame's labels, for swarms of any size. clearings.tests has those of up to 500.
import ./camera
import ./counts { Count }
import ./crowd { Swarm }
import ./geometry { Square }
import ./label_shapes { Target, marker_radius, pill_height }
import ./measuring { blue_label, count_on, covered, extent, find, is_in_sight }
import ./noise { noise }
import ./picking
import ./screens { all_screens, bare_square, large_monitor, phone, sideways_phone }
import ./swarms { with_a_remainder, with_a_tiny_blue }

// Framed swarms

test "a framed swarm's labels are whole and apart, however it sways" (
  digits: u32,
  places: u8,
  leap: u16,
  time: u8,
) {
  set_time_limit(120s)
  size = 10.0.pow(F64(places % 15) + noise(digits, 0))
  count = size.to_int_clamped(low: 2, high: counts.max_count)
  blue = (size / 1000.0.pow(noise(leap, 1))).to_int_clamped(low: 1, high: count - 1)
  for screen in all_screens {
    lens = Lens(camera.framing(count), screen, time: F64(time))
    survey = Survey(count, blue, lens)
    all = for_frame(survey, lens)
    expect covered(all) == []

    // A labeled group is at least 70 pixels across, so this keeps each label by its own. In a
    // smaller swarm, labels go where there's room, and clearings.tests looks at each of those.
    for label in for_groups(survey, lens) {
      expect count <= 500
        or all.any(it => it.text == label.text and it.at.distance_to(label.at) < 50.0)
    }

    for label in all {
      expect label.width() / 2.0 <= label.at.x <= screen.width - label.width() / 2.0
      expect pill_height / 2.0 <= label.at.y <= screen.height - pill_height / 2.0
    }
  }
}

test "a last group under 12 pixels across has a marker on its place, which no label hides" (
  digits: u32,
  places: u8,
  blue_places: u8,
  time: u8,
) {
  set_time_limit(120s)
  Swarm { count, blue } = with_a_remainder(digits, places, blue_places)
  for screen in all_screens {
    lens = Lens(camera.framing(count), screen, time: F64(time))
    survey = Survey(count, blue, lens)
    all = for_frame(survey, lens)
    last = all.first_where(label => label.kind == :partial) else continue
    first_of_last = count - count_on(last) + 1
    tiles = survey.in_view().filter(tile => tile.group.first >= first_of_last)
    if last.marker() is some(Target { at, first }) {
      expect first == first_of_last and extent(tiles, lens) < 2.0 * marker_radius + 4.0
      expect tiles.any(tile => tile.at.distance_to(at) < 6.0)
      expect all.all(label => label.distance_to(at) >= marker_radius)
    } else {
      expect extent(tiles, lens) >= 12.0
    }
  }
}

// Visits

test "labels are apart all the way down to any shrimp" (number: counts.Count, zoom: u8, time: u8) {
  set_time_limit(120s)
  for side in [1.9 + F64(zoom) / 50.0, 1.07.powi(zoom)] {
    lens = Lens(Square { ..camera.close_up(number), side }, phone, time: F64(time))
    expect covered(for_frame(Survey(number, number / 900, lens), lens)) == []
  }
}

test "however it sways, a close-up has its number below the ring and inside the porthole" (
  number: Count,
  time: u8,
) {
  set_time_limit(120s)
  for screen in all_screens {
    lens = Lens(camera.close_up(number), screen, time: F64(time))
    shrimp = find(number, lens)
    all = for_frame(Survey(counts.max_count, number, lens), lens, shrimp)
    expect covered(all) == [] and all.count(label => label.text == all[0].text) == 1
    expect all[0].at.y - pill_height / 2.0 > shrimp.at.y + 0.58 * lens.size(0) + 2.0
    expect all[0].at.y + pill_height / 2.0 < screen.porthole.center.y + screen.porthole.side / 2.0
  }
}

// Visits a shrimp under each label in turn, and looks for a label on its ring of 7 pixels.
fn hides_a_ring(count: Count, blue: Int, lens: Lens) -> Bool {
  survey = Survey(count, blue, lens)
  for_frame(survey, lens).any(label => {
    number = picking.shrimp_at(label.at, count, lens) else return false
    shrimp = find(number, lens)
    for_frame(survey, lens, shrimp).any(other => other.distance_to(shrimp.at) < 8.0)
  })
}

test "no label hides the ring around a speck in a billion" {
  billion = 1_000_000_000
  expect not hides_a_ring(billion, 1_000_000, Lens(camera.framing(billion), bare_square))
}

test "no label hides the ring around a speck in any swarm of a thousand or more" (
  digits: u32,
  places: u8,
  time: u8,
) {
  set_time_limit(120s)
  size = 10.0.pow(F64(3 + places % 12) + noise(digits, 0))
  count = size.to_int_clamped(low: 1, high: counts.max_count)
  lens = Lens(camera.framing(count), phone, time: F64(time))
  expect not hides_a_ring(count, count / 500, lens)
}

// The blue

test "a blue that's too small to see has a label that points at its place" (
  digits: u32,
  places: u8,
  leap: u16,
  time: u8,
) {
  set_time_limit(120s)
  Swarm { count, blue } = with_a_tiny_blue(digits, places, leap)
  for screen in all_screens {
    // There such a blue can be 20 pixels across, so its edge is further from its first shrimp.
    if screen == large_monitor { continue }
    lens = Lens(camera.framing(count), screen, time: F64(time))
    label = blue_label(for_frame(Survey(count, blue, lens), lens))
    expect count_on(label) == blue and is_in_sight(label, screen)
    expect label.target is some(aim) and aim.at.distance_to(find(1, lens).at) < 10.0
  }
}

fn flown_to_blue(count: Count, blue: Count, lens: Lens) -> List<Label> {
  for_frame(Survey(count, blue, lens), lens, is_at_blue: true)
}

test "flown in to any blue, its count is in sight, and keeps to one place as it sways" (
  digits: u32,
  places: u8,
  leap: u16,
  time: u8,
) {
  set_time_limit(300s)
  size = 10.0.pow(F64(places % 15) + noise(digits, 0))
  blue = size.to_int_clamped(low: 1, high: counts.max_count - 1)
  more = 1e15.pow(noise(leap, 1)).to_int_clamped(low: 1, high: counts.max_count - blue)
  for screen in all_screens {
    lens = Lens(camera.framing(blue), screen, time: F64(time))
    all = flown_to_blue(blue + more, blue, lens)
    label = blue_label(all)
    expect count_on(label) == blue and is_in_sight(label, screen)
    expect covered(all) == []

    // A marker has the first claim on its place, and the label steps aside when they meet.
    if all.any(it => it.marker() is not none) { continue }
    later = Lens(camera.framing(blue), screen, time: lens.time + 2.0)
    moved = blue_label(flown_to_blue(blue + more, blue, later)).at.distance_to(label.at)
    expect moved < 0.06 * screen.porthole.side
  }
}

test "a marker at the top doesn't push the blue label out of sight" {
  all = flown_to_blue(2017, 2016, Lens(camera.framing(2016), sideways_phone))
  expect is_in_sight(blue_label(all), sideways_phone) and all[1].marker() is not none
}

test "a larger swarm that's only just out of view doesn't push the blue label out of sight" {
  all = flown_to_blue(201, 30, Lens(camera.framing(30), sideways_phone))
  expect is_in_sight(blue_label(all), sideways_phone)
}
