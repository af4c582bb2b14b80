// Tests a whole frame's labels, for a swarm or a blue of up to 500.
import ./camera
import ./countable { as_countable }
import ./labels { for_frame }
import ./lens { Screen }
import ./measuring {
  blue_label, count_on, covered, find, hides_body, is_in_sight, shows_label, shows_shrimp,
  shrimp_up_to, total_of,
}
import ./noise { noise }
import ./screens { all_pages, all_screens, laptop, tall_phone, tall_phone_page, wide_phone_page }

// Framed swarms

test "in every framed swarm of up to 500, however it sways, labels add up and hide no shrimp" {
  set_time_limit(300s)
  count: Count = each(2..=500)
  for i, screen in all_screens {
    lens = Lens(camera.framing(count), screen, time: 100.0 * noise(count, i))
    blue = min([1, 10, 88][(count + i) % 3], count - 1)
    all = for_frame(Survey(count, blue, lens), lens)
    for number in 1..=count {
      shrimp = find(number, lens)
      expect not all.any(label => hides_body(label, shrimp, lens))
    }

    for label in all {
      expect label.width() / 2.0 <= label.at.x <= screen.width - label.width() / 2.0
      expect (label.at.y - screen.porthole.center.y).abs() < screen.porthole.side / 2.0
    }

    expect total_of(all) == count and covered(all) == []
  }
}

test "in every framed swarm of up to 500, each label is beside its own group, and sways with the swarm" {
  set_time_limit(300s)
  count: Count = each(2..=500)
  for i, screen in all_screens {
    lens = Lens(camera.framing(count), screen, time: 100.0 * noise(count, i))
    all = for_frame(Survey(count, 0, lens), lens)

    // They're listed from the last group to the first.
    var last: Int = count
    for label in all {
      size = count_on(label)
      own = List.filled_by(size, back => find(last - back, lens))
      expect own.any(shrimp => label.distance_to(shrimp.at) < 1.8 * lens.size(0) + 20.0)
      if label.kind == :shrimp {
        expect label.text == "No. {last}" and label.at.y > own[0].at.y
      }

      last -= size
    }

    later = Lens(camera.framing(count), screen, time: lens.time + 1.0)
    drift =
      later.place_swarm(groups.swarm(count)).at.minus(lens.place_swarm(groups.swarm(count)).at)
    for at, label in for_frame(Survey(count, 0, later), later) {
      expect label.text == all[at].text and label.at.distance_to(all[at].at.plus(drift)) < 0.001
    }
  }
}

fn framed_texts(count: Count, blue: Int, screen: Screen) -> List<Text> {
  lens = Lens(camera.framing(count), screen)
  for_frame(Survey(count, blue, lens), lens).map(label => label.text)
}

test "fewer groups are labeled only where there's no room" {
  expect framed_texts(10, 1, laptop).size == 10
  expect framed_texts(47, 10, tall_phone) == ["7", "10", "10", "10", "10"]
  expect framed_texts(88, 10, tall_phone) == ["88"]
  expect framed_texts(365, 10, laptop) == ["65", "100", "100", "100"]
  expect framed_texts(365, 10, tall_phone) == ["65", "100", "100", "100", "10"]
}

test "a label points at one blue shrimp in a swarm of up to 500, unless it's over 20 pixels long" {
  set_time_limit(300s)
  count: Count = each(2..=500)
  for screen in all_screens {
    lens = Lens(camera.framing(count), screen)
    if lens.size(0) > 20.0 { continue }
    expect blue_label(for_frame(Survey(count, 1, lens), lens)).target?.at == find(1, lens).at
  }
}

test "flown in to a blue of up to 500, its count is the only label, and hides none of it" {
  set_time_limit(300s)
  blue: Count = each(1..=500)
  for i, screen in all_screens {
    lens = Lens(camera.framing(blue), screen, time: 100.0 * noise(blue, i))
    count: Count = blue + [1, 12, 1000][(blue + i) % 3]
    all = for_frame(Survey(count, blue, lens), lens, is_at_blue: true)
    label = blue_label(all)
    expect all.size == 1 and label.text == "{blue}" and is_in_sight(label, screen)

    last = if as_countable(count, lens) is not none { count } else { blue }
    for number in 1..=last { expect not hides_body(label, find(number, lens), lens) }
    expect label.target is some(Target { at, first })
      and first <= blue
      and find(first, lens).at.distance_to(at) < lens.size(0) / 2.0
  }
}

// Swarms that have been moved

// A framed swarm is enlarged by `zoom`, and the camera is dragged toward `angle`, which is in
// radians. `time` sets the sway.
data Drag { count: Count, page: Screen, zoom: F64, angle: F64, time: F64 }

// Small swarms come up as often as large ones.
fn any_drag(seed: u32) -> Drag {
  Drag {
    count: 501.0.pow(noise(seed, 0)).to_int_clamped(low: 1, high: 500),
    page: all_pages[seed % all_pages.size],
    zoom: 0.625 + 0.8 * noise(seed, 1),
    angle: 6.3 * noise(seed, 2),
    time: 100.0 * noise(seed, 3),
  }
}

// The drag goes on for as long as all the shrimp are whole and in view. These are the lenses at the
// start, the middle and the end of that.
fn Drag.lenses(self) -> List<Lens> {
  frame = camera.framing(@count)
  step = Point { x: @angle.cos(), y: @angle.sin() }.times(0.02 * frame.side)
  var all = List<Lens>()
  for steps in 0..=35 {
    view = Square { center: frame.center.plus(step.times(F64(steps))), side: frame.side / @zoom }
    lens = Lens(view, @page, time: @time)
    is_in_view = shrimp_up_to(@count, lens).all(shrimp => shows_shrimp(shrimp, lens))
    if is_in_view { all.push(lens) } else if not all.is_empty() { break }
  }

  if all.size <= 3 { all } else { [all[0], all[all.size / 2], all[all.size - 1]] }
}

test "wherever a swarm of up to 500 is all in view, its labels are too, add up and hide no shrimp" (
  seed: u32,
) {
  set_time_limit(300s)

  // A lone shrimp is labeled only during a visit, which the tests of visits have.
  drag = any_drag(seed)
  count = max(2, drag.count)
  for lens in Drag { ..drag, count }.lenses() {
    shrimp = shrimp_up_to(count, lens)
    all = for_frame(Survey(count, min(10, count - 1), lens), lens)
    for label in all {
      expect not shrimp.any(it => hides_body(label, it, lens))
      expect shows_label(label, drag.page)
    }

    expect total_of(all) == count
  }
}

test "wherever a blue of up to 500 is all in view, its count is the only label, and hides none" (
  seed: u32,
) {
  set_time_limit(300s)
  drag = Drag { ..any_drag(seed), zoom: 1.0 + 0.4 * noise(seed, 1).powi(3) }
  blue = drag.count
  count = blue + [1, 12, 1000][seed / all_pages.size % 3]
  for lens in drag.lenses() {
    all = for_frame(Survey(count, blue, lens), lens, is_at_blue: true)
    label = blue_label(all)
    expect all.size == 1 and label.text == "{blue}" and shows_label(label, drag.page)
    expect not shrimp_up_to(blue, lens).any(shrimp => hides_body(label, shrimp, lens))
  }
}

// Visits

fn check_visit(drag: Drag, number: Count) {
  for lens in drag.lenses() {
    shrimp = shrimp_up_to(drag.count, lens)
    visited = shrimp[number - 1]
    all = for_frame(Survey(drag.count, 0, lens), lens, visited)
    for label in all { expect not shrimp.any(it => hides_body(label, it, lens)) }
    if not usual_labels.is_close_up(visited, lens) { continue }
    expect all[0].text == "No. {number}"
    expect all.all(label => label.distance_to(visited.at) > 0.58 * lens.size(0) + 1.0)

    // Zoomed in past its frame, a swarm may leave no open water on the screen.
    expect shows_label(all[0], drag.page) or drag.zoom > 1.0
  }
}

test "a visit to a swarm that's all in view hides no shrimp, and a close-up has the visited number" (
  seed: u32,
) {
  set_time_limit(300s)
  drag = any_drag(seed)
  check_visit(drag, 1 + seed / all_pages.size % drag.count)
}

test "the visited number finds room when one shrimp fills a phone" {
  drag = Drag { count: 1, page: tall_phone_page, zoom: 1.4169, angle: 0.5596, time: 28.6287 }
  check_visit(drag, 1)
}

test "the visited number finds room when nine shrimp fill a phone" {
  drag = Drag { count: 9, page: wide_phone_page, zoom: 1.2921, angle: 4.7642, time: 97.7773 }
  check_visit(drag, 7)
}

test "a neighbor's number that only just fits keeps off the visited shrimp's ring" {
  drag = Drag { count: 6, page: wide_phone_page, zoom: 1.3029, angle: 1.3048, time: 93.4718 }
  check_visit(drag, 1)
}
