import ./camera
import ./measuring { total_of }
import ./screens { all_screens, bare_square }

test "a year's labels are its three full hundreds and the 65 left over" {
  lens = Lens(camera.framing(365), bare_square)
  found = for_groups(Survey(365, 10, lens), lens)
  expect found.map(label => "{label.text} {label.kind.name}")
    == ["100 full", "100 full", "100 full", "65 partial"]
}

test "a framed swarm's labels add up to its count" (count: counts.Count) {
  lens = Lens(camera.framing(count), bare_square)
  expect total_of(for_groups(Survey(count, 0, lens), lens)) == count
}

test "on any screen, a framed swarm's labels are on the canvas, and add up" {
  // Which level is labeled depends on how large the groups look, so this goes up in small steps.
  count = 1.03.powi(each(0..1170)).to_int_clamped(low: 1, high: counts.max_count)
  for screen in all_screens {
    lens = Lens(camera.framing(count), screen)
    all = for_groups(Survey(count, 0, lens), lens)
    for label in all {
      expect 0.0 < label.at.x < screen.width and 0.0 < label.at.y < screen.height
    }

    expect total_of(all) == count
  }
}

test "close up, each shrimp wears its number" {
  lens = Lens(camera.close_up(1002), bare_square)
  expect for_groups(Survey(1002, 0, lens), lens).map(label => label.text)
    == ["No. 1,001", "No. 1,002"]
}

test "the blue is pointed out only while it's small" {
  lens = Lens(camera.framing(1_000_000_000), bare_square)
  expect for_blue(Survey(1_000_000_000, 1_000_000, lens), lens)?.text == "1 million"
  expect for_blue(Survey(1_000_000_000, 500_000_000, lens), lens) is none
  expect for_blue(Survey(1_000_000_000, 0, lens), lens) is none
}
