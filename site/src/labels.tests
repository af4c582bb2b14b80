import ./camera
import ./geometry { Square }
import ./lens { Screen }
import ./reading

fn looking_at(view: Square) -> Lens {
  porthole = Square { center: Point { x: 300.0, y: 300.0 }, side: 600.0 }
  Lens(view, Screen { width: 600.0, height: 600.0, porthole })
}

test "a year's labels are its three full hundreds and the 65 left over" {
  lens = looking_at(camera.framing(365))
  found = for_groups(Survey(365, 10, lens), lens)
  expect found.map(label => "{label.text} {label.kind.name}")
    == ["100 full", "100 full", "100 full", "65 partial"]
}

test "a framed swarm's labels add up to its count" (count: counts.Count) {
  lens = looking_at(camera.framing(count))
  var total = 0
  for label in for_groups(Survey(count, 0, lens), lens) {
    total += if label.kind == :shrimp { 1 } else { reading.read_count(label.text) }
  }

  expect total == count
}

test "close up, each shrimp wears its number" {
  lens = looking_at(camera.close_up(1002))
  expect for_groups(Survey(1002, 0, lens), lens).map(label => label.text)
    == ["No. 1,001", "No. 1,002"]
}

test "the lit swarm is pointed out only while it's small" {
  lens = looking_at(camera.framing(1_000_000_000))
  expect for_lit_swarm(Survey(1_000_000_000, 1_000_000, lens), lens)?.text == "1 million"
  expect for_lit_swarm(Survey(1_000_000_000, 500_000_000, lens), lens) is none
  expect for_lit_swarm(Survey(1_000_000_000, 0, lens), lens) is none
}
