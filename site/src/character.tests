import codec
import sha256

test "shrimp that people have met stay as they were" {
  expect name(1) == "Cleo Whelkwhisker"
  expect description(1) == "A striped cherry shrimp who has never lost at hide-and-seek."
  expect name(123_456_789) == "Milo Tideworth"
  expect name(counts.max_count) == "Mabel Reefdart"
  expect description(counts.max_count) == "A spotted coral shrimp who knows one very long joke."
}

test "a few hundred shrimp have every shell in every pattern" {
  looks = List.filled_by(300, i => look(i + 1))
  expect Set.of(looks.map(it => (it.shell, it.markings))).size == 18
}

// The first thousand shrimp, and a thousand more from all over the sea.
fn sample() -> List<Count> {
  List.filled_by(2000, i => if i < 1000 { i + 1 } else { (i - 999) * 999_999_999_989 })
}

test "the sample has every word of every list, so that none can change unnoticed" {
  names = sample().map(name)
  descriptions = sample().map(description)
  for given in given_names { expect names.any(it => it.starts_with("{given} ")) }
  for prefix in prefixes { expect names.any(it => it.contains(" {prefix}")) }
  for suffix in suffixes { expect names.any(it => it.ends_with(suffix)) }
  for habit in habits { expect descriptions.any(it => it.ends_with(" who {habit}.")) }
}

fn fingerprint(describe: fn(Count) -> Text) -> Text {
  codec.hex(sha256.sha256(sample().map(describe).join("\n"))[..8])
}

fn appearance(number: Count) -> Text {
  Look { shell, markings, faces_left, tilt } = look(number)
  "{shell.hue.to_fixed(1)} {markings.name} {faces_left} {tilt.to_fixed(3)}"
}

// If this fails, links that people have shared lead to other shrimp. Mend the code, and not these.
test "no shrimp of the sample has changed since the page was first published" {
  expect fingerprint(name) == "073ea74281bae6f0"
  expect fingerprint(description) == "efa904fba1041824"
  expect fingerprint(appearance) == "784587ef453a271b"
}
