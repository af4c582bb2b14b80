// Who a shrimp is. All of it follows from its number, so nothing has to be stored.
// Changing a list here changes shrimp that people have already met.
import ./counts { Count }
import ./noise { noise, pick }

pub table Shell | hue: F64 {
  orchid        | 305.0
  rose          | 335.0
  cherry        | 352.0
  coral         | 8.0
  tangerine     | 24.0
  golden        | 42.0
}

pub type Markings = plain | striped | spotted

// `tilt` is how far its nose is raised, in radians.
pub data Look { shell: Shell, markings: Markings, faces_left: Bool, tilt: F64 }

type Feature = shell | markings | facing | tilt | given_name | prefix | suffix | habit

const given_names: List<Text> = [
  "Ada", "Alfie", "Amara", "Basil", "Bea", "Bo", "Cleo", "Cosmo", "Dara", "Dot", "Edie", "Enzo",
  "Fern", "Finn", "Gigi", "Gus", "Hana", "Hugo", "Idris", "Ivy", "Juno", "Kai", "Kiki", "Lola",
  "Luca", "Mabel", "Milo", "Nia", "Noor", "Olive", "Otto", "Pearl", "Pip", "Quinn", "Ravi", "Rosa",
  "Sana", "Sol", "Tam", "Tilly", "Uma", "Vera", "Wanda", "Wes", "Ximena", "Yuki", "Zara", "Ziggy",
]

const prefixes: List<Text> = [
  "Brine", "Bubble", "Cockle", "Drift", "Eddy", "Foam", "Glimmer", "Kelp", "Limpet", "Moon",
  "Pebble", "Puddle", "Reef", "Ripple", "Salt", "Sand", "Shimmer", "Spray", "Tide", "Whelk",
]

const suffixes: List<Text> = [
  "bright", "curl", "dancer", "dart", "feather", "flick", "foot", "hopper", "nose", "paddle",
  "skip", "snap", "tail", "whisker", "wiggle", "worth",
]

const habits: List<Text> = [
  "collects round grains of sand", "swims backward when surprised", "once rode on a turtle",
  "is saving up for a bigger shell", "hums to passing whales", "has never lost at hide-and-seek",
  "wants to see the moon", "naps under jellyfish", "chases bubbles all the way up",
  "always loses count at eleven", "polishes both antennae every morning", "is pen pals with a crab",
  "thinks that boats are clouds", "knows one very long joke", "is ticklish on the seventh leg",
  "waves at every submarine", "eats dessert first", "is learning to somersault",
  "keeps a pet speck of plankton", "claims to have met a mermaid",
]

fn choose<T: Copy>(choices: [T], number: Count, feature: Feature) -> T {
  choices[pick(number, Int(feature), choices.size)]
}

pub fn look(number: Count) -> Look {
  Look {
    shell: choose(Shell.all, number, :shell),
    markings: choose(Markings.all, number, :markings),
    faces_left: noise(number, Int(Feature.facing)) < 0.3,
    tilt: 0.15 + 0.6 * noise(number, Int(Feature.tilt)),
  }
}

pub fn name(number: Count) -> Text {
  family = choose(prefixes, number, :prefix) + choose(suffixes, number, :suffix)
  "{choose(given_names, number, :given_name)} {family}"
}

pub fn description(number: Count) -> Text {
  Look { shell, markings, .. } = look(number)
  "A {markings.name} {shell.name} shrimp who {choose(habits, number, :habit)}."
}
