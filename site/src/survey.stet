// Divides a swarm into the patches that one frame draws, and accounts for every shrimp in it.
import ./counts { Count }
import ./groups
import ./lens { Lens, Patch }

pub data Tile { patch: Patch, is_in_view: Bool }

pub type Survey {
  pub readonly tiles: List<Tile> = [],
  // The groups in view that were divided, for their glow and their labels.
  pub readonly divided: List<Patch> = [],
  // The shrimp up to this number glow blue, to show a smaller swarm inside this one.
  pub readonly blue: Int,
  pub readonly covered: Int = 0,
}
  // The tiles have the shrimp from 1 to `covered`, in order, with none left out or repeated.
  claim @covered == (@tiles.last()?.patch.group.last else 0)
  claim every i, tile in @tiles {
    tile.patch.group.first == if i == 0 { 1 } else { @tiles[i - 1].patch.group.last + 1 }
  }
  // A tile is drawn as a full group of one color, so nothing is rounded up to make one.
  claim every tile in @tiles {
    if tile.is_in_view { is_uniform(tile.patch.group, @blue) }
  }

fn is_uniform(group: groups.Group, blue: Int) -> Bool {
  group.is_full() and (group.last <= blue or group.first > blue)
}

pub fn Survey.new(count: Count, blue: Int, lens: Lens) -> Survey {
  claim result.covered == count and result.blue == blue
  claim every tile in result.tiles { tile.is_in_view == lens.can_see(tile.patch) }

  var survey = Survey { blue }
  survey.add(lens.place_swarm(groups.swarm(count)), lens)
  survey
}

pub fn Survey.in_view(self) -> List<Patch> {
  @tiles.filter(tile => tile.is_in_view).map(tile => tile.patch)
}

fn Survey.add(edit self, patch: Patch, lens: Lens) {
  proved require patch.group.first == @covered + 1
  proved require every tile in @tiles { tile.is_in_view == lens.can_see(tile.patch) }
  claim @covered == patch.group.last and @blue == old @blue
  claim every tile in @tiles { tile.is_in_view == lens.can_see(tile.patch) }

  group = patch.group
  is_in_view = lens.can_see(patch)
  is_small = group.level == 0 or lens.tiers[group.level - 1].side < lens.grain
  if not is_in_view or (is_small and is_uniform(group, @blue)) {
    @tiles.push(Tile { patch, is_in_view })
    @covered = group.last
    return
  }

  @divided.push(patch)
  for part in group.parts() { @add(lens.place_part(patch, part), lens) }
}
