// A run drawn as a row of little comics, one for each issue, so that its gaps stand out.
import ../../src/runs { Status, Stretch }
import ./wording

// A stretch that's longer than this is drawn as one wide tile.
const most_tiles = 12

pub view RunStrip(stretches: [Stretch]) {
  <ol class="strip" aria-label="Issues">
    for tile in stretches.flat_map(tiles_for) {
      numbers = wording.numbers(tile.first, tile.last)
      name = "#{numbers}: {tile.status.label}"
      <li class="tile {tile.status.name}" aria-label={name} data-tip={name}>{numbers}</li>
    }
  </ol>
}

fn tiles_for(stretch: Stretch) -> List<Stretch> {
  if length(stretch) > most_tiles { return [stretch] }
  List.filled_by(length(stretch), i => Stretch {
    ..stretch,
    first: stretch.first + i,
    last: stretch.first + i,
  })
}

fn length(stretch: Stretch) -> Int { stretch.last - stretch.first + 1 }

fn gaps(stretches: [Stretch]) -> List<Stretch> { stretches.filter(it => it.status is :missing) }

pub fn missing_count(stretches: [Stretch]) -> Int { gaps(stretches).sum(length) }

pub view MissingNumbers(stretches: [Stretch]) {
  numbers = gaps(stretches).map(gap => "#{wording.numbers(gap.first, gap.last)}")

  if not numbers.is_empty() { <p class="gaps">"Missing {numbers.join(", ")}"</p> }
}

pub view Legend() {
  <ul class="legend" aria-hidden="true">
    for status in Status.all {
      <li><span class="tile {status.name}"></span>{status.label}</li>
    }
  </ul>
}
