// Finds enough open street for a turnaround to move along.
import ../rules/ground { Ground }
import ../rules/town { JunctionId, Way }
import ./detour { Aim }

// How many unfinished spurs are carried on to their next block.
const beam_width = 24

pub data Spur { foot: JunctionId, path: List<Way> = [], penalty: Int = 0 }

fn Spur.tip(self) -> JunctionId { @path.last()?.to else @foot }

// A spur can't go on through a junction that's in use, since the runners would cross each other.
fn Spur.has_met(self, rest: [Way]) -> Bool {
  tip = @tip()
  not @path.is_empty() and (rest.any(way => way.from == tip) or @path.any(way => way.from == tip))
}

// Whether a spur may take this way, when the lap already takes those in `used`.
pub fn is_free(ground: Ground, used: [Way], way: Way) -> Bool {
  ground.is_open(way) and not used.any(other => other.block == way.block)
}

fn branches(ground: Ground, aim: Aim, rest: [Way], spur: Spur) -> List<Spur> {
  if spur.has_met(rest) { return [] }
  ground.town.exits[spur.tip()]
    .filter(way => is_free(ground, rest, way) and is_free(ground, spur.path, way))
    .map(way => Spur {
      foot: spur.foot,
      path: spur.path + [way],
      penalty: spur.penalty + aim.penalty(ground, way),
    })
}

// Grows the seeds a block at a time, keeping off the `rest` of the lap. Of the spurs that get to
// `reach_cm`, it returns the one that suits the aim best.
pub fn grow(ground: Ground, aim: Aim, rest: [Way], seeds: [Spur], reach_cm: Int) -> Spur? {
  var growing = seeds.list(), grown = List<Spur>()
  while not growing.is_empty() {
    var longer = List<Spur>()
    for spur in growing {
      if ground.total_length(spur.path) >= reach_cm {
        grown.push(spur)
      } else {
        longer.append(branches(ground, aim, rest, spur))
      }
    }

    longer.sort_by(spur => spur.penalty)
    growing = longer.first_items(beam_width)
  }

  grown.min_by(spur => spur.penalty)
}
