// Ways round closures.
import ../rules/ground { BlockPoint, Ground }
import ../rules/outline { Outline, straighten }
import ../rules/town { JunctionId, Way }

// Each old course is mended once with each aim, so that the limits have something to choose from.
pub type Aim = measured | direct | quiet | flat

// How many more centimeters of street it's worth running to avoid this way.
pub fn Aim.penalty(self, ground: Ground, way: Way) -> Int {
  town = ground.town
  fresh_cm = if ground.is_measured(way) { 0 } else { ground.length(way) }
  rise = town.junctions[way.to].height_cm - town.junctions[way.from].height_cm
  match self {
    :measured => 20 * fresh_cm
    :direct => fresh_cm / 10
    :quiet => fresh_cm / 2 + 600_00 * [way.from, way.to].count(id => town.needs_marshal(id))
    :flat => fresh_cm / 2 + 150 * rise.abs()
  }
}

// The best open path between two junctions, by Dijkstra's method.
fn best_path(ground: Ground, aim: Aim, from: JunctionId, to: JunctionId) -> List<Way>? {
  var arrivals = Map<JunctionId, Way>()
  var queue = Heap<(Int, Way)>()
  var at = from, cost = 0
  while at != to {
    for way in ground.town.exits[at] {
      if not ground.is_open(way) { continue }
      queue.push((cost + ground.length(way) + aim.penalty(ground, way), way), (a, b) => a.0 < b.0)
    }

    loop {
      (next_cost, way) = try queue.pop((a, b) => a.0 < b.0)
      if way.to == from or arrivals.has(way.to) { continue }
      arrivals[way.to] = way
      (at, cost) = (way.to, next_cost)
      break
    }
  }

  var path = List<Way>()
  while arrivals.get(at) is some(way) {
    path.push(way)
    at = way.from
  }

  path.reversed()
}

// Keeps every open block that can still be reached, and joins them up between the same two ends.
// A detour that begins by doubling back is straightened, so that it leaves the route earlier.
fn reroute(ground: Ground, aim: Aim, ways: [Way]) -> List<Way>? {
  if ways.all(way => ground.is_open(way)) { return straighten(ways) }
  var mended = List<Way>(), at = ways[0].from
  for way in ways {
    if ground.is_open(way) and best_path(ground, aim, at, way.from) is some(link) {
      mended += link + [way]
      at = way.to
    }
  }

  straighten(mended + (try best_path(ground, aim, at, ways[ways.size - 1].to)))
}

// Returns none if closures cut the start off from the foot. The turnaround's own block may still be
// closed, since moving the turnaround deals with that.
pub fn around_closures(ground: Ground, aim: Aim, outline: Outline) -> Outline? {
  out = try reroute(ground, aim, outline.out)
  back = try reroute(ground, aim, outline.back)

  // A loop's two parts are mended apart, so one may now come back the way that the other went.
  if outline.turn is none and out.last() is some(last) and back.first() == last.reversed() {
    turn = BlockPoint { way: last, cm: ground.length(last) }
    return Outline { ..outline, out: out[..out.size - 1], turn, back: back[1..] }
  }

  Outline { ..outline, out, back }
}
