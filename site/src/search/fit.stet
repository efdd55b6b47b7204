// Brings an outline to the wanted distance by moving its turnaround.
import ../rules/ground { BlockPoint, Ground, length_of_all, retracing_keeps_length }
import ../rules/outline { Outline, length_of_lap }
import ../rules/town { Way }
import ../rules/turnaround
import ./detour { Aim }
import ./spur { Spur, grow, is_free }

// As much of the outline's spur as can still be run, from its foot.
fn usable_spur(ground: Ground, outline: Outline) -> List<Way> {
  rest = outline.without_spur().ways()
  var path = List<Way>()
  for way in outline.spur() {
    if not (is_free(ground, rest, way) and is_free(ground, path, way)) { break }
    path.push(way)
  }

  path
}

// Keeps as much of the old spur as it can. A new one elsewhere on the lap is the last resort.
fn find_spur(ground: Ground, aim: Aim, outline: Outline, reach_cm: Int) -> Spur? {
  rest = outline.without_spur()
  (ways, usable) = (rest.ways(), usable_spur(ground, outline))
  for kept in reverse 1..=usable.size {
    seed = Spur { foot: rest.foot(), path: usable[..kept] }
    if grow(ground, aim, ways, [seed], reach_cm) is some(found) { return found }
  }

  grow(ground, aim, ways, ways.map(way => Spur { foot: way.from }), reach_cm)
}

// The same lap, cut into `out` and `back` where the spur leaves it.
fn opened_for(rest: Outline, spur: Spur) -> Outline {
  proved require rest.turn is none
  claim result.out + result.back == rest.out + rest.back
  claim result.start == rest.start and result.laps == rest.laps

  if rest.foot() == spur.foot { return rest }
  ways = rest.ways()
  at = ways.find_where(way => way.from == spur.foot) else panic("a spur grows from its lap")
  Outline { ..rest, out: ways[..at], back: ways[at..] }
}

// If there's a turnaround, one that was a centimeter nearer would leave the course short.
pub spec fn turns_in_time(ground: Ground, shape: Outline, wanted_cm: Int) -> Bool {
  shape.turn is none or shape.laps * length_of_lap(ground, shape) - 2 * shape.laps < wanted_cm
}

// Returns none if there's no room for the turnaround. If the outline is long enough without one,
// the result has none, and may be well over the distance.
pub fn fit_to(ground: Ground, aim: Aim, outline: Outline, wanted_cm: Int) -> Outline? {
  claim if result is some(shape) { shape.start == outline.start and shape.laps == outline.laps }

  claim if result is some(shape) {
    shape.laps * length_of_lap(ground, shape) >= wanted_cm
      and turns_in_time(ground, shape, wanted_cm)
  }

  rest = outline.without_spur()
  reach_cm = turnaround.reach_for(wanted_cm, rest.lap_cm(ground), rest.laps)
  if reach_cm == 0 { return rest }

  found = try find_spur(ground, aim, outline, reach_cm)
  (at, cm) = turnaround.place(found.path.map(way => ground.length(way)), reach_cm)
    else panic("the spur was grown to this length")
  opened = opened_for(rest, found)
  fitted = opened.with_spur(found.path[..at], BlockPoint { way: found.path[at], cm })
  prove length_of_all(ground, found.path[..at]) + cm == reach_cm
  prove length_of_all(ground, opened.out) + length_of_all(ground, opened.back)
    == length_of_lap(ground, rest)
  proof retracing_keeps_length(ground, found.path[..at])
  prove length_of_lap(ground, fitted) == length_of_lap(ground, rest) + 2 * reach_cm
  fitted
}

// Brings an outline that was fitted to other figures up to date. One that still fits is left alone,
// since `fit_to` would reroute a spur that shares a block with its lap.
pub fn adjust(ground: Ground, outline: Outline, wanted_cm: Int) -> Outline? {
  claim if result is some(shape) {
    shape.start == outline.start and turns_in_time(ground, shape, wanted_cm)
  }

  over_cm = outline.laps * outline.lap_cm(ground) - wanted_cm
  if outline.turn is some(turn)
      and turn.cm <= ground.length(turn.way)
      and 0 <= over_cm < 2 * outline.laps {
    return outline
  }

  fit_to(ground, :measured, outline, wanted_cm)
}
