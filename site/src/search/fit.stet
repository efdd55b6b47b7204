// Brings an outline to the wanted distance by moving its turnaround.
import ../rules/ground { Ground, Mark }
import ../rules/outline { Outline }
import ../rules/town { Way }
import ../rules/turnaround
import ./detour { Aim }
import ./spur { Spur, grow, is_free }

// As much of the outline's spur as can still be run, from its foot.
fn usable_spur(ground: Ground, outline: Outline) -> List<Way> {
  rest = outline.without_spur().ways()
  var path = List<Way>()
  for way in outline.spur() {
    if not (is_free(ground, rest, way) and is_free(ground, path, way)) { break }
    path.push(way)
  }

  path
}

// Keeps as much of the old spur as it can. A new one elsewhere on the lap is the last resort.
fn find_spur(ground: Ground, aim: Aim, outline: Outline, reach_cm: Int) -> Spur? {
  rest = outline.without_spur()
  (ways, usable) = (rest.ways(), usable_spur(ground, outline))
  for kept in reverse 1..=usable.size {
    seed = Spur { foot: rest.foot(), path: usable[..kept] }
    if grow(ground, aim, ways, [seed], reach_cm) is some(found) { return found }
  }

  grow(ground, aim, ways, ways.map(way => Spur { foot: way.from }), reach_cm)
}

// The same lap, cut into `out` and `back` where the spur leaves it.
fn opened_for(rest: Outline, spur: Spur) -> Outline {
  if rest.foot() == spur.foot { return rest }
  ways = rest.ways()
  at = ways.find_where(way => way.from == spur.foot) else panic("a spur grows from its lap")
  Outline { ..rest, out: ways[..at], back: ways[at..] }
}

// Returns none if there's no room for the turnaround. If the outline is long enough without one,
// the result has none, and may be well over the distance.
pub fn fit_to(ground: Ground, aim: Aim, outline: Outline, wanted_cm: Int) -> Outline? {
  claim if result is some(fitted) {
    fitted.start == outline.start and fitted.laps == outline.laps
  }

  rest = outline.without_spur()
  reach_cm = turnaround.reach_for(wanted_cm, rest.lap_cm(ground), rest.laps)
  if reach_cm == 0 { return rest }

  found = try find_spur(ground, aim, outline, reach_cm)
  (at, cm) = turnaround.place(found.path.map(way => ground.length(way)), reach_cm)
    else panic("the spur was grown to this length")
  opened_for(rest, found).with_spur(found.path[..at], Mark { way: found.path[at], cm })
}
