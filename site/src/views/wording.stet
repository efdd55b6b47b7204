// The sentences that describe the search's results.
import ../rules/distance { exact }
import ../rules/fieldwork { Ride }
import ../rules/ground { Ground }
import ../rules/marks { Mark, Riding }
import ../rules/offer { Offer }
import ../rules/outline { max_laps }
import ../rules/shortlist { Limits, is_over, whole_meters }
import ../rules/town { JunctionId, Way }
import ../rules/turnaround { Move }
import ../search/verdict { Reason }
import ../wrenmouth/plan { wrenmouth }

// Such as "A, B and C".
pub fn in_prose(items: [Text]) -> Text {
  if items.size <= 1 { return items.join("") }
  "{items[..items.size - 1].join(", ")} and {items[items.size - 1]}"
}

// One end of a block is named by the street that it meets there, or else by the spot's own name.
pub fn end_name(way: Way, end: JunctionId) -> Text {
  wrenmouth.name_from(end, wrenmouth.street(way))
}

pub fn length_text(cm: Int, is_estimate: Bool) -> Text {
  if is_estimate { "about {exact(cm)}" } else { exact(cm) }
}

// The sum of some rides.
pub fn total_text(cm: Int) -> Text {
  if cm == 0 { "None" } else { exact(cm) }
}

pub fn ride_length(ride: Ride) -> Text { length_text(ride.cm(), ride.is_whole_block) }

// Returns none if the ride can be done now.
pub fn reason_to_wait(made: Offer, ride: Ride) -> Text? {
  if ride.is_whole_block or not made.has_block_to_measure() { return none }
  "Leave this until last, since each block's reading will move it."
}

pub fn directions(ground: Ground, ride: Ride) -> Text {
  way = ride.way
  (from, to) = (end_name(way, way.from), end_name(way, way.to))
  if ride.is_whole_block { return "The whole block, from {from} to {to}." }
  if ride.from_cm == 0 { return "From {from} toward {to}, to the new turnaround." }
  origin = if ground.survey.nails_along(way).has(ride.from_cm) {
    "the nail at {exact(ride.from_cm)}"
  } else {
    to
  }

  goal = end_name(way, if ride.from_cm < ride.to_cm { way.to } else { way.from })
  "From {origin} toward {goal}, to the new turnaround."
}

// A nail's distance is given from a named end, since a course may take its block both ways.
fn known_point_name(ground: Ground, way: Way, cm: Int) -> Text {
  from = end_name(way, way.from)
  if cm == 0 { return from }
  if ground.survey.block_cm.get(way.block) == cm { return end_name(way, way.to) }
  "the nail ({exact(cm)} from {from})"
}

pub fn mark_directions(ground: Ground, made: Offer, mark: Mark) -> Text {
  (way, cm) = (mark.at.way, mark.at.cm)
  if mark.ride is some(ride) {
    goal = end_name(way, if ride.from_cm < cm { way.to } else { way.from })
    return "{exact(ride.cm())} from {known_point_name(ground, way, ride.from_cm)} toward {goal}."
  }

  if mark.is_on_turn { return "At the turnaround." }
  if [(0, way.from), (ground.length(way), way.to)].has((cm, made.outline.start)) {
    return "At the start."
  }

  "At {known_point_name(ground, way, cm)}."
}

pub fn riding_text(riding: Riding) -> Text {
  if riding.is_provisional { length_text(riding.cm, true) } else { total_text(riding.cm) }
}

pub fn move_text(move: Move) -> Text {
  match move {
    :never_had => "No turnaround"
    :dropped => "Turnaround dropped"
    :added => "New turnaround"
    :stays => "Turnaround stays put"
    :farther(cm) => "Turnaround {exact(cm)} farther out"
    :nearer(cm) => "Turnaround pulled back {exact(cm)}"
    :elsewhere => "Turnaround relocated"
  }
}

pub fn summary(made: Offer) -> Text {
  laps = made.outline.laps
  if laps > 1 { "{laps} laps · {move_text(made.move)}" } else { move_text(made.move) }
}

fn excesses(made: Offer, limits: Limits) -> List<Text> {
  (climb, turns, posts) = (whole_meters(made.climb_cm), made.sharp_turns.size, made.marshals.size)
  var found = List<Text>()
  if is_over(climb, limits.climb_m) { found.push("{climb} m of climb") }
  if is_over(turns, limits.sharp_turns) { found.push(turns.with_noun("sharp turn", "sharp turns")) }
  if is_over(posts, limits.marshals) { found.push(posts.with_noun("marshal", "marshals")) }
  found
}

pub fn reason_text(reason: Reason, limits: Limits) -> Text {
  match reason {
    :over_limits(best) => "Over your limits, with {in_prose(excesses(best, limits))}."
    :blocked(:misses_start_area) => "Doesn't pass through the start area."
    :blocked(:cut_off) => "Cut off by the closures."
    :blocked(:too_short) => "No room found to reach the distance in {max_laps} laps or fewer."
    :blocked(:too_long(cm)) => "Still {exact(cm)} with no turnaround left to pull back."
  }
}

expect in_prose(["a", "b", "c"]) == "a, b and c"
