// Where a turnaround has to be, and how far it is from where it was.
import ./ground { BlockPoint, Ground }
import ./outline { Outline }

// How long the spur has to be, one way, when the rest of a lap is `rest_cm`.
pub fn reach_for(wanted_cm: Int, rest_cm: Int, laps: Int) -> Int {
  require laps >= 1
  claim laps * (rest_cm + 2 * result) >= wanted_cm

  // The runners go no farther than they must: a centimeter less would leave the course short.
  claim result == 0 or (result > 0 and laps * (rest_cm + 2 * (result - 1)) < wanted_cm)

  max((wanted_cm.ceil_div(laps) - rest_cm).ceil_div(2), 0)
}

// Goes `reach_cm` along blocks of these lengths. Returns which block that ends in and how far into
// it, or none if they're too short.
pub fn place(lengths: [Int], reach_cm: Int) -> (Int, Int)? {
  require reach_cm > 0
  claim match result {
    some((at, cm)) => 0 < cm <= lengths[at] and lengths[..at].sum() + cm == reach_cm
    none => lengths.sum() < reach_cm
  }

  var left = reach_cm
  for at, length in lengths {
    // What's left is the reach, less the blocks that have been passed.
    invariant left > 0 and left == reach_cm - lengths[..at].sum()

    if left <= length { return (at, left) }
    left -= length
  }

  none
}

// What became of an old course's turnaround. Distances are along the street, in centimeters.
pub type Move = never_had | dropped | added | stays | farther(Int) | nearer(Int) | elsewhere

// How far past `point` the outline's turnaround is, if its spur goes along the point's way.
fn distance_past(ground: Ground, outline: Outline, point: BlockPoint) -> Int? {
  spur = outline.spur()
  at = try spur.find(point.way)
  ground.total_length(spur[at..spur.size - 1]) + (try outline.turn).cm - point.cm
}

// Returns none if the point's block hasn't been measured.
fn from_far_end(ground: Ground, point: BlockPoint) -> BlockPoint? {
  BlockPoint {
    way: point.way.reversed(),
    cm: (try ground.survey.block_cm.get(point.way.block)) - point.cm,
  }
}

// On a measured block, a place can be given from either end.
spec fn is_same_place(ground: Ground, was: BlockPoint?, now: BlockPoint?) -> Bool {
  (some(one), some(other)) = (was, now) else return false
  one == other
    or (other.way == one.way.reversed()
      and ground.survey.block_cm.get(one.way.block) == one.cm + other.cm)
}

// This says which kind of move it is, and leaves the distance to the tests.
pub spec fn is_kind_of_move(
  ground: Ground,
  move: Move,
  was: BlockPoint?,
  now: BlockPoint?,
) -> Bool {
  match move {
    :never_had => was is none and now is none
    :added => was is none and now is not none
    :dropped => was is not none and now is none
    :stays => is_same_place(ground, was, now)
    :farther(_) | :nearer(_) | :elsewhere =>
      was is not none and now is not none and not is_same_place(ground, was, now)
  }
}

pub fn move_between(ground: Ground, before: Outline, after: Outline) -> Move {
  claim is_kind_of_move(ground, result, before.turn, after.turn)

  was = before.turn else return if after.turn is none { :never_had } else { :added }
  now = after.turn else return :dropped
  if was == now or from_far_end(ground, was) == now { return :stays }
  if distance_past(ground, after, was) is some(cm) and cm > 0 { return :farther(cm) }
  if distance_past(ground, before, now) is some(cm) { :nearer(cm) } else { :elsewhere }
}
