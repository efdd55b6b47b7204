// Races drawn at random, each with a notebook that bears on its finalists.
import random
import ../rules/distance { Unit }
import ../rules/ground { BlockPoint }
import ../rules/notebook { Reading }
import ../rules/offer { Offer, Request, StartArea }
import ./plan { Landmark, wrenmouth }
import ./sessions { Session, draw_closures }

// `cm` is worked out without reading what's typed.
pub data TypedDistance { amount: Text, unit: Unit, cm: Int }

// From about 1 km to 15 km, and seldom a whole number of centimeters.
fn draw_distance(edit rng: random.Rng) -> TypedDistance {
  n = 1000_000 + rng.below(14_000_000)
  (amount, unit, cm) = match rng.below(3) {
    0 => ("{n / 1000}.{(n % 1000).zero_pad(3)}", Unit.meters, n.ceil_div(10))
    1 => ("{n / 1000_000}.{(n % 1000_000).zero_pad(6)}", Unit.kilometers, n.ceil_div(10))
    else => {
      hundredths = n / 16_000
      (
        "{hundredths / 100}.{(hundredths % 100).zero_pad(2)}",
        Unit.miles,
        (hundredths * 1609_344).ceil_div(1000),
      )
    }
  }

  TypedDistance { amount, unit, cm }
}

// The distance of `draw_race(seed)`, as it would be typed on the page.
pub fn typed_distance(seed: u32) -> TypedDistance {
  var rng = random.new(seed)
  draw_distance(edit rng)
}

// Reads some of the offer's blocks, and sets a nail on its turnaround's block, from either end.
// That's as if for other races, so no route is put underway.
fn scatter_notes(edit race: Session, made: Offer, edit rng: random.Rng) {
  for ride in made.rides {
    plan_cm = wrenmouth.blocks[ride.way.block].plan_cm
    reading = Reading { block: ride.way.block, cm: plan_cm - 5_00 + rng.below(10_00) }
    ground = race.ground()
    if rng.below(3) == 0 and not ground.is_measured(ride.way) and reading.reaches_nails(ground) {
      race.notes.add_reading(reading)
    }
  }

  turn = made.outline.turn else return
  length = race.ground().length(turn.way)
  cm = if rng.below(3) == 0 and turn.cm < length { turn.cm } else { 1 + rng.below(length - 1) }
  nail = BlockPoint { way: turn.way, cm }
  race.notes.add_nail(if rng.below(2) == 0 { nail } else { from_other_end(nail, length) })
}

pub fn from_other_end(nail: BlockPoint, length: Int) -> BlockPoint {
  BlockPoint { way: nail.way.reversed(), cm: length - nail.cm }
}

pub fn draw_race(seed: u32) -> Session {
  var rng = random.new(seed)
  wanted_cm = draw_distance(edit rng).cm
  landmark = Landmark.all[rng.below(Landmark.all.size)]
  area = StartArea { center: wrenmouth.junction(landmark.code), radius_m: 50 * (6 + rng.below(25)) }
  var race = Session { request: Request { wanted_cm, area }, closed: draw_closures(edit rng, 30) }
  for _ in 0..2 {
    for made in race.finalists() {
      if rng.below(2) == 0 { scatter_notes(edit race, made, edit rng) }
    }
  }

  race
}

// The same race with a leeway, and a nail near each finalist's exact spot.
pub fn draw_race_with_leeway(seed: u32) -> Session {
  var rng = random.new(seed), race = draw_race(seed)
  for made in race.finalists() {
    exact = made.outline.turn else continue
    nail = BlockPoint { way: exact.way, cm: exact.cm - 3_00 + rng.below(15_00) }
    if 0 < nail.cm < race.ground().length(nail.way) { race.notes.add_nail(nail) }
  }

  Session { ..race, leeway_cm: 1_00 * (1 + rng.below(20)) }
}
