// Races drawn at random, each with a notebook that bears on its finalists.
import random
import ../rules/distance { Unit }
import ../rules/ground { Ground, Mark }
import ../rules/notebook { Notebook, Reading }
import ../rules/offer { Offer, Request, StartArea }
import ../rules/shortlist { Limits }
import ../rules/town { BlockId }
import ../search/verdict { Verdicts, judge }
import ./archive
import ./plan { Landmark, wrenmouth }

// `amount` is the distance as it's typed, and `wanted_cm` is worked out without reading that.
pub data Race {
  amount: Text,
  unit: Unit,
  wanted_cm: Int,
  landmark: Landmark,
  radius_m: Int,
  closed: List<BlockId>,
  notes: Notebook = Notebook {},
  leeway_m: Int = 0,
}

pub fn Race.area(self) -> StartArea {
  StartArea { center: wrenmouth.junction(@landmark.code), radius_m: @radius_m }
}

pub fn Race.ground(self) -> Ground {
  Ground { town: wrenmouth, survey: @notes.added_to(archive.survey), closed: Set.of(@closed) }
}

pub fn Race.verdicts(self) -> Verdicts {
  request = Request { wanted_cm: @wanted_cm, area: @area() }
  judge(
    @ground(),
    archive.survey,
    archive.courses,
    request,
    Limits {},
    @notes.routes(),
    leeway_cm: 100 * @leeway_m,
  )
}

// From about 1 km to 15 km, and seldom a whole number of centimeters.
fn draw_distance(edit rng: random.Rng) -> (Text, Unit, Int) {
  n = 1000_000 + rng.below(14_000_000)
  match rng.below(3) {
    0 => ("{n / 1000}.{(n % 1000).zero_pad(3)}", :meters, n.ceil_div(10))
    1 => ("{n / 1000_000}.{(n % 1000_000).zero_pad(6)}", :kilometers, n.ceil_div(10))
    else => {
      hundredths = n / 16_000
      (
        "{hundredths / 100}.{(hundredths % 100).zero_pad(2)}",
        :miles,
        (hundredths * 1609_344).ceil_div(1000),
      )
    }
  }
}

// Reads some of the offer's blocks, and sets a nail on its turnaround's block, from either end.
fn Race.measure_part_of(edit self, made: Offer, edit rng: random.Rng) {
  for ride in made.rides {
    plan_cm = wrenmouth.blocks[ride.way.block].plan_cm
    reading = Reading { block: ride.way.block, cm: plan_cm - 5_00 + rng.below(10_00) }
    streets = @ground()
    if rng.below(3) == 0 and not streets.is_measured(ride.way) and reading.reaches_nails(streets) {
      @notes.add_reading(reading)
    }
  }

  turn = made.outline.turn else return
  length = @ground().length(turn.way)
  cm = if rng.below(3) == 0 and turn.cm < length { turn.cm } else { 1 + rng.below(length - 1) }
  nail = Mark { way: turn.way, cm }
  @notes.add_nail(if rng.below(2) == 0 { nail } else { from_other_end(nail, length) })
}

pub fn from_other_end(nail: Mark, length: Int) -> Mark {
  Mark { way: nail.way.reversed(), cm: length - nail.cm }
}

pub fn draw_race(seed: u32) -> Race {
  var rng = random.new(seed)
  (amount, unit, wanted_cm) = draw_distance(edit rng)
  var race = Race {
    amount,
    unit,
    wanted_cm,
    landmark: Landmark.all[rng.below(Landmark.all.size)],
    radius_m: 50 * (6 + rng.below(25)),
    closed: Set.of(List.filled_by(rng.below(30), _ => rng.below(wrenmouth.blocks.size)))
      .into_list(),
  }

  for _ in 0..2 {
    for made in race.verdicts().finalists {
      if rng.below(2) == 0 { race.measure_part_of(made, edit rng) }
    }
  }

  race
}

// The same race with a leeway, and a nail near each finalist's exact spot.
pub fn draw_race_with_leeway(seed: u32) -> Race {
  var rng = random.new(seed), race = draw_race(seed)
  for made in race.verdicts().finalists {
    exact = made.outline.turn else continue
    nail = Mark { way: exact.way, cm: exact.cm - 3_00 + rng.below(15_00) }
    if 0 < nail.cm < race.ground().length(nail.way) { race.notes.add_nail(nail) }
  }

  Race { ..race, leeway_m: 1 + rng.below(20) }
}
