// What's said of a race, without the page, so that many races can be drawn.
import random
import ../rules/ground { BlockPoint }
import ../rules/offer { Request, StartArea }
import ../rules/sheet_lines { Line, lines_for }
import ../search/verdict { Verdicts }
import ../wrenmouth/archive
import ../wrenmouth/races { draw_race, from_other_end }
import ../wrenmouth/sessions { Session }

// The verdicts have every figure, and say what needs measuring. Only the sheet and the directions
// look nails up again.
data Said { verdicts: Verdicts, sheets: List<List<Line>>, directions: List<Text> }

fn all_said_of(race: Session, nails: [BlockPoint]) -> Said {
  var ground = race.ground()
  ground.survey.nails = nails
  verdicts = race.verdicts_on(ground)
  rides = verdicts.finalists.flat_map(made => made.rides)
  Said {
    verdicts,
    sheets: verdicts.finalists.map(made => lines_for(ground, made.course)),
    directions: rides.map(ride => directions(ground, ride)),
  }
}

test "in any race, it makes no difference which end of a measured block a nail was measured from" (
  seed: u32,
) {
  race = draw_race(seed)
  survey = race.ground().survey
  var rng = random.new(seed), turned = List<BlockPoint>()
  for nail in survey.nails {
    turned.push(match survey.block_cm.get(nail.way.block) {
      some(length) if rng.below(4) > 0 => from_other_end(nail, length)
      else => nail
    })
  }

  expect all_said_of(race, turned) == all_said_of(race, survey.nails)
}

// This is the first visit's race. Its Beacon Hill 8K turns 199.60 m into a block of 323.42 m.
const first_visit = Session {
  request: Request {
    wanted_cm: 5000_00,
    area: StartArea { center: wrenmouth.junction("D4"), radius_m: 350 },
  },
  closed: Set.of(["R4 R5", "C3 C4", "R1 T1"].map(codes => wrenmouth.ways(codes)[0].block)),
}

type OnCliffRoad = Int where 0 < it < 323_42

test "a nail anywhere on Cliff Road counts the same from either end" (cm: OnCliffRoad) {
  nail = BlockPoint { way: wrenmouth.ways("K4 K5")[0], cm }
  said = all_said_of(first_visit, archive.survey.nails + [nail])
  expect said == all_said_of(first_visit, archive.survey.nails + [from_other_end(nail, 323_42)])

  // It does count: the ride is from whichever known point is nearest.
  made = said.verdicts.finalists.first_where(it => it.source.name == "Beacon Hill 8K")
    else panic("it's a finalist")
  expect made.fresh_cm == min((199_60 - cm).abs(), 199_60 - 110_01)
}
