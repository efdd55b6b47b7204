import ./grid { circuit, grid_ground, grid_town, laid, with_turn }
import ./ground { BlockPoint, Survey }
import ./outline { Outline }
import ../wrenmouth/plan { wrenmouth }

const unmeasured = grid_ground()
const kite = with_turn("A2 A1 B1 C1 D1", 25_00, "C1 B1 B2 A2")

test "climb counts what goes up, including part of a block, on every lap" {
  expect climb_cm(unmeasured, laid(unmeasured, kite)) == 4_50
  expect climb_cm(unmeasured, laid(unmeasured, Outline { ..kite, laps: 2 })) == 9_00
}

test "a turnaround is a sharp turn, and a right angle isn't" {
  expect sharp_turns(unmeasured, laid(unmeasured, kite)).map(point => point.x.round()) == [225.0]
  expect sharp_turns(unmeasured, laid(unmeasured, circuit("A1 B1 B2 A2 A1"))).is_empty()
}

test "a corner at the start counts only between laps" {
  triangle = circuit("A3 B2 A2 A3")
  expect sharp_turns(unmeasured, laid(unmeasured, triangle)).size == 1
  expect sharp_turns(unmeasured, laid(unmeasured, Outline { ..triangle, laps: 2 })).size == 3
}

// The direction in which the way's line leaves its first junction, as a step of one meter.
fn first_step(way: Way) -> Point {
  block = wrenmouth.blocks[way.block]
  line = if way.from == block.from { block.line } else { block.line.reversed() }
  (dx, dy) = (line[1].x - line[0].x, line[1].y - line[0].y)
  meters = (dx * dx + dy * dy).sqrt()
  Point { x: dx / meters, y: dy / meters }
}

// The claims take the angles on trust, so this works them out another way.
test "a corner in Wrenmouth is sharp just when its streets are less than 70 degrees apart" {
  cosine_of_70 = 0.3420201
  turn_cm = each(1, 50_00, 1000_00)
  ground = Ground { town: wrenmouth, survey: Survey {} }
  for junction, exits in wrenmouth.exits {
    for home in exits {
      for away in exits {
        (a, b) = (first_step(home), first_step(away))
        turn = BlockPoint { way: away, cm: min(turn_cm, ground.length(away)) }
        shape = Outline { start: home.to, out: [home.reversed()], turn, back: [home] }
        corners = sharp_turns(ground, laid(ground, shape))
        if a.x * b.x + a.y * b.y > cosine_of_70 {
          expect corners.size == 3
          expect corners[0].distance_to(wrenmouth.junctions[junction].at) < 0.01
        } else {
          expect corners.size == 1
        }
      }
    }
  }
}

test "one marshal serves a junction on every lap" {
  posts = marshal_posts(unmeasured, laid(unmeasured, Outline { ..kite, laps: 3 }))
  expect posts.map(id => grid_town.junctions[id].code) == ["A2", "B2"]
}

test "a turnaround has its block's far marshal just when it's at that end, nailed or not" {
  (short_cm, is_nailed) = (each(0, 1), each(false, true))
  for way in wrenmouth.exits.flat_map(ways => ways) {
    turn = BlockPoint { way, cm: wrenmouth.blocks[way.block].plan_cm - short_cm }
    ground = Ground {
      town: wrenmouth,
      survey: Survey { nails: if is_nailed { [turn] } else { [] } },
    }

    reached: List<JunctionId> = if short_cm == 0 { [way.from, way.to] } else { [way.from] }
    expect marshal_posts(ground, laid(ground, Outline { start: way.from, out: [], turn }))
      == reached.filter(id => wrenmouth.needs_marshal(id))
  }
}

test "a runner is found on the way to a turnaround and on the way back" {
  (run_cm, codes, cm) =
    each((310_00, "C1 D1", 10_00), (330_00, "C1 D1", 20_00), (360_00, "C1 B1", 10_00))
  (span, found_cm) = locate(laid(unmeasured, kite), run_cm)
  expect (span.way, found_cm) == (grid_town.ways(codes)[0], cm)
}
