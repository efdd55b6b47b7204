import ./grid { circuit, grid_ground, grid_town, laid, with_turn }
import ./outline { Outline }

const unmeasured = grid_ground()
const kite = with_turn("A2 A1 B1 C1 D1", 25_00, "C1 B1 B2 A2")

test "climb counts what goes up, including part of a block, on every lap" {
  expect climb_cm(unmeasured, laid(unmeasured, kite)) == 4_50
  expect climb_cm(unmeasured, laid(unmeasured, Outline { ..kite, laps: 2 })) == 9_00
}

test "a turnaround is a sharp turn, and a right angle isn't" {
  expect sharp_turns(unmeasured, laid(unmeasured, kite)).map(point => point.x.round()) == [225.0]
  expect sharp_turns(unmeasured, laid(unmeasured, circuit("A1 B1 B2 A2 A1"))).is_empty()
}

test "a corner at the start counts only between laps" {
  triangle = circuit("A3 B2 A2 A3")
  expect sharp_turns(unmeasured, laid(unmeasured, triangle)).size == 1
  expect sharp_turns(unmeasured, laid(unmeasured, Outline { ..triangle, laps: 2 })).size == 3
}

test "one marshal serves a junction on every lap" {
  posts = marshal_posts(unmeasured, laid(unmeasured, Outline { ..kite, laps: 3 }))
  expect posts.map(id => grid_town.junctions[id].code) == ["A2", "B2"]
}

test "a runner is found on the way to a turnaround and on the way back" {
  (run_cm, route, cm) =
    each((310_00, "C1 D1", 10_00), (330_00, "C1 D1", 20_00), (360_00, "C1 B1", 10_00))
  (span, found_cm) = locate(laid(unmeasured, kite), run_cm)
  expect (span.way, found_cm) == (grid_town.ways(route)[0], cm)
}
