import random
import ../rules/grid { circuit, grid_ground, grid_town, way, with_turn }
import ../rules/notebook { Notebook, Underway }
import ../rules/offer { OldCourse, StartArea }
import ../wrenmouth/sessions { Session }
import ../wrenmouth/trials { draw_trials, ride_or_read, scatter_nails }

// It's 4,010 m in all, so 1% is 4.01 m at the turnaround.
const five_laps = Outline { ..with_turn("A1 A2 B2 C2 C1 D1", 1_00, "C1 C2 B2 A2 A1"), laps: 5 }

// It's 2,154 m in all, so 1% is 10.77 m at the turnaround.
const dash =
  with_turn("A3 A2 A1 B1 B2 B3 C3 C2 C1 D1 D2 E2", 77_00, "D2 D1 C1 C2 C3 B3 B2 B1 A1 A2 A3")

fn nail(codes: Str, cm: Int) -> BlockPoint { BlockPoint { way: way(codes), cm } }

// The race is just as long as the outline.
fn offered(
  ground: Ground,
  shape: Outline,
  leeway_cm: Int,
  limits: Limits = Limits {},
  underway: [Underway] = [],
) -> Offer {
  wanted_cm = shape.laps * shape.lap_cm(ground)
  source = OldCourse { name: "Old", year: 2020, outline: shape }
  made = make_offer(ground, source, shape, wanted_cm) else panic("it was refused")
  area = StartArea { center: grid_town.junction("A1"), radius_m: 500 }
  notes = Notebook { underway }
  request = Request { wanted_cm, area }
  with_leeway(
    Inquiry(ground, ground.survey, notes, request, limits: limits, leeway_cm: leeway_cm),
    made,
  )
}

fn dash_turn(nails: [Int], leeway_cm: Int) -> Int? {
  ground = grid_ground(nails: nails.map(cm => nail("D2 E2", cm)))
  offered(ground, dash, leeway_cm).outline.turn?.cm
}

test "a course turns at a nail that's within the leeway, and needs no ride to it" {
  made = offered(grid_ground(nails: [nail("D2 E2", 80_00)]), dash, 5_00)
  expect (made.course.cm, made.past_exact_cm) == (2160_00, 3_00)
  expect made.rides.all(ride => ride.is_whole_block)
}

test "a nail at exactly the leeway counts, and one a centimeter farther doesn't" {
  expect dash_turn([82_00], 5_00) == 82_00
  expect dash_turn([82_01], 5_00) == 77_00
  expect dash_turn([77_01], 0) == 77_00
}

test "the nearest nail is taken, but never one that would leave the course short" {
  expect dash_turn([84_00, 79_00, 81_00], 20_00) == 79_00
  expect dash_turn([79_00, 77_00], 20_00) == 77_00
  expect dash_turn([76_99], 20_00) == 77_00
  expect dash_turn([76_99, 84_00], 20_00) == 84_00
}

test "a nail isn't taken if the course would be more than 1% over, counting every lap" {
  expect dash_turn([87_77], 20_00) == 87_77
  expect dash_turn([87_78], 20_00) == 77_00
  for (cm, turn_cm) in [(5_01, 5_01), (5_02, 1_00)] {
    made = offered(grid_ground(nails: [nail("C1 D1", cm)]), five_laps, 20_00)
    expect (made.outline.turn?.cm, made.past_exact_cm) == (turn_cm, turn_cm - 1_00)
  }
}

// The dash climbs 6 m to column D, and another meter in the next 50 m.
test "a nail isn't taken if the course would be over a limit" {
  uphill = Outline { ..dash, turn: nail("D2 E2", 48_00) }
  for (cm, turn_cm) in [(50_00, 50_00), (51_00, 48_00)] {
    ground = grid_ground(nails: [nail("D2 E2", cm)])
    expect offered(ground, uphill, 20_00, limits: Limits { climb_m: 7 }).outline.turn?.cm == turn_cm
  }
}

test "a nail from the other end counts only once its block is measured" {
  nails = [nail("E2 D2", 21_00)]
  expect offered(grid_ground(nails: nails), dash, 20_00).outline == dash
  expect offered(grid_ground(measured: "D2 E2", nails: nails), dash, 20_00).outline.turn?.cm
    == 80_00
}

test "neither a junction nor a nail on the next block counts" {
  late = Outline { ..dash, turn: nail("D2 E2", 99_00) }
  ground = grid_ground(measured: "D2 E2 E1", nails: [nail("E2 E1", 1_00)])
  expect offered(ground, late, 20_00).outline == late
}

test "a course with no turnaround is left alone" {
  square = circuit("A1 B1 B2 A2 A1")
  made = offered(grid_ground(nails: [nail("A1 B1", 1_00)]), square, 20_00)
  expect (made.outline, made.past_exact_cm) == (square, 0)
}

// The course turns at 84 m, and a mark is set short of that. Another nail may be set afterward.
fn turn_after_marking(mark_cm: Int, leeway_cm: Int, later: [BlockPoint] = []) -> Int? {
  (old_nail, mark) = (nail("D2 E2", 84_00), nail("D2 E2", mark_cm))
  before = grid_ground(nails: [old_nail])
  begun = Underway(offered(before, dash, 10_00), before, 2154_00, [], new_nail: mark)
  after = grid_ground(nails: [old_nail, mark] + later)
  offered(after, dash, leeway_cm, underway: [begun]).outline.turn?.cm
}

test "a mark's nail is turned at only when no other will do" {
  mark_cm = each(77_00, 80_00, 83_00)
  expect turn_after_marking(mark_cm, 10_00) == 84_00
  expect turn_after_marking(mark_cm, 6_00) == mark_cm
  expect turn_after_marking(mark_cm, 0) == 77_00
}

test "a nearer nail that isn't one of the route's marks is still preferred" {
  expect turn_after_marking(each(50_00, 80_00), 10_00, later: [nail("D2 E2", 78_00)]) == 78_00
}

// Walks out from the exact spot a centimeter at a time, to the first nail that will do. A filed
// course may run on past that, so the trials that are held to this have none.
fn turn_by_walking(trial: Session, exact: Outline) -> BlockPoint? {
  (spot, ground, wanted_cm) = (try exact.turn, trial.ground(), trial.request.wanted_cm)
  measured = ground.survey.block_cm.get(spot.way.block)
  nails = ground.survey.nails.filter(nail => nail.way.block == spot.way.block)
  for cm in spot.cm - trial.leeway_cm..=spot.cm + trial.leeway_cm {
    turn = BlockPoint { way: spot.way, cm }
    if not nails.any(nail => nail == turn or (nail.way != turn.way and measured == nail.cm + cm)) {
      continue
    }

    made = make_offer(ground, trial.archived[0], Outline { ..exact, turn }, wanted_cm) else continue
    if 100 * made.course.cm <= 101 * wanted_cm and trial.limits.allow(made) { return turn }
  }

  spot
}

test "a finalist turns at the nearest nail that will do, and none is lost to a leeway" (seed: u32) {
  var rng = random.new(seed), trials = draw_trials(edit rng, may_file: false)
  for edit trial in trials {
    for _ in 0..rng.below(3) { ride_or_read(edit trial, edit rng) }
    scatter_nails(edit trial, edit rng)
    without = trial.first_finalist()
    trial.leeway_cm = 1_00 * rng.below(21)
    found = trial.first_finalist()
    expect (found is none) == (without is none)
    (some(made), some(before)) = (found, without) else continue

    exact = made.exact_outline()
    over_cm = exact.laps * exact.lap_cm(trial.ground()) - trial.request.wanted_cm
    expect over_cm >= 0 and (exact.turn is none or over_cm < 2 * exact.laps)
    expect made.outline.turn == turn_by_walking(trial, exact)
    expect made == before or made.fresh_cm < before.fresh_cm
  }
}

test "a route that's underway keeps its streets, whatever the leeway was or becomes" (seed: u32) {
  var rng = random.new(seed), trials = draw_trials(edit rng, may_file: false)
  for edit trial in trials {
    trial.leeway_cm = 1_00 * rng.below(21)
    scatter_nails(edit trial, edit rng)
    first = trial.first_finalist() else continue
    trial.put_underway(first)
    for leeway_cm in [0, 1_00 * rng.below(21), 20_00] {
      trial.leeway_cm = leeway_cm
      made = trial.first_finalist() else panic("the leeway ruled out {first.source.name}")
      turn = turn_by_walking(trial, first.exact_outline())
      expect made.outline == Outline { ..first.outline, turn }
    }
  }
}
