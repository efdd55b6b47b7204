import ./grid { circuit, grid_ground, grid_town, way, with_turn }

const kite = with_turn("A2 A1 B1 C1 D1", 30_00, "C1 B1 B2 A2")

test "the spur is the part that's run both ways, and can be taken off and put back" {
  expect kite.spur() == grid_town.ways("B1 C1 D1")
  rest = kite.without_spur()
  expect rest.ways() == grid_town.ways("A2 A1 B1 B2 A2")
  expect rest.foot() == grid_town.junction("B1")
  expect rest.with_spur([way("B1 C1")], BlockPoint { way: way("C1 D1"), cm: 30_00 }) == kite
}

test "a circuit can start at any junction that it passes" {
  expect kite.starting_at(grid_town.junction("B2"))
    == with_turn("B2 A2 A1 B1 C1 D1", 30_00, "C1 B1 B2")
  expect kite.starting_at(grid_town.junction("E3")) is none
}

test "a new start leaves out the street that only led to the old one" {
  lollipop = circuit("A1 B1 C1 C2 B2 B1 A1")
  expect lollipop.starting_at(grid_town.junction("C2")) == circuit("C2 B2 B1 C1 C2")
  there_and_back = with_turn("A1 B1 C1 D1", 30_00, "C1 B1 A1")
  expect there_and_back.starting_at(grid_town.junction("B1"))
    == with_turn("B1 C1 D1", 30_00, "C1 B1")
}

test "the last nail before a turnaround splits its block" {
  nails = [10_00, 20_00, 50_00].map(cm => BlockPoint { way: way("C1 D1"), cm })
  spans = with_turn("C1 D1", 30_00, "").spans(grid_ground(nails: nails))
  expect spans.map(span => span.to_cm) == [20_00, 30_00, 20_00, 0]
}

test "every lap is laid out" {
  expect kite.lap_cm(grid_ground()) == 660_00
  spans = Outline { ..kite, laps: 3 }.spans(grid_ground())
  expect spans.sum(span => (span.to_cm - span.from_cm).abs()) == 1980_00
}
