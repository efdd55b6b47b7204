import ./grid { circuit, grid_ground, with_turn }
import ./offer { OldCourse, make_offer }
import ./outline { Outline }

fn named(name: Str, outline: Outline) -> Offer {
  source = OldCourse { name, year: 2020, outline }
  make_offer(grid_ground(measured: "A1 B1 C1 C2 B2 A2 A1"), source, outline, 0)
    else panic("refused")
}

// name     fresh   climb   sharp turns   marshals
// oblong   0       4 m     0             3
// dash     1 m     2.02 m  1             0
// square   100 m   2 m     0             2
fn winner(limits: Limits) -> Text? {
  offers = [
    named("square", circuit("A1 B1 B2 A2 A1")),
    named("oblong", circuit("A1 B1 C1 C2 B2 A2 A1")),
    named("dash", with_turn("A1 B1 C1", 1_00, "B1 A1")),
  ]

  finalist(offers, limits)?.source.name
}

expect winner(Limits {}) == "oblong"
expect winner(Limits { climb_m: 4, sharp_turns: 0, marshals: 3 }) == "oblong"
expect winner(Limits { marshals: 2 }) == "dash"
expect winner(Limits { marshals: 2, sharp_turns: 0 }) == "square"
expect winner(Limits { climb_m: 3 }) == "dash"
expect winner(Limits { climb_m: 2 }) == "square"
expect winner(Limits { climb_m: 1 }) is none
