// A small town for tests, where answers can be worked out by hand. Each block is 100 m on the plan,
// apart from the diagonal. Second Street is the main road, and each column is 2 m above the last.
//
//   A1 - B1 - C1 - D1 - E1    First Street
//   |    |    |    |    |
//   A2 = B2 = C2 = D2 = E2    Second Street
//   |  / |    |    |    |
//   A3 - B3 - C3 - D3 - E3    Third Street
//  Ash Birch Cedar Dale Elm
import ./course { Course, lay_out }
import ./geometry { Point }
import ./ground { BlockPoint, Ground, Survey }
import ./outline { Outline }
import ./town { BlockId, Junction, Street, Town, Way }

const streets: List<Street> = [
  Street { name: "First", kind: :side_street, codes: "A1 B1 C1 D1 E1" },
  Street { name: "Second", kind: :main_road, codes: "A2 B2 C2 D2 E2" },
  Street { name: "Third", kind: :side_street, codes: "A3 B3 C3 D3 E3" },
  Street { name: "Ash", kind: :side_street, codes: "A1 A2 A3" },
  Street { name: "Birch", kind: :side_street, codes: "B1 B2 B3" },
  Street { name: "Cedar", kind: :side_street, codes: "C1 C2 C3" },
  Street { name: "Dale", kind: :side_street, codes: "D1 D2 D3" },
  Street { name: "Elm", kind: :side_street, codes: "E1 E2 E3" },
  Street { name: "Cut", kind: :footpath, codes: "A3 B2" },
]

fn junctions() -> List<Junction> {
  var found = List<Junction>()
  for column, letter in ["A", "B", "C", "D", "E"] {
    for row in 0..3 {
      at = Point { x: F64(column * 100), y: F64(row * 100) }
      found.push(Junction { code: "{letter}{row + 1}", at, height_cm: column * 200 })
    }
  }

  found
}

pub const grid_town = Town(junctions(), streets)

pub fn way(codes: Str) -> Way { grid_town.ways(codes)[0] }
pub fn block(codes: Str) -> BlockId { way(codes).block }

// The blocks along `measured` have each been found to be 101 m long.
pub fn grid_ground(measured: Str = "", closed: [Str] = [], nails: [BlockPoint] = []) -> Ground {
  block_cm = Map.of(grid_town.ways(measured), way => (way.block, 101_00))
  Ground { town: grid_town, survey: Survey { block_cm, nails }, closed: Set.of(closed.map(block)) }
}

pub fn circuit(codes: Str) -> Outline { Outline.circuit(grid_town, codes) }

pub fn with_turn(out: Str, cm: Int, back: Str) -> Outline {
  Outline.with_turn(grid_town, out, cm, back)
}

pub fn laid(ground: Ground, outline: Outline) -> Course {
  lay_out(ground, outline.spans(ground), 0) else panic("the outline isn't a course")
}
