// The street plan of Wrenmouth, a made-up town that's 3 km by 2 km. A junction's letter is roughly
// its column. R and T are the river's two banks, L is the lake and H is the hill.
import ../rules/geometry { Point }
import ../rules/town { Junction, Street, Town }

pub const plan_width = 3000
pub const plan_height = 2000

fn at(code: Str, x: Int, y: Int, height_m: Int, name: Text? = none) -> Junction {
  Junction { code, at: Point { x: F64(x), y: F64(y) }, height_cm: height_m * 100, name }
}

const junctions: List<Junction> = [
  at("A1", 200, 200, 25),
  at("A2", 150, 490, 24),
  at("A3", 170, 820, 21),
  at("A4", 210, 1140, 14),
  at("A5", 260, 1420, 9),
  at("A6", 330, 1660, 4),
  at("B1", 500, 130, 22, name: "The Water Tower"),
  at("B3", 490, 830, 20),
  at("B4", 520, 1120, 14),
  at("B5", 550, 1410, 9),
  at("B6", 600, 1710, 3),
  at("C1", 830, 120, 17),
  at("C3", 810, 820, 16),
  at("C4", 820, 1100, 11),
  at("C5", 850, 1390, 7),
  at("C6", 890, 1700, 3),
  at("D1", 1150, 160, 12),
  at("D2", 1140, 480, 12),
  at("D3", 1120, 790, 12),
  at("D4", 1130, 1100, 9),
  at("D5", 1160, 1400, 6),
  at("D6", 1190, 1680, 3),
  at("E2", 1390, 450, 9),
  at("E3", 1420, 780, 8),
  at("E4", 1420, 1110, 6),
  at("E5", 1460, 1400, 4),
  at("E6", 1520, 1700, 2),
  at("F1", 2150, 120, 19, name: "The Weighbridge"),
  at("F4", 2270, 1050, 13),
  at("F5", 2310, 1340, 5),
  at("F6", 2420, 1620, 3),
  at("G4", 2600, 1050, 17),
  at("G5", 2620, 1340, 7),
  at("G6", 2700, 1620, 3),
  at("H1", 2210, 470, 37),
  at("H2", 2390, 260, 41),
  at("H3", 2680, 320, 45, name: "The Obelisk"),
  at("H4", 2770, 590, 44),
  at("H5", 2570, 790, 39),
  at("H6", 2290, 730, 36),
  at("H7", 2490, 520, 57),
  at("K4", 2870, 980, 19),
  at("K5", 2860, 1300, 9),
  at("L1", 390, 480, 18),
  at("L2", 520, 320, 16, name: "The Boathouse"),
  at("L3", 780, 310, 13),
  at("L4", 920, 480, 11),
  at("L5", 780, 640, 13),
  at("L6", 520, 640, 17),
  at("P1", 2800, 1880, 2),
  at("R1", 1530, 170, 7),
  at("R2", 1620, 480, 6),
  at("R3", 1710, 790, 5),
  at("R4", 1700, 1090, 4),
  at("R5", 1750, 1380, 3),
  at("R6", 1830, 1660, 2),
  at("T1", 1830, 150, 7),
  at("T2", 1920, 450, 12),
  at("T3", 1990, 770, 11),
  at("T4", 1970, 1070, 5),
  at("T5", 2040, 1350, 3),
  at("T6", 2150, 1610, 2),
]

// Saved work knows junctions and blocks by their positions, so add to these lists only at the end.
const streets: List<Street> = [
  Street { name: "High Street", kind: :main_road, codes: "A4 B4 C4 D4 E4 R4" },
  Street { name: "Station Road", kind: :main_road, codes: "D1 D2 D3 D4 D5 D6" },
  Street { name: "Town Bridge", kind: :main_road, codes: "R4 T4" },
  Street { name: "East Road", kind: :main_road, codes: "T4 F4 G4 K4" },
  Street { name: "North Road", kind: :side_street, codes: "A1 B1 C1 D1 R1" },
  Street { name: "Park Avenue", kind: :side_street, codes: "A3 B3 C3 D3 E3 R3" },
  Street { name: "Rope Walk", kind: :side_street, codes: "A5 B5 C5 D5 E5 R5" },
  Street { name: "Esplanade", kind: :side_street, codes: "A6 B6 C6 D6 E6 R6" },
  Street { name: "West Road", kind: :side_street, codes: "A1 A2 A3 A4 A5 A6" },
  Street { name: "Orchard Street", kind: :side_street, codes: "B3 B4 B5 B6" },
  Street { name: "Chapel Street", kind: :side_street, codes: "C3 C4 C5 C6" },
  Street { name: "Cooper Street", kind: :side_street, codes: "E2 E3 E4 E5 E6" },
  Street { name: "School Lane", kind: :side_street, codes: "D2 E2 R2" },
  Street { name: "Mill Lane", kind: :side_street, codes: "D4 E3 R2" },
  Street { name: "Fish Lane", kind: :side_street, codes: "D4 E5 R6" },
  Street { name: "Drovers Way", kind: :side_street, codes: "A5 B4 C3" },
  Street { name: "North Bridge", kind: :side_street, codes: "R1 T1" },
  Street { name: "Mill Bridge", kind: :side_street, codes: "R3 T3" },
  Street { name: "Harbor Bridge", kind: :side_street, codes: "R6 T6" },
  Street { name: "Quarry Road", kind: :side_street, codes: "T1 F1 H2" },
  Street { name: "The Crescent", kind: :side_street, codes: "H1 H2 H3 H4 H5 H6 H1" },
  Street { name: "Kiln Rise", kind: :side_street, codes: "T2 H1" },
  Street { name: "Abbey Rise", kind: :side_street, codes: "T3 H6" },
  Street { name: "Foundry Street", kind: :side_street, codes: "H6 F4 F5 F6" },
  Street { name: "Stadium Way", kind: :side_street, codes: "H5 G4 G5 G6" },
  Street { name: "Tannery Row", kind: :side_street, codes: "T5 F5 G5 K5" },
  Street { name: "Cliff Road", kind: :side_street, codes: "H4 K4 K5 G6" },
  Street { name: "The Quay", kind: :side_street, codes: "T6 F6 G6" },
  Street { name: "River Walk", kind: :footpath, codes: "R1 R2 R3 R4 R5 R6" },
  Street { name: "Towpath", kind: :footpath, codes: "T1 T2 T3 T4 T5 T6" },
  Street { name: "Lake Path", kind: :footpath, codes: "L1 L2 L3 L4 L5 L6 L1" },
  Street { name: "Heron Gate", kind: :footpath, codes: "A2 L1" },
  Street { name: "Willow Gate", kind: :footpath, codes: "C1 L3" },
  Street { name: "Lodge Gate", kind: :footpath, codes: "L4 D2" },
  Street { name: "Chapel Gate", kind: :footpath, codes: "L5 C3" },
  Street { name: "Orchard Gate", kind: :footpath, codes: "L6 B3" },
  Street { name: "Beacon Steps", kind: :footpath, codes: "H1 H7" },
  Street { name: "Gorse Path", kind: :footpath, codes: "H7 H4" },
  Street { name: "The Pier", kind: :footpath, codes: "G6 P1" },
]

pub const wrenmouth = Town(junctions, streets)

pub table Landmark | label: Str      | code: Str {
  market           | "Market Square" | "D4"
  park             | "Heron Park"    | "L5"
  sands            | "West Sands"    | "B6"
  harbor           | "The Harbor"    | "R6"
  mill             | "The Old Mill"  | "R2"
  beacon           | "Beacon Hill"   | "H7"
  stadium          | "The Stadium"   | "G4"
}

test "no two blocks have the same name" {
  names = List.filled_by(wrenmouth.blocks.size, id => wrenmouth.block_name(id))
  expect Set.of(names).size == names.size
}
