// What's in the measurer's files when the page is first opened.
import ../rules/ground { Ground, Survey }
import ../rules/offer { OldCourse }
import ../rules/outline { Outline }
import ../rules/town { Way }
import ./plan { wrenmouth }

// A stretch that was measured on its own, and isn't a course.
pub data Detour { name: Text, year: Int, ways: List<Way> }

fn with_turn(name: Str, year: Int, out: Str, nail_cm: Int, back: Str) -> OldCourse {
  OldCourse { name, year, outline: Outline.with_turn(wrenmouth, out, nail_cm, back) }
}

fn circuit(name: Str, year: Int, codes: Str) -> OldCourse {
  OldCourse { name, year, outline: Outline.circuit(wrenmouth, codes) }
}

pub const courses: List<OldCourse> = [
  with_turn(
    "Harbor 5K",
    2024,
    "D4 E4 R4 R5 R6 T6 F6 G6 P1",
    126_94,
    "G6 F6 T6 R6 E6 D6 C6 C5 C4 D4",
  ),
  with_turn(
    "Heron Park 5K",
    2022,
    "D3 D2 L4 L3 C1 B1 A1 A2",
    258_77,
    "A1 B1 C1 L3 L2 L1 L6 B3 B4 C4 C3 D3",
  ),
  with_turn(
    "Riverside 5K",
    2019,
    "E4 R4 R3 R2 R1 T1 T2 T3 T4 T5",
    41_36,
    "T4 T3 T2 T1 R1 R2 R3 R4 E4",
  ),
  with_turn(
    "Two Bridges 10K",
    2023,
    "D4 C4 B4 A4 A3 A2 A1 B1 C1 D1 R1 T1 T2 T3 T4 T5 T6 F6 G6 K5 K4",
    213_41,
    "K5 G6 F6 T6 R6 E6 D6 C6 B6 B5 C5 D5 D4",
  ),
  with_turn(
    "Beacon Hill 8K",
    2021,
    "D4 E3 R3 T3 H6 H1 H2 H3 H4 K4 K5 G6 F6 T6 R6 E6",
    149_35,
    "R6 T6 F6 G6 K5 K4 G4 F4 T4 R4 E4 D4",
  ),
  with_turn(
    "Esplanade 4 Miler",
    2018,
    "D5 C5 B5 A5 A6 B6 C6 D6 E6 R6 T6 T5 T4 T3 T2",
    37_50,
    "T3 T4 T5 T6 R6 E5 E4 D4 D5",
  ),
  with_turn("Stadium 3K", 2025, "G4 G5 F5 T5 T4 T3 T2", 309_00, "T3 T4 F4 G4"),
  circuit("Old Town Circuit", 2020, "D4 D3 C3 C4 C5 D5 E5 E4 D4"),
]

pub const detours: List<Detour> = [
  Detour { name: "Cooper Street bypass", year: 2024, ways: wrenmouth.ways("E3 E4 E5 E6") },
  Detour { name: "Rope Walk link", year: 2024, ways: wrenmouth.ways("E5 R5") },
  Detour { name: "School Lane link", year: 2019, ways: wrenmouth.ways("D2 E2 R2") },
  Detour { name: "Lake south shore", year: 2022, ways: wrenmouth.ways("L4 L5 L6") },
  Detour { name: "Foundry Street cut", year: 2021, ways: wrenmouth.ways("H6 F4 F5 F6") },
  Detour { name: "Park Avenue link", year: 2020, ways: wrenmouth.ways("D3 E3") },
]

const measured_cm: List<(Text, Int)> = [
  ("A4 B4", 308_09), ("B4 C4", 297_58), ("C4 D4", 308_27), ("D4 E4", 287_46), ("E4 R4", 277_70),
  ("D2 D3", 311_52), ("D3 D4", 310_50), ("D4 D5", 301_59), ("R4 T4", 269_82), ("T4 F4", 298_41),
  ("F4 G4", 327_18), ("G4 K4", 276_42), ("A1 B1", 305_63), ("B1 C1", 331_48), ("C1 D1", 323_04),
  ("D1 R1", 380_51), ("C3 D3", 309_29), ("D3 E3", 299_63), ("E3 R3", 290_11), ("A5 B5", 290_67),
  ("B5 C5", 301_34), ("C5 D5", 306_91), ("D5 E5", 299_34), ("E5 R5", 290_35), ("A6 B6", 273_74),
  ("B6 C6", 287_73), ("C6 D6", 299_42), ("D6 E6", 327_28), ("E6 R6", 313_68), ("A1 A2", 295_12),
  ("A2 A3", 329_82), ("A3 A4", 320_21), ("A5 A6", 249_35), ("B3 B4", 292_17), ("B5 B6", 302_97),
  ("C3 C4", 278_69), ("C4 C5", 290_88), ("C5 C6", 310_97), ("E3 E4", 327_74), ("E4 E5", 293_19),
  ("E5 E6", 302_50), ("D2 E2", 249_16), ("E2 R2", 231_74), ("D4 E3", 428_71), ("E5 R6", 449_37),
  ("R1 T1", 299_05), ("R3 T3", 278_25), ("R6 T6", 323_27), ("H1 H2", 286_07), ("H2 H3", 303_01),
  ("H3 H4", 293_76), ("H6 H1", 278_34), ("T3 H6", 302_72), ("H6 F4", 320_10), ("F4 F5", 290_96),
  ("F5 F6", 299_06), ("G4 G5", 289_53), ("T5 F5", 269_96), ("F5 G5", 310_80), ("H4 K4", 402_84),
  ("K4 K5", 323_42), ("K5 G6", 354_38), ("T6 F6", 268_20), ("F6 G6", 280_98), ("R1 R2", 322_93),
  ("R2 R3", 321_48), ("R3 R4", 301_64), ("R4 R5", 293_98), ("R5 R6", 291_58), ("T1 T2", 310_95),
  ("T2 T3", 325_07), ("T3 T4", 299_82), ("T4 T5", 286_48), ("T5 T6", 280_76), ("L1 L2", 215_37),
  ("L2 L3", 263_10), ("L3 L4", 226_40), ("L4 L5", 219_10), ("L5 L6", 261_93), ("L6 L1", 215_02),
  ("C1 L3", 195_03), ("L4 D2", 217_70), ("L6 B3", 191_35),
]

pub const survey = Survey {
  block_cm: Map.of(measured_cm, ((codes, cm)) => (wrenmouth.ways(codes)[0].block, cm)),
  nails: courses.filter_map(filed => filed.outline.turn),
}

test "each course is as long as its name says" {
  on_file = Ground { town: wrenmouth, survey }
  lengths = courses.map(filed => filed.outline.lap_cm(on_file) / 100)
  expect lengths == [5000, 5000, 5000, 10_000, 8000, 6437, 3000, 2376]
}

test "the measured blocks are just those of the courses and the detours" {
  ways = courses.flat_map(filed => filed.outline.out + filed.outline.back)
    + detours.flat_map(detour => detour.ways)
  expect Set.of(ways.map(way => way.block)) == Set.of(survey.block_cm.keys())
}
