// The parts of the plan that never change.
import random
import ../rules/geometry { Point }
import ../rules/town { Block }
import ../wrenmouth/plan { Landmark, plan_height, plan_width, wrenmouth }
import ./drawing { Pose, path_through, pose_along }

const river = "M1655 -20C1690 250 1730 330 1770 460S1855 650 1850 780S1825 960 1835 1080"
  + "S1865 1270 1895 1365S1960 1540 1990 1635S2030 1760 2040 1860"

const shore = "M-40 1730C200 1720 420 1830 700 1825S1150 1790 1450 1805S1850 1770 2020 1740"
  + "S2450 1700 2680 1695S2930 1520 3040 1400V2040H-40Z"

const park = "M235 235Q500 160 830 158L1112 195Q1104 480 1085 758Q650 805 205 785Q160 490 235 235Z"
const lake = "M450 480C460 390 540 365 640 372S850 350 858 470S770 590 660 575S440 600 450 480Z"

fn is_clear(at: Point, margin: F64) -> Bool {
  wrenmouth.blocks.all(block => block.line.all(point => point.distance_to(at) > margin))
}

fn is_built_up(block: Block) -> Bool {
  open_country = ["Esplanade", "The Quay", "North Road", "The Crescent", "Cliff Road"]
  block.kind != :footpath
    and not block.street.ends_with("Bridge")
    and not open_country.has(block.street)
}

fn is_in_park(at: Point) -> Bool { 160.0 < at.x < 1130.0 and at.y < 810.0 }
fn is_in_stadium(at: Point) -> Bool { 2280.0 < at.x < 2610.0 and 1050.0 < at.y < 1340.0 }

fn draw_houses() -> Text {
  var rng = random.new(7), path = ""
  for block in wrenmouth.blocks.filter(is_built_up) {
    for lot in 2..10 {
      pose = pose_along(block.line, F64(lot / 2) / 5.0)
      side = if lot % 2 == 0 { 1.0 } else { -1.0 }
      middle = pose.offset(0.0, 46.0 * side)
      if is_in_park(middle) or is_in_stadium(middle) or not is_clear(middle, 45.0) { continue }
      (half, depth) = (16.0 + 9.0 * rng.float(), 26.0 + 22.0 * rng.float())
      near = if side > 0.0 { 28.0 } else { -28.0 - depth }
      corners = [(-half, near), (half, near), (half, near + depth), (-half, near + depth)]
      path.add(path_through(corners.map(((ahead, right)) => pose.offset(ahead, right))) + "Z")
    }
  }

  path
}

// Each tree is a line with no length, which its round ends make into a dot.
fn draw_trees() -> Text {
  var rng = random.new(3), path = ""
  for _ in 0..260 {
    at = Point { x: 240.0 + 830.0 * rng.float(), y: 210.0 + 550.0 * rng.float() }
    if is_clear(at, 42.0) { path.add(path_through([at, at])) }
  }

  path
}

const houses = draw_houses()
const trees = draw_trees()

// A street is named beside its middle block, unless another name is there.
fn name_pose(name: Str, blocks: [Block]) -> Pose {
  at = match name {
    "The Crescent" => 1
    "Stadium Way" => 2
    else => (blocks.size - 1) / 2
  }

  pose_along(blocks[at].line, 0.5).upright()
}

const street_names = wrenmouth.blocks
  .group_by(block => block.street)
  .map((name, blocks) => (name, name_pose(name, blocks)))

// The larger streets are drawn over the smaller.
const smallest_first = wrenmouth.blocks.sorted_by(block => -Int(block.kind))

table label_place(landmark: Landmark) -> (Int, Int) {
  :market  => (990, 1255)
  :park    => (655, 490)
  :sands   => (620, 1900)
  :harbor  => (2330, 1850)
  :mill    => (1400, 320)
  :beacon  => (2510, 420)
  :stadium => (2450, 1208)
}

// Where a spot's name stands beside its dot, clear of the streets' names.
table spot_label_offset(code: Str) -> (Int, Int) {
  "B1" => (-70, -58)
  "F1" => (50, -58)
  "H3" => (135, -25)
  else => (-60, -50)
}

pub view Scenery() {
  <g aria-hidden="true">
    <rect class="land" width={plan_width} height={plan_height}/>
    for ring in 1..=5 {
      <ellipse
        class="contour"
        cx="2490"
        cy="520"
        rx={ring * 100}
        ry={ring * 88}
        transform="rotate(24 2490 520)"
      />
    }
    <path class="park" d={park}/>
    <path class="trees" d={trees}/>
    <path class="water" d={lake}/>
    <path class="water sea" d={shore}/>
    <path class="river" d={river}/>
    <rect class="track" x="2335" y="1130" width="230" height="130" rx="65"/>
    <path class="houses" d={houses}/>
    for id, block in smallest_first key id {
      <path class="curb kind-{block.kind.name}" d={path_through(block.line)}/>
    }
    for id, block in smallest_first key id {
      <path class="street kind-{block.kind.name}" d={path_through(block.line)}/>
    }
    <path class="scale" d="M60 1935v20h500v-20"/>
  </g>
}

pub view PlaceNames() {
  <g class="names" aria-hidden="true">
    for (name, pose) in street_names key name {
      <text class="street-name" y="-30" transform={pose.transform()}>{name}</text>
    }
    for landmark in Landmark.all {
      (x, y) = label_place(landmark)
      <text class="landmark" x={x} y={y}>{landmark.label}</text>
    }
    for spot in wrenmouth.junctions key spot.code {
      name = spot.name else continue
      (x, y) = spot_label_offset(spot.code)
      <g class="spot" transform={Pose { at: spot.at }.transform()}>
        <circle r="15"/>
        <text x={x} y={y}>{name}</text>
      </g>
    }
    <text class="scale-name" x="310" y="1938">"500 m"</text>
  </g>
}
