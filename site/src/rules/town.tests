import ./grid { block, grid_town, way }

test "streets are cut into blocks, whose lengths are scaled from the plan" {
  expect grid_town.blocks.size == 23
  expect grid_town.blocks[block("B1 C1")].plan_cm == 100_00
  expect grid_town.blocks[block("A3 B2")].plan_cm == 141_42
}

test "a block can be taken in either direction, but only between its own ends" {
  expect way("C1 B1") == way("B1 C1").reversed()
  expect grid_town.has_way(way("C1 B1")) and grid_town.has_way(way("B1 C1"))
  expect not grid_town.has_way(Way { ..way("B1 C1"), to: grid_town.junction("D1") })
  expect not grid_town.has_way(Way { ..way("B1 C1"), block: 99 })
  expect retrace(grid_town.ways("A1 B1 B2")) == grid_town.ways("B2 B1 A1")
  expect grid_town.point_on(way("C1 B1"), 0.25).x.round() == 175.0
}

test "places are named by their streets" {
  expect grid_town.junction_name(grid_town.junction("C2")) == "Second & Cedar"
  expect grid_town.block_name(block("D1 C1")) == "First, Cedar to Dale"
}

test "only a junction on a main road needs a marshal" {
  expect grid_town.needs_marshal(grid_town.junction("C2"))
  expect not grid_town.needs_marshal(grid_town.junction("C1"))
}
