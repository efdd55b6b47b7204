// What a course is laid on: the town, what's been measured in it, and what's closed.
import json { Json }
import ./town { BlockId, Town, Way }

// A point that's `cm` along a way, from the junction where the way begins.
pub data BlockPoint { way: Way, cm: Int }
pub BlockPoint is Json

// A block may turn out longer than the plan says, so there's some slack at its far end.
pub fn BlockPoint.is_on(self, town: Town) -> Bool {
  town.has_way(@way) and 0 < @cm < 2 * town.blocks[@way.block].plan_cm
}

// The measurer's figures. A nail is a point whose distance from its junction has been measured.
pub data Survey { block_cm: Map<BlockId, Int> = Map(), nails: List<BlockPoint> = [] }

// Whether measuring has shown that there's a nail `cm` along the way. Either it was measured from
// this end, or it was measured from the other and the two distances add up to the block's reading.
pub spec fn is_nailed(survey: Survey, way: Way, cm: Int) -> Bool {
  any nail in survey.nails {
    (nail.way == way and nail.cm == cm)
      or (nail.way == way.reversed() and cm > 0 and survey.block_cm.get(way.block) == nail.cm + cm)
  }
}

// How far along the way each nail on its block is. One that was measured from the other end is left
// out until the block has been measured, since its distance from this end would be a guess.
pub fn Survey.nails_along(self, way: Way) -> List<Int> {
  claim every cm: Int { result.has(cm) == is_nailed(self, way, cm) }

  var found = List<Int>()
  for nail in @nails {
    if nail.way == way { found.push(nail.cm) }
    if nail.way == way.reversed()
        and @block_cm.get(way.block) is some(length)
        and nail.cm < length {
      found.push(length - nail.cm)
    }
  }

  found
}

pub data Ground { town: Town, survey: Survey, closed: Set<BlockId> = Set() }

pub fn Ground.is_open(self, way: Way) -> Bool { not @closed.has(way.block) }

pub fn Ground.is_measured(self, way: Way) -> Bool { @survey.block_cm.has(way.block) }

pub spec fn length_of(ground: Ground, block: BlockId) -> Int {
  ground.survey.block_cm.get(block) else (ground.town.blocks.get(block)?.plan_cm else 0)
}

pub spec fn length_of_all(ground: Ground, ways: [Way]) -> Int {
  ways.sum(way => length_of(ground, way.block))
}

pub proof fn retracing_keeps_length(ground: Ground, ways: [Way]) {
  claim if town.retrace(ways) returns back {
    length_of_all(ground, back) == length_of_all(ground, ways)
  }
}

// A block's measured length, or else the plan's estimate of it.
pub fn Ground.length(self, way: Way) -> Int {
  claim result == length_of(self, way.block)

  @survey.block_cm.get(way.block) else @town.blocks[way.block].plan_cm
}

pub fn Ground.total_length(self, ways: [Way]) -> Int {
  claim result == length_of_all(self, ways)

  ways.sum(way => @length(way))
}

// Whether a measurement fixes the point that's `cm` along the way.
pub fn Ground.is_fixed(self, way: Way, cm: Int) -> Bool {
  cm == 0 or @survey.block_cm.get(way.block) == cm or @survey.nails_along(way).has(cm)
}
