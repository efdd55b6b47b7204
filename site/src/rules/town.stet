// A street plan: junctions, and the blocks of street between them.
import json { Json }
import ./geometry { Point }

// Junctions and blocks are known by their places in the town's lists.
pub type JunctionId = Int
pub type BlockId = Int

pub type StreetKind = main_road | side_street | footpath

// `code` is the junction's short name on the plan, such as "D4". Where a street runs on with no
// cross street, the spot needs a `name` of its own.
pub data Junction { code: Text, at: Point, height_cm: Int, name: Text? = none }

// `codes` names the street's junctions in order, as in "A1 B1 C1".
pub data Street { name: Text, kind: StreetKind, codes: Text }

pub data Block {
  street: Text,
  kind: StreetKind,
  from: JunctionId,
  to: JunctionId,
  line: List<Point>,
  // This is scaled from the plan, so it's only an estimate.
  plan_cm: Int,
}

// A block, taken in one direction.
pub data Way { block: BlockId, from: JunctionId, to: JunctionId }
pub Way is Json

pub fn Way.reversed(self) -> Way { Way { block: @block, from: @to, to: @from } }

// The same streets, run from the other end.
pub fn retrace(ways: [Way]) -> List<Way> { ways.reversed().map(way => way.reversed()) }

pub type Town {
  pub readonly junctions: List<Junction>,
  pub readonly blocks: List<Block> = [],
  // For each junction, the ways that leave it.
  pub readonly exits: List<List<Way>>,
}
  // The exits are just the blocks, each from both of its ends.
  claim every junction, ways in @exits {
    every way in ways { way.from == junction and joins(@blocks, way) }
  }
  claim every id, block in @blocks {
    way = Way { block: id, from: block.from, to: block.to }
    is_listed(@exits, way) and is_listed(@exits, way.reversed())
  }

spec fn joins(blocks: [Block], way: Way) -> Bool {
  blocks.get(way.block) is some(block)
    and ((block.from == way.from and block.to == way.to)
      or (block.from == way.to and block.to == way.from))
}

spec fn is_listed(exits: [List<Way>], way: Way) -> Bool {
  0 <= way.from < exits.size and exits[way.from].has(way)
}

pub fn Town.new(junctions: [Junction], streets: [Street]) -> Town {
  var town = Town { junctions, exits: List.filled(junctions.size, List<Way>()) }
  for street in streets { town.add_street(street) }
  town
}

fn Town.add_street(edit self, street: Street) {
  stops = @junctions_on(street.codes)
  points = stops.map(stop => @junctions[stop].at)
  last = stops.size - 1
  is_ring = stops[0] == stops[last]
  for i in 0..last {
    before = if i > 0 { i - 1 } else if is_ring { last - 1 } else { 0 }
    after = if i + 1 < last { i + 2 } else if is_ring { 1 } else { last }
    line = geometry.curve(points[before], points[i], points[i + 1], points[after])
    plan_cm = (geometry.length_of(line) * 100.0).round().to_int() else panic("a plan is finite")
    way = Way { block: @blocks.size, from: stops[i], to: stops[i + 1] }
    @blocks.push(Block {
      street: street.name,
      kind: street.kind,
      from: way.from,
      to: way.to,
      line,
      plan_cm,
    })

    @exits[way.from].push(way)
    @exits[way.to].push(way.reversed())
  }
}

pub fn Town.junction(self, code: Str) -> JunctionId {
  @junctions.find_where(junction => junction.code == code) else panic("there's no junction {code}")
}

fn Town.junctions_on(self, codes: Str) -> List<JunctionId> {
  codes.words().list().map(code => @junction(code))
}

// The ways between junctions whose codes are written in the source, such as "A1 B1 B2".
pub fn Town.ways(self, codes: Str) -> List<Way> {
  stops = @junctions_on(codes)
  List.filled_by(max(stops.size - 1, 0), i => {
    @exits[stops[i]].first_where(way => way.to == stops[i + 1]) else panic("{codes} has a gap")
  })
}

// Whether the way's block exists, and really joins its two junctions.
pub fn Town.has_way(self, way: Way) -> Bool {
  claim result == joins(@blocks, way)

  block = @blocks.get(way.block) else return false
  (way.from, way.to) == (block.from, block.to) or (way.from, way.to) == (block.to, block.from)
}

pub fn Town.street(self, way: Way) -> Str { @blocks[way.block].street }

pub fn Town.point_on(self, way: Way, share: F64) -> Point {
  block = @blocks[way.block]
  geometry.point_along(block.line, if way.from == block.from { share } else { 1.0 - share })
}

pub spec fn is_on_main_road(town: Town, junction: JunctionId) -> Bool {
  any block in town.blocks {
    block.kind == :main_road and (block.from == junction or block.to == junction)
  }
}

// Traffic has to be held wherever runners meet a main road.
pub fn Town.needs_marshal(self, junction: JunctionId) -> Bool {
  claim result == is_on_main_road(self, junction)

  @exits[junction].any(way => @blocks[way.block].kind == :main_road)
}

fn Town.streets_at(self, junction: JunctionId) -> List<Text> {
  Set.of(@exits[junction].map(way => @blocks[way.block].street)).into_list()
}

fn Town.is_dead_end(self, junction: JunctionId) -> Bool { @exits[junction].size == 1 }

fn Town.own_name(self, junction: JunctionId) -> Text {
  spot = @junctions[junction]
  spot.name else panic("{spot.code} has no cross street, so it needs a name")
}

pub fn Town.junction_name(self, junction: JunctionId) -> Text {
  streets = @streets_at(junction)
  if @is_dead_end(junction) { return "the end of {streets[0]}" }
  if streets.size == 1 { @own_name(junction) } else { "{streets[0]} & {streets[1]}" }
}

// What a junction is called by someone on `street`: usually the street that meets it there.
pub fn Town.name_from(self, junction: JunctionId, street: Str) -> Text {
  if @is_dead_end(junction) { return "its end" }
  @streets_at(junction).first_where(other => other != street) else @own_name(junction)
}

pub fn Town.block_name(self, id: BlockId) -> Text {
  block = @blocks[id]
  (from, to) = (@name_from(block.from, block.street), @name_from(block.to, block.street))
  "{block.street}, {from} to {to}"
}
