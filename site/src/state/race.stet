// The race that's being planned: its distance, leeway and marks, its start area, the closures and
// the limits.
import json { Json }
import storage
import ../rules/distance { Unit }
import ../rules/milestones { Marking }
import ../rules/offer { Request, StartArea }
import ../rules/shortlist { Limits }
import ../rules/town { BlockId, JunctionId }
import ../wrenmouth/plan { wrenmouth }

const shortest_cm = 100_00
const longest_cm = 100_000_00

pub const max_leeway_m = 20

pub type Leeway = Int where 0 <= it <= max_leeway_m

// The distance is kept as it was typed.
data Race {
  amount: Text,
  unit: Unit,
  center: JunctionId,
  radius_m: Int,
  closed: List<BlockId>,
  limits: Limits = Limits {},
  marking: Marking = :kilometers,
  leeway_m: Leeway = 0,
}

Race is Json

// A first visit opens on roadwork that has spoiled all three 5Ks.
const example = Race {
  amount: "5",
  unit: :kilometers,
  center: wrenmouth.junction("D4"),
  radius_m: 350,
  closed: ["R4 R5", "C3 C4", "R1 T1"].map(codes => wrenmouth.ways(codes)[0].block),
}

fn Race.is_on_plan(self) -> Bool {
  0 <= @center < wrenmouth.junctions.size and @closed.all(id => 0 <= id < wrenmouth.blocks.size)
}

fn read_race(text: Str) -> Race? {
  found = try json.try_decode<Race>(text)
  if found.is_on_plan() { found } else { none }
}

live saved = storage.slot("race", example, from_text: read_race)

pub live amount = @saved.value.amount
pub live unit = @saved.value.unit
pub live area = StartArea { center: @saved.value.center, radius_m: @saved.value.radius_m }
pub live closed = Set.of(@saved.value.closed)
pub live limits = @saved.value.limits
pub live marking = @saved.value.marking
pub live leeway_m = @saved.value.leeway_m

// This is none while the distance can't be read.
pub live request: Request? = match distance.read_cm(@amount, @unit) {
  some(cm) if shortest_cm <= cm <= longest_cm => Request { wanted_cm: cm, area: @area }
  else => none
}

pub fn set_distance(typed: Str, chosen: Unit) {
  @saved.change(it => {
    it.amount = typed
    it.unit = chosen
  })
}

pub fn set_leeway(meters: Leeway) { @saved.change(it => it.leeway_m = meters) }
pub fn set_marking(chosen: Marking) { @saved.change(it => it.marking = chosen) }
pub fn move_start(center: JunctionId) { @saved.change(it => it.center = center) }
pub fn set_radius(meters: Int) { @saved.change(it => it.radius_m = meters) }
pub fn set_limits(chosen: Limits) { @saved.change(it => it.limits = chosen) }
pub fn set_closed(blocks: [BlockId]) { @saved.change(it => it.closed = blocks) }

pub fn toggle_closure(block: BlockId) {
  @saved.change(it => {
    if it.closed.has(block) { it.closed.retain(id => id != block) } else { it.closed.push(block) }
  })
}
