// The shape of a course, without any lengths.
import json { Json }
import ./course { Span, whole_blocks }
import ./ground { BlockPoint, Ground, is_nailed, length_of, length_of_all }
import ./town { JunctionId, Town, Way, retrace }

pub const max_laps = 10

// Each lap follows `out`, goes to the turnaround and returns, and then follows `back` to the start.
pub data Outline {
  start: JunctionId,
  out: List<Way>,
  turn: BlockPoint? = none,
  back: List<Way> = [],
  laps: Int = 1,
}

pub Outline is Json

// A loop through junctions whose codes are written in the source, such as "A1 B1 B2 A2 A1".
pub fn Outline.circuit(town: Town, codes: Str) -> Outline {
  ways = town.ways(codes)
  Outline { start: ways[0].from, out: ways }
}

// The same with a turnaround, which is `cm` along the last block of `out`.
pub fn Outline.with_turn(town: Town, out: Str, cm: Int, back: Str) -> Outline {
  ways = town.ways(out)
  turn = BlockPoint { way: ways[ways.size - 1], cm }
  Outline { start: ways[0].from, out: ways[..ways.size - 1], turn, back: town.ways(back) }
}

// Every way that a lap enters, in order.
pub fn Outline.ways(self) -> List<Way> {
  if @turn is some(turn) { @out + [turn.way] + @back } else { @out + @back }
}

// The junction where `out` ends and `back` begins.
pub fn Outline.foot(self) -> JunctionId { @out.last()?.to else @start }

// Whether it's a round trip along the town's streets.
pub fn Outline.is_on(self, town: Town) -> Bool {
  claim if result { 1 <= @laps <= 10 and (@turn?.cm else 1) > 0 }
  claim if result { @ways().size > 0 and @ways()[0].from == @start }

  if @turn is some(turn) and not (turn.is_on(town) and turn.way.from == @foot()) { return false }
  var at = @start
  for way in @out + @back {
    if way.from != at or not town.has_way(way) { return false }
    at = way.to
  }

  at == @start and not @ways().is_empty() and 1 <= @laps <= max_laps
}

// The spur is the stretch that's run in both directions, up to and including the turnaround's
// block.
pub fn Outline.spur(self) -> List<Way> {
  turn = @turn else return []
  retrace(@back).common_suffix(@out).list() + [turn.way]
}

pub fn Outline.without_spur(self) -> Outline {
  shared = max(@spur().size - 1, 0)
  Outline { ..self, out: @out[..@out.size - shared], turn: none, back: @back[shared..] }
}

// Adds a spur at the foot, which follows `approach` and then goes to `turn`.
pub fn Outline.with_spur(self, approach: [Way], turn: BlockPoint) -> Outline {
  Outline { ..self, out: @out + approach, turn, back: retrace(approach) + @back }
}

// Takes out every stretch where a route goes up a street only to come straight back.
pub fn straighten(ways: [Way]) -> List<Way> {
  var kept = List<Way>()
  for way in ways {
    if kept.last() == way.reversed() { _ = kept.pop() } else { kept.push(way) }
  }

  kept
}

fn doubles_back(ways: [Way]) -> Bool {
  claim result == any i in 1..ways.size { ways[i - 1].block == ways[i].block }

  for i in 1..ways.size {
    if ways[i - 1].block == ways[i].block { return true }
  }

  false
}

// Whether a lap goes straight back the way it came anywhere but at its turnaround.
pub fn Outline.has_hidden_turn(self) -> Bool {
  turn = @turn else return doubles_back(@out + @back)
  doubles_back(@out + [turn.way]) or doubles_back([turn.way].list() + @back)
}

// The same circuit from another of its junctions, or none if it doesn't pass there.
pub fn Outline.starting_at(self, start: JunctionId) -> Outline? {
  if start == @start { return self }
  if @turn is none {
    ways = @ways()
    at = try ways.find_where(way => way.from == start)
    return Outline { start, out: straighten(ways[at..] + ways[..at]), laps: @laps }
  }

  if @out.find_where(way => way.from == start) is some(at) {
    return Outline { ..self, start, out: @out[at..], back: straighten(@back + @out[..at]) }
  }

  at = try @back.find_where(way => way.from == start)
  Outline { ..self, start, out: straighten(@back[at..] + @out), back: @back[..at] }
}

// Unless the turnaround's own distance is known, the last stretch to it will be marked as needing
// measurement. Such a stretch never runs past a nail.
spec fn passes_no_nail_unmeasured(ground: Ground, turn: BlockPoint, from_cm: Int) -> Bool {
  ground.survey.block_cm.get(turn.way.block) == turn.cm
    or is_nailed(ground.survey, turn.way, turn.cm)
    or every cm in from_cm + 1..turn.cm { not is_nailed(ground.survey, turn.way, cm) }
}

// The spans go from the junction to the turnaround and back, and stop nowhere but at a nail.
spec fn is_there_and_back(ground: Ground, spans: [Span], turn: BlockPoint) -> Bool {
  ends = spans.map(span => (span.from_cm, span.to_cm))
  nail = spans.first()?.to_cm else 0
  is_split = nail < turn.cm and is_nailed(ground.survey, turn.way, nail)
  (every span in spans { span.way == turn.way and span.is_turn })
    and passes_no_nail_unmeasured(ground, turn, if spans.size == 4 { nail } else { 0 })
    and (ends == [(0, turn.cm), (turn.cm, 0)]
      or (is_split and ends == [(0, nail), (nail, turn.cm), (turn.cm, nail), (nail, 0)]))
}

// The spans are these ways in order, each from one junction to the next.
spec fn are_whole(ground: Ground, spans: [Span], ways: [Way]) -> Bool {
  spans.size == ways.size and every i, span in spans {
    span.way == ways[i] and span.from_cm == 0 and span.to_cm == length_of(ground, span.way.block)
  }
}

pub spec fn is_lap_of(ground: Ground, lap: [Span], outline: Outline) -> Bool {
  opaque

  (foot, home) = (outline.out.size, lap.size - outline.back.size)
  foot <= home
    and are_whole(ground, lap[..foot], outline.out)
    and are_whole(ground, lap[home..], outline.back)
    and match outline.turn {
      some(turn) => is_there_and_back(ground, lap[foot..home], turn)
      none => foot == home
    }
}

// The junction that a runner on the span is facing.
spec fn facing(span: Span) -> JunctionId {
  if span.from_cm < span.to_cm { span.way.to } else { span.way.from }
}

// Within a lap, the runners go back along the block that they're on only at the outline's
// turnaround. Between laps they may, since that's at the start.
pub spec fn turns_only_where_named(spans: [Span], outline: Outline) -> Bool {
  opaque

  outline.laps >= 1 and every i in 1..spans.size / outline.laps {
    (before, after) = (spans[i - 1], spans[i])
    if before.way.block == after.way.block and facing(before) != facing(after) {
      after.is_turn and outline.turn == BlockPoint { way: after.way, cm: after.from_cm }
    }
  }
}

pub proof fn hides_no_turn(ground: Ground, spans: [Span], outline: Outline) {
  require outline.laps >= 1 and is_lap_of(ground, spans[..spans.size / outline.laps], outline)
  require not outline.has_hidden_turn()
  require every span in spans { span.to_cm >= 0 and span.from_cm != span.to_cm }
  claim turns_only_where_named(spans, outline)
}

// To a turnaround and back. If there's a nail on the way, the street up to it is measured already,
// so it's a span of its own.
fn turn_spans(ground: Ground, turn: BlockPoint) -> List<Span> {
  claim is_there_and_back(ground, result, turn)

  way = turn.way
  nails = ground.survey.nails_along(way).filter(cm => cm < turn.cm)
  stops: List<Int> = match nails.max() {
    some(nail) if not ground.is_fixed(way, turn.cm) => [0, nail, turn.cm, nail, 0]
    else => [0, turn.cm, 0]
  }

  List.filled_by(stops.size - 1, i => Span {
    way,
    from_cm: stops[i],
    to_cm: stops[i + 1],
    is_turn: true,
  })
}

pub fn Outline.spans(self, ground: Ground) -> List<Span> {
  spec lap_size = result.size / max(@laps, 1)
  claim if @laps >= 1 { result == result[..lap_size].repeat(@laps) }
  claim if @laps >= 1 { is_lap_of(ground, result[..lap_size], self) }

  var lap = whole_blocks(ground, @out)
  if @turn is some(turn) { lap.append(turn_spans(ground, turn)) }
  lap.append(whole_blocks(ground, @back))
  prove is_lap_of(ground, lap, self)
  proof first_of_repeats(lap, max(@laps, 1))
  lap.repeat(@laps)
}

proof fn first_of_repeats(lap: [Span], laps: Int) {
  require laps >= 1
  claim lap.repeat(laps).size / laps == lap.size
  claim lap.repeat(laps)[..lap.size] == lap

  if laps > 1 { first_of_repeats(lap, laps - 1) }
}

pub spec fn length_of_lap(ground: Ground, outline: Outline) -> Int {
  length_of_all(ground, outline.out)
    + 2 * (outline.turn?.cm else 0)
    + length_of_all(ground, outline.back)
}

pub fn Outline.lap_cm(self, ground: Ground) -> Int {
  claim result == length_of_lap(ground, self)

  ground.total_length(@out) + 2 * (@turn?.cm else 0) + ground.total_length(@back)
}

pub spec fn length_of_spans(spans: [Span]) -> Int {
  spans.sum(span => (span.to_cm - span.from_cm).abs())
}

pub proof fn laps_add_up(ground: Ground, lap: [Span], outline: Outline) {
  require is_lap_of(ground, lap, outline) and outline.laps >= 1
  require every span in lap { span.to_cm >= 0 }
  claim length_of_spans(lap.repeat(outline.laps)) == outline.laps * length_of_lap(ground, outline)

  spec (foot, home) = (outline.out.size, lap.size - outline.back.size)

  // A lap is the way out, the way back and the turnaround's block.
  whole_blocks_add_up(ground, lap[..foot], outline.out)
  whole_blocks_add_up(ground, lap[home..], outline.back)
  if outline.turn is some(turn) { turn_adds_up(ground, lap[foot..home], turn) }
  repeats_add_up(lap, outline.laps)
}

proof fn whole_blocks_add_up(ground: Ground, spans: [Span], ways: [Way]) {
  require are_whole(ground, spans, ways) and every span in spans { span.to_cm >= 0 }
  claim length_of_spans(spans) == length_of_all(ground, ways)

  if spans.size > 0 {
    whole_blocks_add_up(ground, spans[..spans.size - 1], ways[..ways.size - 1])
  }
}

proof fn turn_adds_up(ground: Ground, spans: [Span], turn: BlockPoint) {
  require is_there_and_back(ground, spans, turn) and every span in spans { span.to_cm >= 0 }
  claim length_of_spans(spans) == 2 * turn.cm
}

proof fn repeats_add_up(lap: [Span], laps: Int) {
  require laps >= 0
  claim length_of_spans(lap.repeat(laps)) == laps * length_of_spans(lap)

  if laps > 0 { repeats_add_up(lap, laps - 1) }
}
