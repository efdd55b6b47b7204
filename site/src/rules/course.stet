// A course, and the rules that it keeps. The search only proposes spans of street. `lay_out` is the
// one function that can make a Course of them.
import ./ground { BlockPoint, Ground, is_nailed }
import ./town { JunctionId, Way }

// Part or all of a block, with both ends given as distances along `way`. On the way back from a
// turnaround, `to_cm` is the smaller. `is_turn` is for the spans on the turnaround's own block.
pub data Span { way: Way, from_cm: Int, to_cm: Int, is_turn: Bool = false }

// A nail may stand just where the plan puts a block's far end. That fixes a turnaround there, but
// runners who go on have to reach the junction itself.
pub fn Span.is_fixed_at(self, ground: Ground, cm: Int) -> Bool {
  if cm != 0 and cm == ground.length(@way) and not @is_turn { return ground.is_measured(@way) }
  ground.is_fixed(@way, cm)
}

pub type Spot = junction(JunctionId) | mid_block(BlockPoint)

pub data Piece { span: Span, start: Spot, end: Spot, cm: Int, needs_measuring: Bool }

pub type Course { pub readonly pieces: List<Piece>, pub readonly cm: Int }
  // Its length is the exact sum of its pieces.
  claim @cm == @pieces.sum(piece => piece.cm)
  // It's continuous, and finishes where it starts.
  claim every i in 1..@pieces.size { @pieces[i - 1].end == @pieces[i].start }
  claim @pieces.size > 0 and @pieces[@pieces.size - 1].end == @pieces[0].start

// The junction may turn out to be farther on, so such a nail is a place of its own.
spec fn is_nailed_at_estimated_end(ground: Ground, way: Way, cm: Int) -> Bool {
  not ground.survey.block_cm.has(way.block)
    and cm == ground.town.blocks[way.block].plan_cm
    and is_nailed(ground.survey, way, cm)
}

// Whether `spot` is really the place that's `cm` along the way.
spec fn is_at(ground: Ground, spot: Spot, way: Way, cm: Int) -> Bool {
  match spot {
    :junction(id) => (cm == 0 and id == way.from) or (cm == ground.length(way) and id == way.to)
    :mid_block(point) => point.way == way
      and point.cm == cm
      and (0 < cm < ground.length(way) or is_nailed_at_estimated_end(ground, way, cm))
  }
}

// The piece lies along a real block, and is as long as the distance between its ends.
spec fn is_on_street(ground: Ground, piece: Piece) -> Bool {
  span = piece.span
  ground.town.has_way(span.way)
    and is_at(ground, piece.start, span.way, span.from_cm)
    and is_at(ground, piece.end, span.way, span.to_cm)
    and piece.cm == max(span.from_cm, span.to_cm) - min(span.from_cm, span.to_cm)
    and piece.cm > 0
    and ground.length(span.way) > 0
}

// Whether the distance to `spot` is a guess: either it's the far end of a block that nobody has
// measured, or it's inside a block with no nail that's known to be there.
spec fn is_guessed(ground: Ground, way: Way, spot: Spot, cm: Int) -> Bool {
  match spot {
    :junction(_) => cm != 0 and not ground.survey.block_cm.has(way.block)
    :mid_block(point) => not is_nailed(ground.survey, point.way, point.cm)
  }
}

spec fn is_estimated(ground: Ground, piece: Piece) -> Bool {
  is_guessed(ground, piece.span.way, piece.start, piece.span.from_cm)
    or is_guessed(ground, piece.span.way, piece.end, piece.span.to_cm)
}

// A whole block that passes for measured has the measurer's own figure, and never the plan's.
spec fn has_filed_length(ground: Ground, piece: Piece) -> Bool {
  if piece.is_whole_block() and not piece.needs_measuring {
    ground.survey.block_cm.get(piece.span.way.block) == piece.cm
  }
}

// A turnaround on a nail needs no measuring, even where the plan puts the block's far end.
spec fn turns_at_its_nail(ground: Ground, piece: Piece) -> Bool {
  span = piece.span
  (spot, cm) = if span.from_cm < span.to_cm {
    (piece.end, span.to_cm)
  } else {
    (piece.start, span.from_cm)
  }

  if span.is_turn and is_nailed_at_estimated_end(ground, span.way, cm) { spot is :mid_block(_) }
}

spec fn is_sound(ground: Ground, piece: Piece) -> Bool {
  is_on_street(ground, piece)
    and not ground.closed.has(piece.span.way.block)
    and piece.needs_measuring == is_estimated(ground, piece)
    and has_filed_length(ground, piece)
    and turns_at_its_nail(ground, piece)
}

// Together with Course's own claims, these are the rules in SPEC.md.
pub spec fn may_be_offered(course: Course, ground: Ground, wanted_cm: Int) -> Bool {
  course.cm >= wanted_cm and every piece in course.pieces { is_sound(ground, piece) }
}

fn spot_at(ground: Ground, span: Span, cm: Int) -> Spot {
  way = span.way
  if cm == 0 { return :junction(way.from) }
  if cm < ground.length(way) or (not ground.is_measured(way) and span.is_fixed_at(ground, cm)) {
    return :mid_block(BlockPoint { way, cm })
  }

  :junction(way.to)
}

// Returns none if the span isn't part of an open street.
fn piece_for(ground: Ground, span: Span) -> Piece? {
  claim if result is some(piece) { piece.span == span and is_sound(ground, piece) }

  (way, from, to) = (span.way, span.from_cm, span.to_cm)
  if not ground.town.has_way(way) or not ground.is_open(way) { return none }
  length = ground.length(way)
  if not (0 <= from <= length and 0 <= to <= length and from != to) { return none }
  Piece {
    span,
    start: spot_at(ground, span, from),
    end: spot_at(ground, span, to),
    cm: (to - from).abs(),
    needs_measuring: not (span.is_fixed_at(ground, from) and span.is_fixed_at(ground, to)),
  }
}

// Returns none if the spans have a gap, use a closed block or come up short.
pub fn lay_out(ground: Ground, spans: [Span], wanted_cm: Int) -> Course? {
  claim if result is some(course) { may_be_offered(course, ground, wanted_cm) }
  claim if result is some(course) { course.pieces.map(piece => piece.span) == spans }

  var pieces = List<Piece>()
  for span in spans {
    piece = try piece_for(ground, span)
    if pieces.last() is some(before) and before.end != piece.start { return none }
    pieces.push(piece)
  }

  if pieces.is_empty() or pieces[pieces.size - 1].end != pieces[0].start { return none }
  cm = pieces.sum(piece => piece.cm)
  if cm < wanted_cm { return none }
  Course { pieces, cm }
}

pub fn Piece.is_whole_block(self) -> Bool { @start is :junction(_) and @end is :junction(_) }

pub fn whole_blocks(ground: Ground, ways: [Way]) -> List<Span> {
  ways.map(way => Span { way, from_cm: 0, to_cm: ground.length(way) })
}
