// The lines of a measurement sheet: every piece of a course, adding up to its length.
import csv
import fields
import ./course { Course, Piece, Spot }
import ./distance { exact }
import ./ground { Ground }
import ./town { Way }

pub data Line {
  number: Int,
  street: Text,
  from: Text,
  to: Text,
  cm: Int,
  total_cm: Int,
  needs_measuring: Bool,
}

pub Line is fields.Fields
pub Line is csv.Csv

fn spot_name(ground: Ground, way: Way, spot: Spot) -> Text {
  match spot {
    :junction(id) => ground.town.name_from(id, ground.town.street(way))
    :mid_block(point) if ground.survey.nails_along(way).has(point.cm) => "nail at {exact(point.cm)}"
    :mid_block(_) => "new turnaround"
  }
}

// A street may run both ways from a junction, so a piece that stops short of the next names that.
fn goal_name(ground: Ground, piece: Piece) -> Text {
  way = piece.span.way
  name = spot_name(ground, way, piece.end)
  if piece.start is :junction(_) and piece.end is :mid_block(_) {
    "{name} toward {spot_name(ground, way, :junction(way.to))}"
  } else {
    name
  }
}

// Each piece has a line, in order, with its street, its length, its status and the total so far.
spec fn lists(lines: [Line], ground: Ground, pieces: [Piece]) -> Bool {
  lines.size == pieces.size and every i, line in lines {
    line.number == i + 1
      and ground.town.blocks.get(pieces[i].span.way.block)?.street == line.street
      and line.cm == pieces[i].cm
      and line.needs_measuring == pieces[i].needs_measuring
      and line.total_cm == pieces[..i + 1].sum(piece => piece.cm)
  }
}

pub fn lines_for(ground: Ground, laid: Course) -> List<Line> {
  claim lists(result, ground, laid.pieces)
  claim result.last()?.total_cm == laid.cm

  var lines = List<Line>(), total_cm = 0
  for i, piece in laid.pieces {
    invariant total_cm == laid.pieces[..i].sum(done => done.cm)

    way = piece.span.way
    total_cm += piece.cm
    lines.push(Line {
      number: i + 1,
      street: ground.town.street(way),
      from: spot_name(ground, way, piece.start),
      to: goal_name(ground, piece),
      cm: piece.cm,
      total_cm,
      needs_measuring: piece.needs_measuring,
    })
  }

  lines
}
