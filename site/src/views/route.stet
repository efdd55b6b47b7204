// A course as it's drawn on the plan.
import ../rules/course { Course, Span }
import ../rules/geometry { Point }
import ../rules/ground { Ground, Mark }
import ../rules/offer { Offer }
import ../rules/outline { Outline }
import ../rules/terrain { heading_at, point_at }
import ../rules/town { BlockId }
import ../state/results
import ../wrenmouth/plan { wrenmouth }
import ./drawing { Pose, path_through }

// Runners are drawn on their own right, so that a street that's run both ways shows two lanes.
const lane_offset = 12.0

fn lane_pose(streets: Ground, span: Span, cm: Int) -> Pose {
  middle = Pose { at: point_at(streets, span.way, cm), degrees: heading_at(streets, span, cm) }
  Pose { ..middle, at: middle.offset(0.0, lane_offset) }
}

pub fn runner_pose(streets: Ground, laid: Course, run_cm: Int) -> Pose {
  (span, cm) = terrain.locate(laid, run_cm)
  lane_pose(streets, span, cm)
}

// The points stop a little short of the span's ends, which rounds off the corners between spans.
fn lane(streets: Ground, span: Span) -> List<Point> {
  [5, 20, 35, 50, 65, 80, 95].map(percent => {
    lane_pose(streets, span, span.from_cm + (span.to_cm - span.from_cm) * percent / 100).at
  })
}

data Stroke { path: Text, needs_measuring: Bool, arrow: Pose? }

fn strokes(streets: Ground, made: Offer) -> List<Stroke> {
  lap = made.first_lap()
  lanes = lap.map(piece => lane(streets, piece.span))
  List.filled_by(lap.size, i => Stroke {
    path: path_through(lanes[i] + [lanes[(i + 1) % lap.size][0]]),
    needs_measuring: lap[i].needs_measuring,
    arrow: if lap[i].cm > 100_00 { drawing.pose_along(lanes[i], 0.5) } else { none },
  })
}

// The blocks that the old course ran from end to end, and this one doesn't.
fn dropped_blocks(made: Offer) -> List<BlockId> {
  (before, after) = (made.source.outline, made.outline)
  kept = Set.of((after.out + after.back).map(way => way.block))
  Set.of((before.out + before.back).map(way => way.block)).difference(kept).into_list()
}

pub view Route(made: Offer) {
  live lap = strokes(results.streets, made)

  <g class="route">
    for id in dropped_blocks(made) {
      <path class="old-route" d={path_through(wrenmouth.blocks[id].line)}/>
    }
    <path class="casing" d={@lap.map(stroke => stroke.path).join("")}/>
    for i, stroke in @lap key i {
      <path class="piece" class.estimated={stroke.needs_measuring} d={stroke.path}/>
      if stroke.arrow is some(pose) {
        <path class="arrow" d="M-5 -6L4 0L-5 6" transform={pose.transform()}/>
      }
    }
  </g>
}

// A long race has a sign only every 5 km, or they'd hide the route.
pub fn kilometer_signs(cm: Int) -> List<Int> {
  gap = if cm > 12_000_00 { 5 } else { 1 }
  List.filled_by(max(cm - 50_00, 0) / (gap * 1000_00), i => (i + 1) * gap)
}

fn stand(at: Point) -> Text { Pose { at }.transform() }

fn stand_at(streets: Ground, mark: Mark) -> Text { stand(point_at(streets, mark.way, mark.cm)) }

pub view Signs(made: Offer) {
  for id in made.marshals {
    <g class="marshal-sign" transform={stand(wrenmouth.junctions[id].at)}><MarshalSign/></g>
  }
  for i, corner in made.sharp_turns key i {
    // It stands beside the corner, where it can't hide a marshal.
    <g transform={stand(Point { x: corner.x - 52.0, y: corner.y + 56.0 })}><SharpSign/></g>
  }
  for km in kilometer_signs(made.course.cm) {
    <g
      class="kilometer"
      transform={stand(runner_pose(results.streets, made.course, km * 1000_00).at)}
    >
      <circle r="30"/>
      <text y="12">"{km}"</text>
    </g>
  }
  <Ends shape={made.outline}/>
  if made.source.outline.turn is some(nail) and made.move != :stays {
    <g class="old-turn" transform={stand_at(results.streets, nail)}><OldTurnSign/></g>
  }
}

// The start and the turnaround.
pub view Ends(shape: Outline) {
  <g class="start" transform={stand(wrenmouth.junctions[shape.start].at)}><StartSign/></g>
  if shape.turn is some(turn) {
    <g class="turn" transform={stand_at(results.streets, turn)}><TurnSign/></g>
  }
}

view MarshalSign() { <path class="sign marshal" d="M0 -30L30 0L0 30L-30 0Z"/> }
view SharpSign() { <path class="sign sharp" d="M0 -30L29 22H-29Z"/> }
view OldTurnSign() { <circle class="old-nail" r="52"/> }

view StartSign() {
  <circle class="sign flag" r="44"/>
  <path class="glyph" d="M-14 24V-20H20L11 -8L20 4H-14"/>
}

view TurnSign() {
  <circle class="sign cone" r="40"/>
  <path class="glyph" d="M15 19V-6A13 13 0 0 0 -11 -6V17M-20 8L-11 19L-2 8"/>
}

pub view Legend() {
  <ul class="legend" aria-label="Legend">
    <Key label="Measured"><path class="piece" d="M-45 0H45"/></Key>
    <Key label="Needs measuring"><path class="piece estimated" d="M-52 0H52"/></Key>
    <Key label="Old route"><path class="old-route" d="M-45 0H45"/></Key>
    <Key label="Start and finish"><StartSign/></Key>
    <Key label="Turnaround"><TurnSign/></Key>
    <Key label="Old turnaround"><OldTurnSign/></Key>
    <Key label="Marshal"><MarshalSign/></Key>
    <Key label="Sharp turn"><SharpSign/></Key>
  </ul>
}

view Key(label: Str, children: view()) {
  <li><svg viewBox="-58 -58 116 116" aria-hidden="true">children()</svg>{label}</li>
}
