// A course as it's drawn on the plan.
import ../rules/course { Course, Span }
import ../rules/geometry { Point }
import ../rules/ground { BlockPoint, Ground }
import ../rules/marks { Mark, Status }
import ../rules/milestones { Milestone }
import ../rules/offer { Offer }
import ../rules/outline { Outline }
import ../rules/terrain { heading_at, point_at }
import ../rules/town { BlockId }
import ../state/results
import ../wrenmouth/plan { wrenmouth }
import ./drawing { Pose, path_through }
import ./signposts { Pin, Signpost, half_tag_width, plot_around, sign_gap, signposts_for }

// Runners are drawn on their own right, so that a street that's run both ways shows two lanes.
const lane_offset = 12.0

fn lane_pose(ground: Ground, span: Span, cm: Int) -> Pose {
  middle = Pose { at: point_at(ground, span.way, cm), degrees: heading_at(ground, span, cm) }
  Pose { ..middle, at: middle.offset(0.0, lane_offset) }
}

pub fn runner_pose(ground: Ground, laid: Course, run_cm: Int) -> Pose {
  (span, cm) = terrain.locate(laid, run_cm)
  lane_pose(ground, span, cm)
}

// The points stop a little short of the span's ends, which rounds off the corners between spans.
fn lane(ground: Ground, span: Span) -> List<Point> {
  [5, 20, 35, 50, 65, 80, 95].map(percent => {
    lane_pose(ground, span, span.from_cm + (span.to_cm - span.from_cm) * percent / 100).at
  })
}

data Stroke { path: Text, needs_measuring: Bool, arrow: Pose? }

fn strokes(ground: Ground, made: Offer) -> List<Stroke> {
  lap = made.first_lap()
  lanes = lap.map(piece => lane(ground, piece.span))
  List.filled_by(lap.size, i => Stroke {
    path: path_through(lanes[i] + [lanes[(i + 1) % lap.size][0]]),
    needs_measuring: lap[i].needs_measuring,
    arrow: if lap[i].cm > 100_00 { drawing.pose_along(lanes[i], 0.5) } else { none },
  })
}

// The blocks that the old course ran from end to end, and this one doesn't.
fn dropped_blocks(made: Offer) -> List<BlockId> {
  (before, after) = (made.source.outline, made.outline)
  kept = Set.of((after.out + after.back).map(way => way.block))
  Set.of((before.out + before.back).map(way => way.block)).difference(kept).into_list()
}

pub view Route(made: Offer) {
  live lap = strokes(results.ground, made)

  <g class="route">
    for id in dropped_blocks(made) {
      <path class="old-route" d={path_through(wrenmouth.blocks[id].line)}/>
    }
    <path class="casing" d={@lap.map(stroke => stroke.path).join("")}/>
    for i, stroke in @lap key i {
      <path class="piece" class.estimated={stroke.needs_measuring} d={stroke.path}/>
      if stroke.arrow is some(pose) {
        <path class="arrow" d="M-5 -6L4 0L-5 6" transform={pose.transform()}/>
      }
    }
  </g>
}

fn stand(at: Point) -> Text { Pose { at }.transform() }

fn stand_at(ground: Ground, point: BlockPoint) -> Text {
  stand(point_at(ground, point.way, point.cm))
}

// A sharp turn's sign stands beside the corner, where it can't hide a marshal.
fn beside(corner: Point) -> Point { Point { x: corner.x - 52.0, y: corner.y + 56.0 } }

fn mark_signs(ground: Ground, made: Offer, all: [Mark]) -> List<Signpost> {
  var taken = [plot_around(wrenmouth.junctions[made.outline.start].at, 52)].list()
  taken += made.marshals.map(id => plot_around(wrenmouth.junctions[id].at, 38))
  taken += made.sharp_turns.map(corner => plot_around(beside(corner), 34))
  if made.outline.turn is some(turn) {
    taken.push(plot_around(point_at(ground, turn.way, turn.cm), 48))
  }

  pins = all
    .filter(mark => mark.stone.number % sign_gap(made.course.cm) == 0)
    .map(mark => Pin { mark, at: runner_pose(ground, made.course, mark.stone.run_cm).at })
  signposts_for(pins, taken)
}

pub view Signs(made: Offer) {
  live posts = mark_signs(results.ground, made, results.marks_of(made))

  // These go under all the signs, and only show where one isn't on its mark's spot.
  for i, post in @posts key i {
    for j, pin in post.pins key j {
      <path class="leader" d="{path_through([pin.at])}L{post.plot.x} {post.plot.y}"/>
      <circle class="pin" r="11" transform={stand(pin.at)}/>
    }
  }
  for id in made.marshals {
    <g class="marshal-sign" transform={stand(wrenmouth.junctions[id].at)}><MarshalSign/></g>
  }
  for i, corner in made.sharp_turns key i {
    <g transform={stand(beside(corner))}><SharpSign/></g>
  }
  for i, post in @posts key i { <MarkSign post={post}/> }
  <Ends shape={made.outline}/>
  if made.source.outline.turn is some(nail) and made.move != :stays {
    <g class="old-turn" transform={stand_at(results.ground, nail)}><OldTurnSign/></g>
  }
}

// The start and the turnaround.
pub view Ends(shape: Outline) {
  <g class="start" transform={stand(wrenmouth.junctions[shape.start].at)}><StartSign/></g>
  if shape.turn is some(turn) {
    <g class="turn" transform={stand_at(results.ground, turn)}><TurnSign/></g>
  }
}

view MarkSign(post: Signpost) {
  live offsets = post.tag_offsets()
  plot = post.plot

  <g class="mark-sign" transform="translate({plot.x} {plot.y})">
    if post.pins.size > 1 {
      (right, down) = (plot.half_width - 2, plot.half_height - 2)
      <rect class="plate" x={-right} y={-down} width={2 * right} height={2 * down} rx="22"/>
    }
    for i, pin in post.pins key i {
      (x, y) = @offsets[i]
      <g transform="translate({x} {y})"><Tag stone={pin.mark.stone} status={pin.mark.status}/></g>
    }
  </g>
}

view Tag(stone: Milestone, status: Status = :ready) {
  <g
    class="tag unit-{stone.unit.name}"
    class.set={status == :set}
    class.provisional={status == :provisional}
  >
    if stone.unit == :mile {
      right = half_tag_width(stone) - 4
      <rect x={-right} y="-28" width={2 * right} height="56"/>
      <text y="12">"{stone.number} mi"</text>
    } else {
      <circle r="30"/>
      <text y="12">"{stone.number}"</text>
    }
  </g>
}

view MarshalSign() { <path class="sign marshal" d="M0 -30L30 0L0 30L-30 0Z"/> }
view SharpSign() { <path class="sign sharp" d="M0 -30L29 22H-29Z"/> }
view OldTurnSign() { <circle class="old-nail" r="52"/> }

view StartSign() {
  <circle class="sign flag" r="44"/>
  <path class="glyph" d="M-14 24V-20H20L11 -8L20 4H-14"/>
}

view TurnSign() {
  <circle class="sign cone" r="40"/>
  <path class="glyph" d="M15 19V-6A13 13 0 0 0 -11 -6V17M-20 8L-11 19L-2 8"/>
}

const first_kilometer = Milestone { unit: :kilometer, number: 1, run_cm: 1000_00 }
const first_mile = Milestone { unit: :mile, number: 1, run_cm: 1609_35 }

pub view Legend() {
  <ul class="legend" aria-label="Legend">
    <Key label="Measured"><path class="piece" d="M-45 0H45"/></Key>
    <Key label="Needs measuring"><path class="piece estimated" d="M-52 0H52"/></Key>
    <Key label="Old route"><path class="old-route" d="M-45 0H45"/></Key>
    <Key label="Start and finish"><StartSign/></Key>
    <Key label="Turnaround"><TurnSign/></Key>
    <Key label="Old turnaround"><OldTurnSign/></Key>
    <Key label="Marshal"><MarshalSign/></Key>
    <Key label="Sharp turn"><SharpSign/></Key>
    <Key label="Kilometer"><g transform="scale(1.6)"><Tag stone={first_kilometer}/></g></Key>
    <Key label="Mile"><g transform="scale(1.2)"><Tag stone={first_mile}/></g></Key>
    <Key label="Filled in once set">
      <g transform="scale(1.6)"><Tag stone={first_kilometer} status={:set}/></g>
    </Key>
  </ul>
}

view Key(label: Str, children: view()) {
  <li><svg viewBox="-58 -58 116 116" aria-hidden="true">children()</svg>{label}</li>
}
