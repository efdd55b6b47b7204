// A course's heights from start to finish. The pointer or the arrow keys put a runner on the plan.
import ../rules/course { Course }
import ../rules/geometry { Point }
import ../rules/ground { Ground }
import ../rules/terrain { height_at }
import ../state/results
import ./drawing { path_through }
import ./route { runner_pose }
import ./signposts { sign_gap }

const width = 1000.0
const floor = 220.0

// How far along the profile the pointer is, from 0 to 1.
var pointed: F64? = none

const key_step = 0.02

fn move_pointer(step: F64) { @pointed = ((@pointed else 0.0) + step).clamp(0.0, 1.0) }

fn x_at(laid: Course, run_cm: Int) -> F64 { width * F64(run_cm) / F64(laid.cm) }

fn run_cm_at(laid: Course, share: F64) -> Int { (share * F64(laid.cm)).to_int_clamped(1, laid.cm) }

// The top of the chart is at least 20 m, so that a flat course looks flat.
fn top_m(ground: Ground, laid: Course) -> Int {
  heights = laid.pieces.map(piece => height_at(ground, piece.span.way, piece.span.to_cm))
  max((heights.max() else 0).ceil_div(10_00) * 10, 20)
}

// The numbers along the profile's scale, which is always in kilometers.
fn kilometer_signs(cm: Int) -> List<Int> {
  gap = sign_gap(cm)
  List.filled_by(max(cm - 50_00, 0) / (gap * 1000_00), i => (i + 1) * gap)
}

data Slope { from: Point, to: Point, needs_measuring: Bool }

fn slopes(ground: Ground, laid: Course) -> List<Slope> {
  scale = floor / F64(top_m(ground, laid) * 100)
  var found = List<Slope>(), run_cm = 0
  for piece in laid.pieces {
    span = piece.span
    from_y = floor - scale * F64(height_at(ground, span.way, span.from_cm))
    to_y = floor - scale * F64(height_at(ground, span.way, span.to_cm))
    from = Point { x: x_at(laid, run_cm), y: from_y }
    run_cm += piece.cm
    to = Point { x: x_at(laid, run_cm), y: to_y }
    found.push(Slope { from, to, needs_measuring: piece.needs_measuring })
  }

  found
}

fn reading_at(ground: Ground, laid: Course, share: F64) -> Text {
  run_cm = run_cm_at(laid, share)
  (span, cm) = terrain.locate(laid, run_cm)
  meters = F64(height_at(ground, span.way, cm)) / 100.0
  "{(F64(run_cm) / 1000_00.0).to_fixed(1)} km · {ground.town.street(span.way)} · {meters.to_fixed(0)} m"
}

pub view Profile(laid: Course) {
  live lines = slopes(results.ground, laid)

  <svg
    class="profile"
    viewBox="0 -50 {width} 320"
    role="slider"
    tabindex="0"
    aria-label="Height along the course"
    aria-valuenow={(@pointed else 0.0) * 100.0}
    aria-valuetext={reading_at(results.ground, laid, @pointed else 0.0)}
    on.keydown.left.prevent={move_pointer(-key_step)}
    on.keydown.right.prevent={move_pointer(key_step)}
    on.blur={@pointed = none}
    on.pointermove={@pointed = (event.x / event.width).clamp(0.0, 1.0)}
    on.pointerleave={@pointed = none}
  >
    outline = [@lines[0].from] + @lines.map(slope => slope.to)
    <path class="hill" d="{path_through(outline)}V{floor}H0Z"/>
    <path class="rule" d="M0 0H{width}"/>
    <text y="-14">"{top_m(results.ground, laid)} m"</text>
    <text y="262">"km"</text>
    for km in kilometer_signs(laid.cm) {
      x = x_at(laid, km * 1000_00)
      <path class="rule" d="M{x} 0V{floor}"/>
      <text x={x} y="262" text-anchor="middle">"{km}"</text>
    }
    for i, slope in @lines key i {
      <path
        class="slope"
        class.estimated={slope.needs_measuring}
        d={path_through([slope.from, slope.to])}
      />
    }
    if @pointed is some(share) {
      <path class="cursor" d="M{share * width} 0V{floor}"/>
      <text class="pointed" x={width} y="-14" text-anchor="end">
        {reading_at(results.ground, laid, share)}
      </text>
    }
  </svg>
}

// This goes in the plan's <svg>.
pub view Runner(laid: Course) {
  share = @pointed else return
  at = runner_pose(results.ground, laid, run_cm_at(laid, share)).at

  <circle class="runner" cx={at.x} cy={at.y} r="30"/>
}
