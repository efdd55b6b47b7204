// The plan, on which blocks are closed and the start area is moved.
import icons { Icon }
import extra/zoomable { Zoomable }
import ../rules/offer { Offer }
import ../rules/town { BlockId }
import ../state/race
import ../state/results
import ../wrenmouth/plan { plan_height, plan_width, wrenmouth }
import ./drawing { path_through, pose_along }
import ./files { FileLines }
import ./profile { Runner }
import ./route { Legend, Route, Signs }
import ./scenery { PlaceNames, Scenery }

table Tool | hint: Str {
  close    | "Click a block to close it, and again to reopen it."
  start    | "Click a junction to center the start area there."
}

pub view StreetPlan(shows_files: Bool) {
  var tool = Tool.close
  live shown = if shows_files { none } else { results.chosen }

  <section class="card plan" aria-label="Street plan" on.keydown.escape={@tool = :close}>
    <div class="tools">
      <div class="segmented" role="group" aria-label="Tool">
        <button aria-pressed={@tool == :close} on.click={@tool = :close}>
          <Icon name={icons.construction}/>"Mark closures"
        </button>
        <button aria-pressed={@tool == :start} on.click={@tool = :start}>
          <Icon name={icons.flag}/>"Move start area"
        </button>
      </div>
      <small class="muted">{@tool.hint}</small>
    </div>
    <Zoomable label="Street plan of Wrenmouth" most={4.0}>
      <svg viewBox="0 0 {plan_width} {plan_height}" role="img" aria-label="Wrenmouth">
        <Scenery/>
        <StartCircle/>
        if @shown is some(made) { <Route made={made}/> }
        if shows_files { <FileLines/> }
        <PlaceNames/>
        <Barriers/>
        if @shown is some(made) {
          <Signs made={made}/>
          <Runner laid={made.course}/>
        }
        match @tool {
          :close => <BlockTargets/>
          :start => <JunctionTargets on.pick={@tool = :close}/>
        }
      </svg>
    </Zoomable>
    <Legend/>
  </section>
}

// The plan with one course on it, and nothing to click.
pub view CoursePlan(made: Offer) {
  <figure class="course-plan">
    <svg viewBox="0 0 {plan_width} {plan_height}" role="img" aria-label="The route and its marks">
      <Scenery/>
      <Route made={made}/>
      <PlaceNames/>
      <Barriers/>
      <Signs made={made}/>
    </svg>
    <Legend/>
  </figure>
}

view StartCircle() {
  live center = wrenmouth.junctions[race.area.center].at

  <circle class="start-area" cx={@center.x} cy={@center.y} r={race.area.radius_m}/>
}

view Barriers() {
  for id in race.closed.keys() {
    line = wrenmouth.blocks[id].line
    <g class="closure">
      <path d={path_through(line)}/>
      <g transform={pose_along(line, 0.5).level().transform()}>
        <circle r="36"/>
        <rect x="-22" y="-7" width="44" height="14"/>
      </g>
    </g>
  }
}

// The course on the plan stays there, so that it's seen to be mended even if it drops down the
// list.
fn toggle_closure(block: BlockId) {
  if results.chosen is some(made) { results.choose(copy made.source.name) }
  race.toggle_closure(block)
}

// These are wider than the streets, to be easy to hit. The keyboard closes blocks by their names.
view BlockTargets() {
  for id, block in wrenmouth.blocks key id {
    <path
      class="block-target"
      role="presentation"
      data-block="{id}"
      d={path_through(block.line)}
      on.click={toggle_closure(id)}
    >
      <title>{wrenmouth.block_name(id)}</title>
    </path>
  }
}

view JunctionTargets(on.pick) {
  for id, junction in wrenmouth.junctions key id {
    <circle
      class="junction-target"
      role="presentation"
      data-junction="{id}"
      cx={junction.at.x}
      cy={junction.at.y}
      r="24"
      on.click={
        race.move_start(id)
        on.pick()
      }
    >
      <title>{wrenmouth.junction_name(id)}</title>
    </circle>
  }
}
