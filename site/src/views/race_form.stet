// The fields for the race's distance, leeway and marks, its start area and the closures.
import text_search
import widgets/combobox { MultiSelect, Option }
import widgets/toasts
import ../rules/distance { Unit }
import ../rules/milestones { Marking }
import ../rules/town { BlockId }
import ../state/race
import ../wrenmouth/plan { Landmark, wrenmouth }

table Preset | label: Str | amount: Str | unit: Unit {
  mile       | "Mile"     | "1"         | :miles
  five       | "5K"       | "5"         | :kilometers
  eight      | "8K"       | "8"         | :kilometers
  ten        | "10K"      | "10"        | :kilometers
  half       | "Half"     | "21.0975"   | :kilometers
}

pub view DistanceFields() {
  <section>
    <h2>"Distance"</h2>
    <div class="segmented presets" role="group" aria-label="Usual distances">
      for preset in Preset.all {
        <button
          aria-pressed={race.request?.wanted_cm == distance.read_cm(preset.amount, preset.unit)}
          on.click={race.set_distance(preset.amount, preset.unit)}
        >
          {preset.label}
        </button>
      }
    </div>
    <div class="amount">
      <input
        aria-label="Race distance"
        inputmode="decimal"
        aria-invalid={race.request is none}
        value={race.amount}
        on.input={race.set_distance(value, race.unit)}
      />
      <select
        aria-label="Unit"
        value={race.unit}
        on.change={race.set_distance(copy race.amount, value)}
      >
        for unit in Unit.all { <option value={unit.name}>{unit.label}</option> }
      </select>
    </div>
    if race.request is some(request) {
      <small class="muted wanted">"Never less than {distance.exact(request.wanted_cm)}"</small>
    } else {
      <small class="danger" role="alert">
        "Give a distance from 100 m to 100 km, such as 7.5."
      </small>
    }
    <label>
      <span class="reading">"Leeway" <output>"{race.leeway_m} m"</output></span>
      <input
        type="range"
        aria-label="Leeway"
        aria-valuetext="{race.leeway_m} m"
        min="0"
        max={race.max_leeway_m}
        value={race.leeway_m}
        on.input={race.set_leeway(value)}
      />
    </label>
    <small class="muted">"A course may turn at a nail up to this far past its exact spot."</small>
    <h2 class="marking">"Marks"</h2>
    <div class="segmented presets" role="group" aria-label="Marks">
      for choice in Marking.all {
        <button aria-pressed={race.marking == choice} on.click={race.set_marking(choice)}>
          {choice.label}
        </button>
      }
    </div>
  </section>
}

const other_junctions = List
  .filled_by(wrenmouth.junctions.size, id => id)
  .filter(id => not Landmark.all.any(place => wrenmouth.junction(place.code) == id))
  .sorted_by(id => wrenmouth.junction_name(id))

pub view StartFields() {
  <section>
    <h2>"Start area"</h2>
    <select aria-label="Start near" value={race.area.center} on.change={race.move_start(value)}>
      for place in Landmark.all {
        <option value="{wrenmouth.junction(place.code)}">{place.label}</option>
      }
      <optgroup label="Other junctions">
        for id in other_junctions {
          <option value="{id}">{wrenmouth.junction_name(id)}</option>
        }
      </optgroup>
    </select>
    <label>
      <span class="reading">"Within" <output>"{race.area.radius_m.with_commas()} m"</output></span>
      <input
        type="range"
        aria-label="Start radius"
        min="50"
        max="1500"
        step="50"
        value={race.area.radius_m}
        on.input={race.set_radius(value)}
      />
    </label>
  </section>
}

fn option_for(block: BlockId) -> Option {
  Option { value: "{block}", label: wrenmouth.block_name(block) }
}

const every_block = List.filled_by(wrenmouth.blocks.size, option_for)

// The blocks of a street that matches come before those that only end at one.
fn blocks_matching(typed: Str) -> List<Option> {
  every_block
    .filter(option => text_search.contains(option.label, typed))
    .sorted_by(option => not text_search.contains(option.label.cut(',').0, typed))
}

// Undoing puts the blocks back in their places, and keeps whatever else has changed since.
action offer_undo(reopened: List<BlockId>, were_closed: List<BlockId>, name: Text) {
  overlap if running

  if await toasts.show_with_button("Reopened {name}", "Undo") {
    restored = were_closed.filter(id => reopened.has(id) or race.closed.has(id))
    race.set_closed(Set.of(restored).union(race.closed).into_list())
  }
}

fn reopen_all() {
  were_closed = race.closed.keys()
  race.set_closed([])
  offer_undo(were_closed, were_closed, were_closed.size.with_noun("block", "blocks"))
}

// The field gives all the blocks that are to be closed. One Backspace too many is enough to leave
// one out.
fn change_closures(chosen: [BlockId]) {
  were_closed = race.closed.keys()
  race.set_closed(chosen)
  for id in were_closed {
    if not chosen.has(id) { offer_undo([id], were_closed, wrenmouth.block_name(id)) }
  }
}

pub view ClosureFields() {
  var typed = ""

  <section class="closures" class.has-notice={offer_undo.running}>
    <header>
      <h2>"Closures"</h2>
      if not race.closed.is_empty() {
        <button class="link" on.click={reopen_all()}>"Reopen all"</button>
      }
    </header>
    <MultiSelect
      aria-label="Close a block"
      placeholder="Type a street to close"
      chosen={race.closed.map(option_for)}
      options={blocks_matching(@typed)}
      no_options="No open block has that name."
      on.search={@typed = value}
      on.change={change_closures(value.filter_map(option => option.value.to_int()))}
    />
  </section>
}
