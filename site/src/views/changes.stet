// How an offer differs from the old course that it was made from.
import icons { Icon }
import ../rules/distance { exact }
import ../rules/offer { Offer }
import ../rules/town { Way }
import ../state/results
import ../wrenmouth/plan { wrenmouth }
import ./wording { in_prose, move_text }

fn street_names(ways: [Way]) -> Text {
  in_prose(Set.of(ways.map(way => wrenmouth.blocks[way.block].street)).into_list())
}

fn new_ways(made: Offer) -> List<Way> {
  old_blocks = Set.of(made.source.outline.ways().map(way => way.block))
  (made.outline.out + made.outline.back).filter(way => not old_blocks.has(way.block))
}

pub view Changes(made: Offer) {
  live lost = made.source.outline.ways().filter(way => not results.ground.is_open(way))
  live on_file = new_ways(made).filter(way => results.ground.is_measured(way))
  live unmeasured = new_ways(made).filter(way => not results.ground.is_measured(way))
  live has_new_start = made.outline.start != made.source.outline.start

  <ul class="changes">
    <li>
      <Icon name={icons.flag}/>
      <div>
        <b>
          if @has_new_start { "Start and finish move" } else { "Start and finish as before" }
        </b>
        <p>"At {wrenmouth.junction_name(made.outline.start)}."</p>
      </div>
    </li>
    if @lost.size + @on_file.size + @unmeasured.size > 0 {
      <li>
        <Icon name={icons.construction}/>
        <div>
          <b>
            if @lost.is_empty() { "New streets" } else { "Avoids closed {street_names(@lost)}" }
          </b>
          if not @on_file.is_empty() { <p>"Takes {street_names(@on_file)}, already measured."</p> }
          if not @unmeasured.is_empty() { <p>"Takes {street_names(@unmeasured)}, not on file."</p> }
        </div>
      </li>
    }
    <li>
      <Icon name={icons.undo_2}/>
      <div>
        <b>{move_text(made.move)}</b>
        if made.outline.turn is some(turn) {
          (from, to) =
            (wording.end_name(turn.way, turn.way.from), wording.end_name(turn.way, turn.way.to))
          <p>"On {wrenmouth.street(turn.way)}, {exact(turn.cm)} from {from} toward {to}."</p>
        }
        if made.past_exact_cm > 0 {
          past = wording.length_text(made.past_exact_cm, made.has_block_to_measure())
          <p class="leeway">"The nail is {past} from the exact spot."</p>
        }
      </div>
    </li>
  </ul>
}
