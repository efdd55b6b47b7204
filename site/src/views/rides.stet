// The stretches that have to be measured before a course can be trusted.
import ../rules/distance { exact }
import ../rules/fieldwork { Ride }
import ../rules/ground { BlockPoint }
import ../rules/notebook { Reading }
import ../rules/offer { Offer }
import ../rules/town { Way }
import ../state/results
import ./wording { directions, reason_to_wait, ride_length, total_text }

pub view Rides(made: Offer) {
  <section class="rides" tabindex="-1">
    <header>
      <h3>"Fresh measuring"</h3>
      <b class="fresh-total">{total_text(made.fresh_cm)}</b>
    </header>
    if made.rides.is_empty() {
      <p class="alert success">"Every piece of this course is measured."</p>
    }
    for ride in made.rides_in_order() key (ride.way.block, ride.to_cm) {
      <RideCard made={made} ride={ride}/>
    }
  </section>
}

view RideCard(made: Offer, ride: Ride) {
  <div class="ride">
    <b>{results.ground.town.street(ride.way)}</b>
    <b>{ride_length(ride)}</b>
    <p>{directions(results.ground, ride)}</p>
    if ride.is_whole_block {
      <ReadingForm way={ride.way} on.record={results.record_block(made, value)}/>
    } else if reason_to_wait(made, ride) is some(reason) {
      <p>{reason}</p>
    } else {
      <button
        class="small"
        on.click={results.record_nail(made, BlockPoint { way: ride.way, cm: ride.to_cm })}
      >
        "I've measured it and set the nail"
      </button>
    }
    // The block may end before the turnaround, and then there's nowhere to set the nail.
    if not ride.is_whole_block and not results.ground.is_measured(ride.way) {
      <div class="optional">
        <small>
          <strong>"Optional: "</strong>
          "record the whole block, which the plan puts at "
          "{exact(results.ground.length(ride.way))}."
        </small>
        <ReadingForm way={ride.way} on.record={results.record_block(made, value)}/>
      </div>
    }
  </div>
}

view ReadingForm(way: Way, on.record: Reading) {
  var typed = ""
  var problem = ""

  fn submit() {
    match distance.read_measured_cm(@typed).map(cm => Reading { block: way.block, cm }) {
      none => @problem = "Give the length in meters, to the centimeter."
      some(reading) if not reading.is_near_plan(results.ground.town) =>
        @problem = "That's over 10% from the plan's length. Check it for a slip."
      some(reading) if not reading.reaches_nails(results.ground) =>
        @problem = "That doesn't get past a nail that's on this block."
      some(reading) => on.record(reading)
    }
  }

  <form on.submit={submit()}>
    <input
      aria-label="Measured length of {results.ground.town.street(way)}"
      placeholder="Your reading, in meters"
      inputmode="decimal"
      value={edit @typed}
      on.input={@problem = ""}
    />
    <button>"Record"</button>
    if not @problem.is_empty() { <small class="danger" role="alert">{@problem}</small> }
  </form>
}
