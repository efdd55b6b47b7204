// The stretches that have to be measured before a course can be trusted.
import ../rules/distance { exact }
import ../rules/fieldwork { Ride }
import ../rules/ground { Ground, Mark }
import ../rules/offer { Offer }
import ../state/results
import ./wording { end_name }

fn directions(streets: Ground, ride: Ride) -> Text {
  way = ride.way
  (from, to) = (end_name(way, way.from), end_name(way, way.to))
  if ride.is_whole_block { return "The whole block, from {from} to {to}." }
  if ride.from_cm == 0 { return "From {from} toward {to}, to the new turnaround." }
  origin = if streets.survey.nails.has(Mark { way, cm: ride.from_cm }) {
    "the nail at {exact(ride.from_cm)}"
  } else {
    to
  }

  goal = end_name(way, if ride.from_cm < ride.to_cm { way.to } else { way.from })
  "From {origin} toward {goal}, to the new turnaround."
}

pub view Rides(made: Offer) {
  <section class="rides">
    <header>
      <h3>"Fresh measuring"</h3>
      <b class="fresh-total">
        if made.rides.is_empty() { "None" } else { {exact(made.fresh_cm)} }
      </b>
    </header>
    if made.rides.is_empty() {
      <p class="alert success">"Every piece of this course is measured."</p>
    }
    for ride in made.rides key (ride.way.block, ride.to_cm) {
      <div class="ride">
        <b>{results.streets.town.street(ride.way)}</b>
        <b>{exact(ride.cm())}</b>
        <p>{directions(results.streets, ride)}</p>
      </div>
    }
  </section>
}
