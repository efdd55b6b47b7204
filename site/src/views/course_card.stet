// The chosen finalist in detail.
import icons { Icon }
import ../rules/distance { exact }
import ../rules/offer { Offer }
import ../rules/shortlist { whole_meters }
import ./changes { Changes }
import ./filing { FilingForm }
import ./mark_list { MarkList }
import ./profile { Profile }
import ./rides { Rides }
import ./sheet { Sheet }

fn margin_text(over_cm: Int) -> Text {
  match over_cm {
    0 => "Exactly the distance"
    1..=99 => "{over_cm} cm over"
    else => "{exact(over_cm)} over"
  }
}

pub view CourseCard(made: Offer, wanted_cm: Int) {
  var shows_sheet = false
  live estimates = made.course.pieces.count(piece => piece.needs_measuring)

  <article class="card panel course" aria-label="The chosen course">
    <header>
      <small class="muted">"Made from your {made.source.year} course"</small>
      <h2>{made.source.name}</h2>
      <p class="length">
        <b>{exact(made.course.cm)}</b>
        <span class="badge" class.success={@estimates == 0}>
          {margin_text(made.course.cm - wanted_cm)}
        </span>
      </p>
      if @estimates > 0 {
        <small class="warning estimates">
          "An estimate, until {@estimates} of its {made.course.pieces.size} pieces "
          if @estimates == 1 { "is measured" } else { "are measured" }
        </small>
      }
    </header>
    <dl>
      <div><dt>"Laps"</dt><dd>"{made.outline.laps}"</dd></div>
      <div><dt>"Climb"</dt><dd>"{whole_meters(made.climb_cm)} m"</dd></div>
      <div><dt>"Sharp turns"</dt><dd>"{made.sharp_turns.size}"</dd></div>
      <div><dt>"Marshals"</dt><dd>"{made.marshals.size}"</dd></div>
    </dl>
    <Profile laid={made.course}/>
    <Changes made={made}/>
    <Rides made={made}/>
    if made.rides.is_empty() {
      <FilingForm key={made.source.name} shape={made.outline}/>
    }
    <button on.click={@shows_sheet = true}>
      <Icon name={icons.clipboard_list}/>"Measurement sheet"
    </button>
    // These come last, since a long race has over a hundred.
    <MarkList made={made}/>
  </article>
  if @shows_sheet { <Sheet made={made} on.close={@shows_sheet = false}/> }
}
