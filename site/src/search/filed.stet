// Whether a course that the measurer has filed can be run just as it stands.
import ../rules/ground { Ground }
import ../rules/offer { Offer, OldCourse, make_offer }
import ./inquiry { Inquiry, is_answer }
import ./search { is_near }

// As it was filed, the course is open, needs no measuring, is long enough and at most 1% over, and
// is within the start area, the limits and the leeway.
pub spec fn suits(inquiry: Inquiry, source: OldCourse) -> Bool {
  opaque

  make_offer(inquiry.ground, source, source.outline, inquiry.request.wanted_cm) is some(made)
    and made.fresh_cm == 0
    and is_answer(inquiry, made)
}

// As for any course, the leeway reaches only the nails on the exact spot's own block.
fn is_within_leeway(ground: Ground, made: Offer, leeway_cm: Int) -> Bool {
  if made.past_exact_cm == 0 { return true }
  turn = made.outline.turn else return false
  made.past_exact_cm <= leeway_cm
    and made.past_exact_cm < turn.cm
    and ground.survey.nails_along(turn.way).has(turn.cm)
}

// Returns none if the course doesn't suit the race.
pub fn as_it_stands(inquiry: Inquiry, source: OldCourse) -> Offer? {
  claim (result is not none) == suits(inquiry, source)
  claim if result is some(made) {
    made.source == source
      and made.outline == source.outline
      and made.fresh_cm == 0
      and is_answer(inquiry, made)
  }

  Inquiry { ground, request, limits, leeway_cm, .. } = inquiry
  made = try make_offer(ground, source, source.outline, request.wanted_cm)
  is_suited = made.fresh_cm == 0
    and is_near(made.course.cm, request.wanted_cm)
    and request.area.has(ground.town, made.outline.start)
    and limits.allow(made)
    and is_within_leeway(ground, made, leeway_cm)
  if is_suited { made } else { none }
}
