// Turns a course at a nail that's already there, to save setting a new one on its exact spot.
import ../rules/ground { BlockPoint, Ground, is_nailed }
import ../rules/notebook { marks_set_for }
import ../rules/offer { Offer, Request, make_offer, shares_exact_spot }
import ../rules/outline { Outline }
import ../rules/shortlist { Limits, is_within }
import ./inquiry { Inquiry }
import ./search { answers, answers_within, is_near }

// The same route with its turnaround at `nail`. Returns none if it's then over 1% or a limit.
fn turned_at(
  ground: Ground,
  made: Offer,
  nail: BlockPoint,
  request: Request,
  limits: Limits,
) -> Offer? {
  claim (result is not none)
    == (make_offer(ground, made.source, Outline { ..made.outline, turn: nail }, request.wanted_cm)
        is some(moved)
      and 100 * moved.course.cm <= 101 * request.wanted_cm
      and is_within(limits, moved))
  claim if result is some(moved) {
    moved.source == made.source
      and is_within(limits, moved)
      and moved.outline == Outline { ..made.outline, turn: nail }
  }

  claim if result is some(moved)
      and answers(made, ground, request)
      and made.outline.turn is some(exact)
      and nail.way == exact.way
      and is_nailed(ground.survey, nail.way, nail.cm) {
    moved.past_exact_cm == nail.cm - exact.cm
      and answers_within(moved, ground, request, nail.cm - exact.cm)
  }

  moved =
    try make_offer(ground, made.source, Outline { ..made.outline, turn: nail }, request.wanted_cm)
  proof if answers(made, ground, request) and made.outline.turn is some(exact) {
    shares_exact_spot(ground, made, moved, exact, nail, request.wanted_cm)
  }

  if is_near(moved.course.cm, request.wanted_cm) and limits.allow(moved) { moved } else { none }
}

// The nails on the block of `exact` that the leeway reaches. One before it would leave a course
// short.
fn nails_within(ground: Ground, exact: BlockPoint, leeway_cm: Int) -> List<BlockPoint> {
  claim every nail: BlockPoint {
    result.has(nail)
      == (nail.way == exact.way
        and exact.cm < nail.cm <= exact.cm + leeway_cm
        and is_nailed(ground.survey, nail.way, nail.cm))
  }

  ground.survey.nails_along(exact.way)
    .filter(cm => 0 < cm - exact.cm <= leeway_cm)
    .map(cm => BlockPoint { way: exact.way, cm })
}

// It needs less measuring, or as little and is no farther out, unless `other` turns at one of the
// route's own marks.
spec fn is_as_good(chosen: Offer, other: Offer, own_marks: [BlockPoint]) -> Bool {
  chosen.fresh_cm < other.fresh_cm
    or (chosen.fresh_cm == other.fresh_cm
      and (chosen.past_exact_cm <= other.past_exact_cm
        or (other.outline.turn is some(turn) and own_marks.has(turn))))
}

// The nearest nail wins. But setting a mark mustn't change its course, so its own come last.
fn best_of(choices: [Offer], own_marks: [BlockPoint]) -> Offer {
  claim any choice in choices { identical(choice, result) }
  claim every other in choices { is_as_good(result, other, own_marks) }

  choices.min_by(choice => {
    is_own_mark = choice.outline.turn is some(turn) and own_marks.has(turn)
    (choice.fresh_cm, is_own_mark, choice.past_exact_cm)
  }) else panic("the exact spot is always a choice")
}

// Takes an offer that turns on its exact spot, and returns it as it is if no nail will do.
pub fn with_leeway(inquiry: Inquiry, made: Offer) -> Offer {
  spec is_exact = answers(made, inquiry.ground, inquiry.request)
  spec is_allowed = is_within(inquiry.limits, made)
  claim if is_exact {
    answers_within(result, inquiry.ground, inquiry.request, inquiry.leeway_cm)
  }

  claim if inquiry.leeway_cm == 0 or made.outline.turn is none or not is_allowed {
    identical(result, made)
  }

  // It's the same route, and a leeway costs it neither its place within the limits nor any
  // measuring.
  claim result.source == made.source
  claim is_within(inquiry.limits, result) == is_allowed
  claim result.fresh_cm <= made.fresh_cm
  claim if is_exact { result.exact_outline() == made.outline }

  // No nail that will do is overlooked.
  claim if made.outline.turn is some(exact) and is_allowed {
    every nail in nails_within(inquiry.ground, exact, inquiry.leeway_cm) {
      if turned_at(inquiry.ground, made, nail, inquiry.request, inquiry.limits) is some(other) {
        is_as_good(result, other, marks_set_for(made.outline, inquiry.underway))
      }
    }
  }

  Inquiry { ground, request, limits, leeway_cm, underway, .. } = inquiry
  exact = made.outline.turn else return made
  nails = nails_within(ground, exact, leeway_cm)
  if nails.is_empty() or not limits.allow(made) { return made }
  at_nails = nails.filter_map(nail => turned_at(ground, made, nail, request, limits))
  best_of([made] + at_nails, marks_set_for(made.outline, underway))
}
