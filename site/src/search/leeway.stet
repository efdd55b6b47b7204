// Turns a course at a nail that's already there, to save setting a new one on its exact spot.
import ../rules/ground { Ground, Mark, is_nailed }
import ../rules/notebook { Underway }
import ../rules/offer { Offer, Request, make_offer }
import ../rules/outline { Outline }
import ../rules/shortlist { Limits, is_within }
import ./search { answers, answers_within, is_near }

// The same route with its turnaround at `nail`. Returns none if it's then over 1% or a limit.
fn turned_at(ground: Ground, made: Offer, nail: Mark, request: Request, limits: Limits) -> Offer? {
  moved =
    try make_offer(ground, made.source, Outline { ..made.outline, turn: nail }, request.wanted_cm)
  if is_near(moved.course.cm, request.wanted_cm) and limits.allow(moved) { moved } else { none }
}

// The nails on the block of `exact` that the leeway reaches. One before it would leave a course
// short.
fn nails_within(ground: Ground, exact: Mark, leeway_cm: Int) -> List<Mark> {
  claim every nail: Mark {
    result.has(nail)
      == (nail.way == exact.way
        and exact.cm < nail.cm <= exact.cm + leeway_cm
        and is_nailed(ground.survey, nail.way, nail.cm))
  }

  ground.survey.nails_along(exact.way)
    .filter(cm => 0 < cm - exact.cm <= leeway_cm)
    .map(cm => Mark { way: exact.way, cm })
}

// These go by the route and not by its old course, so that they still count once it's been filed.
fn passed_nails(route: Outline, underway: [Underway]) -> List<Mark> {
  underway.first_where(begun => begun.outline == route)?.passed_nails else []
}

// The nearest nail wins. But setting a mark mustn't change its course, so those nails come last.
fn rank(choice: Offer, passed: [Mark]) -> (Int, Bool, Int) {
  is_passed = choice.outline.turn is some(turn) and passed.has(turn)
  (choice.fresh_cm, is_passed, choice.past_exact_cm)
}

// Takes an offer that turns on its exact spot, and returns it as it is if no nail will do.
pub fn with_leeway(
  ground: Ground,
  made: Offer,
  request: Request,
  limits: Limits,
  underway: [Underway],
  leeway_cm: Int,
) -> Offer {
  claim if answers(made, ground, request) { answers_within(result, ground, request, leeway_cm) }
  claim if leeway_cm == 0 or made.outline.turn is none or not is_within(limits, made) {
    identical(result, made)
  }

  // It's the same route, and a leeway costs it neither its place within the limits nor any
  // measuring.
  claim result.source == made.source
  claim Outline { ..result.outline, turn: made.outline.turn } == made.outline
  claim result.outline.turn?.way == made.outline.turn?.way
  claim is_within(limits, result) == is_within(limits, made)
  claim result.fresh_cm <= made.fresh_cm

  exact = made.outline.turn else return made
  nails = nails_within(ground, exact, leeway_cm)
  if nails.is_empty() or not limits.allow(made) { return made }
  choices = [made] + nails.filter_map(nail => turned_at(ground, made, nail, request, limits))
  passed = passed_nails(made.outline, underway)
  choices.min_by(choice => rank(choice, passed)) else panic("there's a choice")
}
