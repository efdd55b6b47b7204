// What the search and the limits make of the files. Each old course is a finalist or is ruled out.
import ../rules/ground { Ground, Survey }
import ../rules/notebook { Underway }
import ../rules/offer { Offer, OldCourse, Request }
import ../rules/shortlist { Limits, finalist, is_within }
import ./filed { as_it_stands, suits }
import ./leeway { with_leeway }
import ./search { Finding, Obstacle, answers, answers_within, refit, reuse }

// `over_limits` has the offer that would have been the finalist without them or a leeway.
pub type Reason = blocked(Obstacle) | over_limits(Offer)

pub data Reject { key name: Text, reason: Reason }

pub data Verdicts { finalists: List<Offer> = [], rejects: List<Reject> = [] }

fn route_for(source: OldCourse, request: Request, underway: [Underway]) -> Underway? {
  underway.first_where(route => route.is_for(source.name, request.wanted_cm))
}

// Readings and closures change the ranking, which mustn't take away a route that's half measured.
fn resumed(ground: Ground, source: OldCourse, request: Request, underway: [Underway]) -> Offer? {
  claim if result is some(made) { answers(made, ground, request) and made.source == source }

  refit(ground, source, try route_for(source, request, underway), request)
}

// Whether a block that was closed when he last measured for the course's route is open now.
fn has_reopened(ground: Ground, source: OldCourse, request: Request, underway: [Underway]) -> Bool {
  route_for(source, request, underway) is some(begun)
    and begun.closed.any(id => not ground.closed.has(id))
}

// The same routes, each as much within the limits as it was, and with no more to measure.
spec fn is_no_worse(found: Finding, exact: Finding, limits: Limits) -> Bool {
  (:offers(offers), :offers(originals)) = (found, exact) else return identical(found, exact)
  offers.size == originals.size and every i, made in offers {
    is_within(limits, made) == is_within(limits, originals[i])
      and made.fresh_cm <= originals[i].fresh_cm
      and (is_within(limits, made) or identical(made, originals[i]))
  }
}

// What the search finds, with each turnaround on a nail where the leeway allows.
fn searched(
  ground: Ground,
  unread: Ground,
  source: OldCourse,
  request: Request,
  limits: Limits,
  underway: [Underway],
  leeway_cm: Int,
) -> Finding {
  spec exact = reuse(ground, unread, source, request, limits)
  claim if leeway_cm == 0 { identical(result, exact) }
  claim is_no_worse(result, exact, limits)
  claim if result is :offers(offers) {
    every made in offers {
      answers_within(made, ground, request, leeway_cm) and made.source == source
    }
  }

  found = reuse(ground, unread, source, request, limits)
  :offers(offers) = found else return found
  :offers(offers.map(made => with_leeway(ground, made, request, limits, underway, leeway_cm)))
}

spec fn has_measured_offer(found: Finding, limits: Limits) -> Bool {
  found is :offers(offers) and any made in offers { is_within(limits, made) and made.fresh_cm == 0 }
}

// The route that's underway, if it's to be the course's finalist. It turns on its exact spot.
fn kept_route(
  ground: Ground,
  unread: Ground,
  source: OldCourse,
  request: Request,
  limits: Limits,
  underway: [Underway],
  leeway_cm: Int,
) -> Offer? {
  claim if result is some(made) {
    identical(result, resumed(ground, source, request, underway)) and is_within(limits, made)
  }

  // A route that can still be run gives way just when a block has reopened and there's a course to
  // be had with no measuring.
  claim if resumed(ground, source, request, underway) is some(begun) and is_within(limits, begun) {
    (result is none)
      == (has_reopened(ground, source, request, underway)
        and has_measured_offer(
          searched(ground, unread, source, request, limits, underway, leeway_cm),
          limits,
        ))
  }

  made = try resumed(ground, source, request, underway)
  if not limits.allow(made) { return none }
  if not has_reopened(ground, source, request, underway) { return made }

  // When the roadwork ends, he gets his old course back.
  :offers(offers) =
    searched(ground, unread, source, request, limits, underway, leeway_cm) else return made
  if offers.any(other => limits.allow(other) and other.fresh_cm == 0) { none } else { made }
}

// Whether a different route is underway for a filed course, and can still be run. One that runs
// past its own mark on the filed turnaround counts, since setting a mark never changes its course.
fn has_begun_another(
  ground: Ground,
  standing: Offer,
  request: Request,
  limits: Limits,
  underway: [Underway],
) -> Bool {
  begun = resumed(ground, standing.source, request, underway) else return false
  own_marks = route_for(standing.source, request, underway)?.own_marks else []
  limits.allow(begun)
    and (begun.outline != standing.exact_outline()
      or (standing.outline.turn is some(turn) and own_marks.has(turn)))
}

// A filed course just as it stands, if that's to be its finalist.
fn kept_as_filed(
  ground: Ground,
  source: OldCourse,
  request: Request,
  limits: Limits,
  underway: [Underway],
  leeway_cm: Int,
  filed: [OldCourse],
) -> Offer? {
  spec is_suited = filed.has(source) and suits(ground, source, request, limits, leeway_cm)
  claim if result is some(made) {
    is_suited
      and made.source == source
      and made.outline == source.outline
      and answers_within(made, ground, request, leeway_cm)
      and is_within(limits, made)
  }

  // A course that suits gives way only to a route that's underway for it, and can still be run.
  claim if is_suited and result is none {
    resumed(ground, source, request, underway) is some(begun)
      and is_within(limits, begun)
      and not has_reopened(ground, source, request, underway)
  }

  // It takes the place of a different route only once a block has reopened.
  claim if result is some(made) and resumed(ground, source, request, underway) is some(begun) {
    begun.outline == made.exact_outline()
      or not is_within(limits, begun)
      or has_reopened(ground, source, request, underway)
  }

  if not filed.has(source) { return none }
  standing = try as_it_stands(ground, source, request, limits, leeway_cm)

  // It has nothing to measure, so another route gives way to it when the roadwork ends.
  if has_reopened(ground, source, request, underway) { return standing }
  if has_begun_another(ground, standing, request, limits, underway) { none } else { standing }
}

// Nothing that the search found for this old course is within the limits and needs less measuring.
spec fn is_best_found(made: Offer, found: Finding, limits: Limits) -> Bool {
  found is :offers(offers) and every other in offers {
    if is_within(limits, other) { made.fresh_cm <= other.fresh_cm }
  }
}

// The limits are blamed only if all that the search found is over them, as is the offer that's
// shown.
spec fn is_true_reason(reason: Reason, found: Finding, limits: Limits) -> Bool {
  match (reason, found) {
    (:blocked(said), :blocked(obstacle)) => said == obstacle
    (:over_limits(shown), :offers(offers)) => (any made in offers { identical(made, shown) })
      and every made in offers { not is_within(limits, made) }
    else => false
  }
}

// Neither the route that's underway nor the search has a leeway here.
spec fn has_course(
  ground: Ground,
  unread: Ground,
  source: OldCourse,
  request: Request,
  limits: Limits,
  underway: [Underway],
) -> Bool {
  (resumed(ground, source, request, underway) is some(begun) and is_within(limits, begun))
    or (reuse(ground, unread, source, request, limits) is :offers(offers)
      and any made in offers { is_within(limits, made) })
}

type Verdict = finalist(Offer) | ruled_out(Reason)

fn verdict_on(
  ground: Ground,
  unread: Ground,
  source: OldCourse,
  request: Request,
  limits: Limits,
  underway: [Underway],
  leeway_cm: Int,
  filed: [OldCourse],
) -> Verdict {
  claim if result is :finalist(made) {
    made.source == source
      and answers_within(made, ground, request, leeway_cm)
      and is_within(limits, made)
  }

  // Nothing that he does for another course or another distance takes a filed course from him.
  claim if filed.has(source)
      and suits(ground, source, request, limits, leeway_cm)
      and not underway.any(it => it.source == source.name and it.wanted_cm == request.wanted_cm) {
    result is :finalist(made) and made.outline == source.outline
  }

  // A filed course comes first, then a route that's underway, and then the best that was found.
  spec as_filed = kept_as_filed(ground, source, request, limits, underway, leeway_cm, filed)
  spec kept = kept_route(ground, unread, source, request, limits, underway, leeway_cm)
  spec exact = reuse(ground, unread, source, request, limits)
  claim match (as_filed, kept, result) {
    (some(standing), _, :finalist(made)) => identical(made, standing)
    (none, some(begun), :finalist(made)) =>
      identical(made, with_leeway(ground, begun, request, limits, underway, leeway_cm))
    (none, none, :finalist(made)) => is_best_found(made, exact, limits)
      and is_best_found(
        made,
        searched(ground, unread, source, request, limits, underway, leeway_cm),
        limits,
      )
    (none, none, :ruled_out(reason)) => is_true_reason(reason, exact, limits)
    else => false
  }

  // A leeway never rules a course out, though it may let a filed one be run as it stands.
  claim (result is :finalist(_))
    == (has_course(ground, unread, source, request, limits, underway)
      or (filed.has(source) and suits(ground, source, request, limits, leeway_cm)))

  if kept_as_filed(ground, source, request, limits, underway, leeway_cm, filed) is some(standing) {
    return :finalist(standing)
  }

  if kept_route(ground, unread, source, request, limits, underway, leeway_cm) is some(begun) {
    return :finalist(with_leeway(ground, begun, request, limits, underway, leeway_cm))
  }

  match searched(ground, unread, source, request, limits, underway, leeway_cm) {
    :blocked(obstacle) => :ruled_out(:blocked(obstacle))
    :offers(offers) => if finalist(offers, limits) is some(best) {
      :finalist(best)
    } else {
      best = finalist(offers, Limits {}) else panic("a finding has at least one offer")
      :ruled_out(:over_limits(best))
    }
  }
}

spec fn account_for(finalists: [Offer], rejects: [Reject], files: [OldCourse]) -> Bool {
  every name: Text {
    finalists.count(made => made.source.name == name) + rejects.count(reject => reject.name == name)
      == files.count(source => source.name == name)
  }
}

// `on_file` is the ground's survey as it was before the measurer added to it, and `filed` has those
// of the files that he has added.
pub fn judge(
  ground: Ground,
  on_file: Survey,
  files: [OldCourse],
  request: Request,
  limits: Limits,
  underway: [Underway],
  leeway_cm: Int = 0,
  filed: [OldCourse] = [],
) -> Verdicts {
  spec unread = Ground { ..ground, survey: on_file }
  claim every made in result.finalists {
    answers_within(made, ground, request, leeway_cm) and files.has(made.source)
  }

  claim every made in result.finalists { is_within(limits, made) }

  // It lists the verdict on each old course, and nothing else.
  claim every source in files {
    if verdict_on(ground, unread, source, request, limits, underway, leeway_cm, filed)
        is :finalist(made) {
      any listed in result.finalists { identical(listed, made) }
    }
  }

  claim every made in result.finalists {
    verdict_on(ground, unread, made.source, request, limits, underway, leeway_cm, filed)
        is :finalist(own)
      and identical(own, made)
  }

  claim every reject in result.rejects {
    any source in files {
      source.name == reject.name
        and verdict_on(ground, unread, source, request, limits, underway, leeway_cm, filed)
          is :ruled_out(reason)
        and identical(reason, reject.reason)
    }
  }

  // Those that need the least fresh measuring come first.
  claim every i in 1..result.finalists.size {
    result.finalists[i - 1].fresh_cm <= result.finalists[i].fresh_cm
  }

  // No old course is lost or listed twice.
  claim account_for(result.finalists, result.rejects, files)
  claim result.finalists.size + result.rejects.size == files.size

  unread = Ground { ..ground, survey: on_file }
  var finalists = List<Offer>(), rejects = List<Reject>()
  for at, source in files {
    invariant account_for(finalists, rejects, files[..at])

    match verdict_on(ground, unread, source, request, limits, underway, leeway_cm, filed) {
      :finalist(made) => finalists.push(made)
      :ruled_out(reason) => rejects.push(Reject { name: source.name, reason })
    }
  }

  finalists.sort_by(made => made.fresh_cm)
  Verdicts { finalists, rejects }
}
