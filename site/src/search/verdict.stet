// What the search and the limits make of the files. Each old course is a finalist or is ruled out.
import ../rules/ground { Ground, Survey }
import ../rules/notebook { Underway }
import ../rules/offer { Offer, OldCourse, Request, make_offer }
import ../rules/shortlist { Limits, finalist, is_within }
import ./leeway { with_leeway }
import ./search { Finding, Obstacle, answers, answers_within, refit, reuse }

// `over_limits` has the offer that would have been the finalist without them or a leeway.
pub type Reason = blocked(Obstacle) | over_limits(Offer)

pub data Reject { key name: Text, reason: Reason }

pub data Verdicts { finalists: List<Offer> = [], rejects: List<Reject> = [] }

fn route_for(source: OldCourse, underway: [Underway]) -> Underway? {
  underway.first_where(route => route.source == source.name)
}

// Readings and closures change the ranking, which mustn't take away a route that's half measured.
fn resumed(ground: Ground, source: OldCourse, request: Request, underway: [Underway]) -> Offer? {
  claim if result is some(made) { answers(made, ground, request) and made.source == source }

  begun = try route_for(source, underway)
  if begun.wanted_cm != request.wanted_cm { return none }
  refit(ground, source, begun, request)
}

// Whether a block that was closed when he last measured for the course is open now.
fn has_reopened(ground: Ground, source: OldCourse, underway: [Underway]) -> Bool {
  route_for(source, underway) is some(begun) and begun.closed.any(id => not ground.closed.has(id))
}

// The same routes, each as much within the limits as it was, and with no more to measure.
spec fn is_no_worse(found: Finding, exact: Finding, limits: Limits) -> Bool {
  (:offers(offers), :offers(originals)) = (found, exact) else return identical(found, exact)
  offers.size == originals.size and every i, made in offers {
    is_within(limits, made) == is_within(limits, originals[i])
      and made.fresh_cm <= originals[i].fresh_cm
      and (is_within(limits, made) or identical(made, originals[i]))
  }
}

// What the search finds, with each turnaround on a nail where the leeway allows.
fn searched(
  ground: Ground,
  unread: Ground,
  source: OldCourse,
  request: Request,
  limits: Limits,
  underway: [Underway],
  leeway_cm: Int,
) -> Finding {
  spec exact = reuse(ground, unread, source, request, limits)
  claim if leeway_cm == 0 { identical(result, exact) }
  claim is_no_worse(result, exact, limits)
  claim if result is :offers(offers) {
    every made in offers {
      answers_within(made, ground, request, leeway_cm) and made.source == source
    }
  }

  found = reuse(ground, unread, source, request, limits)
  :offers(offers) = found else return found
  :offers(offers.map(made => with_leeway(ground, made, request, limits, underway, leeway_cm)))
}

spec fn has_measured_offer(found: Finding, limits: Limits) -> Bool {
  found is :offers(offers) and any made in offers { is_within(limits, made) and made.fresh_cm == 0 }
}

// The route that's underway, if it's to be the course's finalist. It turns on its exact spot.
fn kept_route(
  ground: Ground,
  unread: Ground,
  source: OldCourse,
  request: Request,
  limits: Limits,
  underway: [Underway],
  leeway_cm: Int,
) -> Offer? {
  claim if result is some(made) {
    identical(result, resumed(ground, source, request, underway)) and is_within(limits, made)
  }

  // A route that can still be run gives way just when a block has reopened and there's a course to
  // be had with no measuring.
  claim if resumed(ground, source, request, underway) is some(begun) and is_within(limits, begun) {
    (result is none)
      == (has_reopened(ground, source, underway)
        and has_measured_offer(
          searched(ground, unread, source, request, limits, underway, leeway_cm),
          limits,
        ))
  }

  made = try resumed(ground, source, request, underway)
  if not limits.allow(made) { return none }
  if not has_reopened(ground, source, underway) { return made }

  // When the roadwork ends, he gets his old course back.
  :offers(offers) =
    searched(ground, unread, source, request, limits, underway, leeway_cm) else return made
  if offers.any(other => limits.allow(other) and other.fresh_cm == 0) { none } else { made }
}

// Nothing that the search found for this old course is within the limits and needs less measuring.
spec fn is_best_found(made: Offer, found: Finding, limits: Limits) -> Bool {
  found is :offers(offers) and every other in offers {
    if is_within(limits, other) { made.fresh_cm <= other.fresh_cm }
  }
}

// The limits are blamed only if all that the search found is over them, as is the offer that's
// shown.
spec fn is_true_reason(reason: Reason, found: Finding, limits: Limits) -> Bool {
  match (reason, found) {
    (:blocked(said), :blocked(obstacle)) => said == obstacle
    (:over_limits(shown), :offers(offers)) => (any made in offers { identical(made, shown) })
      and every made in offers { not is_within(limits, made) }
    else => false
  }
}

// Neither the route that's underway nor the search has a leeway here.
spec fn has_course(
  ground: Ground,
  unread: Ground,
  source: OldCourse,
  request: Request,
  limits: Limits,
  underway: [Underway],
) -> Bool {
  (resumed(ground, source, request, underway) is some(begun) and is_within(limits, begun))
    or (reuse(ground, unread, source, request, limits) is :offers(offers)
      and any made in offers { is_within(limits, made) })
}

spec fn account_for(finalists: [Offer], rejects: [Reject], files: [OldCourse]) -> Bool {
  every name: Text {
    finalists.count(made => made.source.name == name) + rejects.count(reject => reject.name == name)
      == files.count(source => source.name == name)
  }
}

// The course, just as it was filed, is open, needs no measuring, is long enough and at most 1% over,
// and is within the start area, the limits and the leeway.
spec fn suits(
  ground: Ground,
  source: OldCourse,
  request: Request,
  limits: Limits,
  leeway_cm: Int,
) -> Bool {
  make_offer(ground, source, source.outline, request.wanted_cm) is some(made)
    and made.fresh_cm == 0
    and answers_within(made, ground, request, leeway_cm)
    and is_within(limits, made)
}

// `on_file` is the ground's survey as it was before the measurer added to it, and `filed` has those
// of the files that he has added.
pub fn judge(
  ground: Ground,
  on_file: Survey,
  files: [OldCourse],
  request: Request,
  limits: Limits,
  underway: [Underway],
  leeway_cm: Int = 0,
  filed: [OldCourse] = [],
) -> Verdicts {
  spec unread = Ground { ..ground, survey: on_file }
  claim every made in result.finalists {
    answers_within(made, ground, request, leeway_cm) and files.has(made.source)
  }

  claim every made in result.finalists { is_within(limits, made) }

  // Nothing that he does for another course or another distance takes a filed course from him.
  claim every source in files {
    if filed.has(source)
        and suits(ground, source, request, limits, leeway_cm)
        and not underway.any(it => it.source == source.name and it.wanted_cm == request.wanted_cm) {
      any made in result.finalists { made.source == source and made.outline == source.outline }
    }
  }

  // A route that's underway comes first, and otherwise the best that was found is picked.
  claim every made in result.finalists {
    match kept_route(ground, unread, made.source, request, limits, underway, leeway_cm) {
      some(begun) =>
        identical(made, with_leeway(ground, begun, request, limits, underway, leeway_cm))
      none => is_best_found(made, reuse(ground, unread, made.source, request, limits), limits)
        and is_best_found(
          made,
          searched(ground, unread, made.source, request, limits, underway, leeway_cm),
          limits,
        )
    }
  }

  claim every reject in result.rejects {
    any source in files {
      source.name == reject.name
        and kept_route(ground, unread, source, request, limits, underway, leeway_cm) is none
        and is_true_reason(reject.reason, reuse(ground, unread, source, request, limits), limits)
    }
  }

  // A leeway never rules a course out.
  claim every source in files {
    (any made in result.finalists { made.source == source })
      == has_course(ground, unread, source, request, limits, underway)
  }

  // Those that need the least fresh measuring come first.
  claim every i in 1..result.finalists.size {
    result.finalists[i - 1].fresh_cm <= result.finalists[i].fresh_cm
  }

  // No old course is lost or listed twice.
  claim account_for(result.finalists, result.rejects, files)
  claim result.finalists.size + result.rejects.size == files.size

  unread = Ground { ..ground, survey: on_file }
  var finalists = List<Offer>(), rejects = List<Reject>()
  for at, source in files {
    invariant account_for(finalists, rejects, files[..at])

    if kept_route(ground, unread, source, request, limits, underway, leeway_cm) is some(begun) {
      finalists.push(with_leeway(ground, begun, request, limits, underway, leeway_cm))
      continue
    }

    match searched(ground, unread, source, request, limits, underway, leeway_cm) {
      :blocked(obstacle) => rejects.push(Reject { name: source.name, reason: :blocked(obstacle) })
      :offers(offers) => if finalist(offers, limits) is some(best) {
        finalists.push(best)
      } else {
        best = finalist(offers, Limits {}) else panic("a finding has at least one offer")
        rejects.push(Reject { name: source.name, reason: :over_limits(best) })
      }
    }
  }

  finalists.sort_by(made => made.fresh_cm)
  Verdicts { finalists, rejects }
}
