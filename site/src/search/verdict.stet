// What the search and the limits make of the files. Each old course is a finalist or is ruled out.
// A filed course comes first, then a route that's underway, and then the best that was found.
import ../rules/notebook { Underway }
import ../rules/offer { Offer, OldCourse }
import ../rules/shortlist { Limits, finalist, is_within }
import ./filed { as_it_stands, suits }
import ./inquiry { Inquiry, is_answer }
import ./leeway { with_leeway }
import ./search { Finding, Obstacle, answers, answers_within, refit, reuse }

// `over_limits` has the offer that would have been the finalist without them or a leeway.
pub type Reason = blocked(Obstacle) | over_limits(Offer)

pub data Reject { key name: Text, reason: Reason }

pub data Verdicts { finalists: List<Offer> = [], rejects: List<Reject> = [] }

type Verdict = finalist(Offer) | ruled_out(Reason)

// `archived` has the old courses that came with the page. Those that he has filed are judged too.
pub fn judge(inquiry: Inquiry, archived: [OldCourse]) -> Verdicts {
  spec files = inquiry.filed + archived
  claim every made in result.finalists { is_answer(inquiry, made) and files.has(made.source) }

  // It lists the verdict on each old course, and nothing else.
  claim every source in files {
    if verdict_on(inquiry, source) is :finalist(made) {
      any listed in result.finalists { identical(listed, made) }
    }
  }

  claim every made in result.finalists {
    verdict_on(inquiry, made.source) is :finalist(own) and identical(own, made)
  }

  claim every reject in result.rejects {
    any source in files {
      source.name == reject.name
        and verdict_on(inquiry, source) is :ruled_out(reason)
        and identical(reason, reject.reason)
    }
  }

  // Those that need the least fresh measuring come first.
  claim every i in 1..result.finalists.size {
    result.finalists[i - 1].fresh_cm <= result.finalists[i].fresh_cm
  }

  // No old course is lost or listed twice.
  claim account_for(result.finalists, result.rejects, files)
  claim result.finalists.size + result.rejects.size == files.size

  sources = inquiry.filed + archived
  var finalists = List<Offer>(), rejects = List<Reject>()
  for at, source in sources {
    invariant account_for(finalists, rejects, sources[..at])

    match verdict_on(inquiry, source) {
      :finalist(made) => finalists.push(made)
      :ruled_out(reason) => rejects.push(Reject { name: source.name, reason })
    }
  }

  finalists.sort_by(made => made.fresh_cm)
  Verdicts { finalists, rejects }
}

spec fn account_for(finalists: [Offer], rejects: [Reject], files: [OldCourse]) -> Bool {
  every name: Text {
    finalists.count(made => made.source.name == name) + rejects.count(reject => reject.name == name)
      == files.count(source => source.name == name)
  }
}

fn verdict_on(inquiry: Inquiry, source: OldCourse) -> Verdict {
  claim if result is :finalist(made) { made.source == source and is_answer(inquiry, made) }

  // Nothing that he does for another course or another distance takes a filed course from him.
  spec is_suited = inquiry.filed.has(source) and suits(inquiry, source)
  spec has_begun = inquiry.underway.any(
    it => it.source == source.name and it.wanted_cm == inquiry.request.wanted_cm
  )
  claim if is_suited and not has_begun {
    result is :finalist(made) and made.outline == source.outline
  }

  spec begun = inquiry.underway_for(source)
  spec exact = found_exactly(inquiry, source)
  claim match (
    kept_as_filed(inquiry, source, begun),
    kept_underway(inquiry, source, begun),
    result,
  ) {
    (some(standing), _, :finalist(made)) => identical(made, standing)
    (none, some(kept), :finalist(made)) => identical(made, with_leeway(inquiry, kept))
    (none, none, :finalist(made)) => is_best_found(made, exact, inquiry.limits)
      and is_best_found(made, found_with_leeway(inquiry, source), inquiry.limits)
    (none, none, :ruled_out(reason)) => is_true_reason(reason, exact, inquiry.limits)
    else => false
  }

  // A leeway never rules a course out, though it may let a filed one be run as it stands. Neither
  // `resumed` nor `exact` has a leeway.
  claim (result is :finalist(_))
    == (is_suited
      or resumed(inquiry, source, begun) is not none
      or has_offer(exact, inquiry.limits))

  begun = inquiry.underway_for(source)
  if kept_as_filed(inquiry, source, begun) is some(made) { return :finalist(made) }
  if kept_underway(inquiry, source, begun) is some(made) {
    return :finalist(with_leeway(inquiry, made))
  }

  best_found(found_with_leeway(inquiry, source), inquiry.limits)
}

// A filed course just as it stands, if that's to be its finalist.
fn kept_as_filed(inquiry: Inquiry, source: OldCourse, begun: Underway?) -> Offer? {
  spec is_suited = inquiry.filed.has(source) and suits(inquiry, source)
  claim if result is some(made) {
    is_suited
      and made.source == source
      and made.outline == source.outline
      and is_answer(inquiry, made)
  }

  // A course that suits gives way only to a route that's underway for it, and can still be run.
  claim if is_suited and result is none {
    resumed(inquiry, source, begun) is not none and not has_reopened(inquiry, begun)
  }

  // It takes the place of a different route only once a block has reopened.
  claim if result is some(made) and resumed(inquiry, source, begun) is some(other) {
    other.outline == made.exact_outline() or has_reopened(inquiry, begun)
  }

  if not inquiry.filed.has(source) { return none }
  standing = try as_it_stands(inquiry, source)

  // It has nothing to measure, so another route gives way to it when the roadwork ends.
  if has_reopened(inquiry, begun) { return standing }
  other = resumed(inquiry, source, begun) else return standing

  // A route with its own mark on the filed turnaround runs on past that, so it's a different one.
  is_different = other.outline != standing.exact_outline()
    or (standing.outline.turn is some(turn) and begun?.own_marks.has(turn) == true)
  if is_different { none } else { standing }
}

// The route that's underway, if it's to be the course's finalist. It turns on its exact spot.
fn kept_underway(inquiry: Inquiry, source: OldCourse, begun: Underway?) -> Offer? {
  claim if result is not none { identical(result, resumed(inquiry, source, begun)) }

  // A route that can still be run gives way just when a block has reopened and there's a course to
  // be had with no measuring.
  claim if resumed(inquiry, source, begun) is not none {
    (result is none)
      == (has_reopened(inquiry, begun)
        and has_measured_offer(found_with_leeway(inquiry, source), inquiry.limits))
  }

  made = try resumed(inquiry, source, begun)
  if not has_reopened(inquiry, begun) { return made }

  // When the roadwork ends, he gets his old course back.
  :offers(offers) = found_with_leeway(inquiry, source) else return made
  if offers.any(other => inquiry.limits.allow(other) and other.fresh_cm == 0) { none } else { made }
}

spec fn has_measured_offer(found: Finding, limits: Limits) -> Bool {
  found is :offers(offers) and any made in offers { is_within(limits, made) and made.fresh_cm == 0 }
}

// The route at today's figures, if it can still be run and is within the limits. Readings and
// closures change the ranking, which mustn't take away a route that's half measured.
fn resumed(inquiry: Inquiry, source: OldCourse, begun: Underway?) -> Offer? {
  claim if result is some(made) {
    made.source == source
      and answers(made, inquiry.ground, inquiry.request)
      and is_within(inquiry.limits, made)
  }

  claim if begun is some(saved)
      and refit(inquiry.ground, source, saved, inquiry.request) is some(made) {
    if is_within(inquiry.limits, made) { identical(result, made) }
  }

  made = try refit(inquiry.ground, source, try begun, inquiry.request)
  if inquiry.limits.allow(made) { made } else { none }
}

// Whether a block that was closed when he last measured for the route is open now.
fn has_reopened(inquiry: Inquiry, begun: Underway?) -> Bool {
  begun is some(saved) and saved.closed.any(id => not inquiry.ground.closed.has(id))
}

// What the search finds, with each turnaround on its exact spot.
spec fn found_exactly(inquiry: Inquiry, source: OldCourse) -> Finding {
  reuse(inquiry.ground, inquiry.without_readings, source, inquiry.request, inquiry.limits)
}

// The same, with each turnaround on a nail where the leeway allows.
fn found_with_leeway(inquiry: Inquiry, source: OldCourse) -> Finding {
  spec exact = found_exactly(inquiry, source)
  claim if inquiry.leeway_cm == 0 { identical(result, exact) }
  claim is_no_worse(result, exact, inquiry.limits)
  claim if result is :offers(offers) {
    every made in offers {
      answers_within(made, inquiry.ground, inquiry.request, inquiry.leeway_cm)
        and made.source == source
    }
  }

  found = reuse(inquiry.ground, inquiry.without_readings, source, inquiry.request, inquiry.limits)
  :offers(offers) = found else return found
  :offers(offers.map(made => with_leeway(inquiry, made)))
}

// The same routes, each as much within the limits as it was, and with no more to measure.
spec fn is_no_worse(found: Finding, exact: Finding, limits: Limits) -> Bool {
  (:offers(offers), :offers(originals)) = (found, exact) else return identical(found, exact)
  offers.size == originals.size and every i, made in offers {
    is_within(limits, made) == is_within(limits, originals[i])
      and made.fresh_cm <= originals[i].fresh_cm
      and (is_within(limits, made) or identical(made, originals[i]))
  }
}

fn best_found(found: Finding, limits: Limits) -> Verdict {
  match found {
    :blocked(obstacle) => :ruled_out(:blocked(obstacle))
    :offers(offers) => if finalist(offers, limits) is some(best) {
      :finalist(best)
    } else {
      best = finalist(offers, Limits {}) else panic("a finding has at least one offer")
      :ruled_out(:over_limits(best))
    }
  }
}

spec fn has_offer(found: Finding, limits: Limits) -> Bool {
  found is :offers(offers) and any made in offers { is_within(limits, made) }
}

// Nothing that the search found for this old course is within the limits and needs less measuring.
spec fn is_best_found(made: Offer, found: Finding, limits: Limits) -> Bool {
  found is :offers(offers) and every other in offers {
    if is_within(limits, other) { made.fresh_cm <= other.fresh_cm }
  }
}

// The limits are blamed only if all that the search found is over them, as is the offer that's
// shown.
spec fn is_true_reason(reason: Reason, found: Finding, limits: Limits) -> Bool {
  match (reason, found) {
    (:blocked(said), :blocked(obstacle)) => said == obstacle
    (:over_limits(shown), :offers(offers)) => (any made in offers { identical(made, shown) })
      and every made in offers { not is_within(limits, made) }
    else => false
  }
}
