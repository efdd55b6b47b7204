// What the search and the limits make of the files. Each old course is a finalist or is ruled out.
import ../rules/ground { Ground, Survey }
import ../rules/notebook { Underway }
import ../rules/offer { Offer, OldCourse, Request }
import ../rules/shortlist { Limits, finalist, is_within }
import ./search { Finding, Obstacle, answers, refit, reuse }

// `over_limits` has the offer that would have been the finalist without them.
pub type Reason = blocked(Obstacle) | over_limits(Offer)

pub data Reject { key name: Text, reason: Reason }

pub data Verdicts { finalists: List<Offer> = [], rejects: List<Reject> = [] }

// Each reading changes the ranking, which mustn't take away a route that's half measured.
fn resumed(ground: Ground, source: OldCourse, request: Request, underway: [Underway]) -> Offer? {
  claim if result is some(made) { answers(made, ground, request) and made.source == source }

  begun = try underway.first_where(route => route.source == source.name)
  if begun.wanted_cm != request.wanted_cm or Set.of(begun.closed) != ground.closed { return none }
  refit(ground, source, begun.outline, request)
}

// Nothing that the search found for this old course is within the limits and needs less measuring.
spec fn is_best_found(made: Offer, found: Finding, limits: Limits) -> Bool {
  found is :offers(offers) and every other in offers {
    if is_within(limits, other) { made.fresh_cm <= other.fresh_cm }
  }
}

// The limits are blamed only if all that the search found is over them, as is the offer that's
// shown.
spec fn is_true_reason(reason: Reason, found: Finding, limits: Limits) -> Bool {
  match (reason, found) {
    (:blocked(said), :blocked(obstacle)) => said == obstacle
    (:over_limits(shown), :offers(offers)) => (any made in offers { identical(made, shown) })
      and every made in offers { not is_within(limits, made) }
    else => false
  }
}

spec fn account_for(finalists: [Offer], rejects: [Reject], files: [OldCourse]) -> Bool {
  every name: Text {
    finalists.count(made => made.source.name == name) + rejects.count(reject => reject.name == name)
      == files.count(source => source.name == name)
  }
}

// `on_file` is the ground's survey as it was before the measurer added to it.
pub fn judge(
  ground: Ground,
  on_file: Survey,
  files: [OldCourse],
  request: Request,
  limits: Limits,
  underway: [Underway],
) -> Verdicts {
  spec unread = Ground { ..ground, survey: on_file }
  claim every made in result.finalists { answers(made, ground, request) and files.has(made.source) }
  claim every made in result.finalists { is_within(limits, made) }

  // A route that's underway is kept if it can be, and otherwise the best that was found is picked.
  claim every made in result.finalists {
    match resumed(ground, made.source, request, underway) {
      some(begun) if is_within(limits, begun) => identical(made, begun)
      else => is_best_found(made, reuse(ground, unread, made.source, request, limits), limits)
    }
  }

  claim every reject in result.rejects {
    any source in files {
      source.name == reject.name
        and is_true_reason(reject.reason, reuse(ground, unread, source, request, limits), limits)
    }
  }

  // Those that need the least fresh measuring come first.
  claim every i in 1..result.finalists.size {
    result.finalists[i - 1].fresh_cm <= result.finalists[i].fresh_cm
  }

  // No old course is lost or listed twice.
  claim account_for(result.finalists, result.rejects, files)
  claim result.finalists.size + result.rejects.size == files.size

  unread = Ground { ..ground, survey: on_file }
  var finalists = List<Offer>(), rejects = List<Reject>()
  for at, source in files {
    invariant account_for(finalists, rejects, files[..at])

    if resumed(ground, source, request, underway) is some(begun) and limits.allow(begun) {
      finalists.push(begun)
      continue
    }

    match reuse(ground, unread, source, request, limits) {
      :blocked(obstacle) => rejects.push(Reject { name: source.name, reason: :blocked(obstacle) })
      :offers(offers) => if finalist(offers, limits) is some(best) {
        finalists.push(best)
      } else {
        best = finalist(offers, Limits {}) else panic("a finding has at least one offer")
        rejects.push(Reject { name: source.name, reason: :over_limits(best) })
      }
    }
  }

  finalists.sort_by(made => made.fresh_cm)
  Verdicts { finalists, rejects }
}
