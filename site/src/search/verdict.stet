// What the search and the limits make of the files. Each old course is a finalist or is ruled out.
import ../rules/ground { Ground }
import ../rules/notebook { Underway }
import ../rules/offer { Offer, OldCourse, Request }
import ../rules/shortlist { Limits, finalist, is_within }
import ./search { Finding, Obstacle, answers, refit, reuse }

// `over_limits` has the offer that would have been the finalist without them.
pub type Reason = blocked(Obstacle) | over_limits(Offer)

pub data Reject { key name: Text, reason: Reason }

pub data Verdicts { finalists: List<Offer> = [], rejects: List<Reject> = [] }

// Each reading changes the ranking, which mustn't take away a route that's half measured.
fn resumed(ground: Ground, source: OldCourse, request: Request, underway: Underway?) -> Offer? {
  begun = try underway
  is_same_job = begun.wanted_cm == request.wanted_cm and Set.of(begun.closed) == ground.closed
  if begun.source != source.name or not is_same_job { return none }
  refit(ground, source, begun.outline, request)
}

// Nothing that the search found for this old course is within the limits and needs less measuring.
spec fn is_best_found(made: Offer, found: Finding, limits: Limits) -> Bool {
  found is :offers(offers) and every other in offers {
    if is_within(limits, other) { made.fresh_cm <= other.fresh_cm }
  }
}

// The limits are blamed only if all that the search found is over them, as is the offer that's
// shown.
spec fn is_true_reason(reason: Reason, found: Finding, limits: Limits) -> Bool {
  match (reason, found) {
    (:blocked(said), :blocked(obstacle)) => said == obstacle
    (:over_limits(shown), :offers(offers)) => (any made in offers { identical(made, shown) })
      and every made in offers { not is_within(limits, made) }
    else => false
  }
}

pub fn judge(
  ground: Ground,
  files: [OldCourse],
  request: Request,
  limits: Limits,
  underway: Underway?,
) -> Verdicts {
  claim every made in result.finalists { answers(made, ground, request) and files.has(made.source) }
  claim every made in result.finalists { is_within(limits, made) }

  claim every made in result.finalists {
    identical(resumed(ground, made.source, request, underway), some(made))
      or is_best_found(made, reuse(ground, made.source, request), limits)
  }

  claim every reject in result.rejects {
    any source in files {
      source.name == reject.name
        and is_true_reason(reject.reason, reuse(ground, source, request), limits)
    }
  }

  // Those that need the least fresh measuring come first.
  claim every i in 1..result.finalists.size {
    result.finalists[i - 1].fresh_cm <= result.finalists[i].fresh_cm
  }

  // No old course is lost or listed twice.
  claim is_permutation(
    result.finalists.map(made => made.source.name) + result.rejects.map(reject => reject.name),
    files.map(source => source.name),
  )

  var finalists = List<Offer>(), rejects = List<Reject>()
  for source in files {
    if resumed(ground, source, request, underway) is some(begun) and limits.allow(begun) {
      finalists.push(begun)
      continue
    }

    match reuse(ground, source, request) {
      :blocked(obstacle) => rejects.push(Reject { name: source.name, reason: :blocked(obstacle) })
      :offers(offers) => if finalist(offers, limits) is some(best) {
        finalists.push(best)
      } else {
        best = finalist(offers, Limits {}) else panic("a finding has at least one offer")
        rejects.push(Reject { name: source.name, reason: :over_limits(best) })
      }
    }
  }

  finalists.sort_by(made => made.fresh_cm)
  Verdicts { finalists, rejects }
}
