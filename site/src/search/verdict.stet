// What the search and the limits make of the files. Each old course is a finalist or is ruled out.
import ../rules/course { may_be_offered }
import ../rules/ground { Ground }
import ../rules/offer { Offer, OldCourse, Request }
import ../rules/shortlist { Limits, finalist }
import ./search { Obstacle, reuse }

// `over_limits` has the offer that would have been the finalist without them.
pub type Reason = blocked(Obstacle) | over_limits(Offer)

pub data Reject { key name: Text, reason: Reason }

pub data Verdicts { finalists: List<Offer> = [], rejects: List<Reject> = [] }

pub fn judge(ground: Ground, files: [OldCourse], request: Request, limits: Limits) -> Verdicts {
  claim every made in result.finalists { may_be_offered(made.course, ground, request.wanted_cm) }
  claim every made in result.finalists { shortlist.is_within(limits, made) }
  claim result.finalists.size + result.rejects.size == files.size

  var finalists = List<Offer>(), rejects = List<Reject>()
  for source in files {
    match reuse(ground, source, request) {
      :blocked(obstacle) => rejects.push(Reject { name: source.name, reason: :blocked(obstacle) })
      :offers(offers) => if finalist(offers, limits) is some(best) {
        finalists.push(best)
      } else {
        best = finalist(offers, Limits {}) else panic("a finding has at least one offer")
        rejects.push(Reject { name: source.name, reason: :over_limits(best) })
      }
    }
  }

  finalists.sort_by(made => made.fresh_cm)
  Verdicts { finalists, rejects }
}
