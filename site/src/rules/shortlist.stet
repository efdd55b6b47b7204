// Picks a finalist from the offers that one old course gave.
import json { Json }
import ./offer { Offer }

// None means that there's no limit.
pub data Limits { climb_m: Int? = none, sharp_turns: Int? = none, marshals: Int? = none }
pub Limits is Json

// Climb is shown and limited in whole meters. It's rounded up, so that it's never understated.
pub fn whole_meters(cm: Int) -> Int { cm.ceil_div(100) }

pub spec fn is_within(limits: Limits, made: Offer) -> Bool {
  (if limits.climb_m is some(meters) { made.climb_cm <= 100 * meters })
    and (if limits.sharp_turns is some(most) { made.sharp_turns.size <= most })
    and (if limits.marshals is some(most) { made.marshals.size <= most })
}

pub fn is_over(amount: Int, limit: Int?) -> Bool { limit is some(most) and amount > most }

pub fn Limits.allow(self, made: Offer) -> Bool {
  claim result == is_within(self, made)

  not is_over(whole_meters(made.climb_cm), @climb_m)
    and not is_over(made.sharp_turns.size, @sharp_turns)
    and not is_over(made.marshals.size, @marshals)
}

// A course that runs past its exact spot wins only by saving some measuring.
fn rank(made: Offer) -> (Int, Int, Int, Int) {
  (made.fresh_cm, made.past_exact_cm, made.outline.laps, made.sharp_turns.size)
}

// Of the offers within the limits, the one that needs the least fresh measuring.
pub fn finalist(offers: [Offer], limits: Limits) -> Offer? {
  claim (result is none) == every made in offers { not is_within(limits, made) }
  claim if result is some(best) {
    is_within(limits, best)
      and (any made in offers { identical(made, best) })
      and every made in offers {
        if is_within(limits, made) { best.fresh_cm <= made.fresh_cm }
      }
  }

  offers.filter(made => limits.allow(made)).min_by(rank)
}
