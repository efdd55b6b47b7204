// Tries the ways of reusing one old course: where to start, which detours to take, how many laps
// to run, and where the turnaround goes.
import ../rules/ground { BlockPoint, Ground, is_nailed }
import ../rules/notebook { Underway }
import ../rules/offer {
  Offer, OldCourse, Request, StartArea, has_true_exact_spot, is_honest, make_offer,
}
import ../rules/outline { Outline, length_of_lap, max_laps }
import ../rules/shortlist { Limits }
import ../rules/town { JunctionId, Town }
import ./detour { Aim, around_closures }
import ./fit { adjust, fit_to, turns_in_time }

// Why an old course gave no offers. `too_long` has the shortest that it could be made.
pub type Obstacle = misses_start_area | cut_off | too_short | too_long(Int)

pub type Finding = offers(List<Offer>) | blocked(Obstacle)

// A turnaround is on its exact spot, or else on a nail of that spot's block that's within the
// leeway.
spec fn turns_within(made: Offer, ground: Ground, leeway_cm: Int) -> Bool {
  made.past_exact_cm == 0
    or (made.outline.turn is some(turn)
      and made.past_exact_cm <= leeway_cm
      and made.past_exact_cm < turn.cm
      and is_nailed(ground.survey, turn.way, turn.cm))
}

// Besides keeping every course's rules, the offer starts in the start area and is at most 1% over.
pub spec fn answers_within(made: Offer, ground: Ground, request: Request, leeway_cm: Int) -> Bool {
  is_honest(made, ground, request.wanted_cm)
    and request.area.has(ground.town, made.outline.start)
    and 100 * made.course.cm <= 101 * request.wanted_cm
    and has_true_exact_spot(made, ground, request.wanted_cm)
    and turns_within(made, ground, leeway_cm)
}

// The search knows nothing of the leeway, so its turnarounds are no farther out than they must be.
pub spec fn answers(made: Offer, ground: Ground, request: Request) -> Bool {
  answers_within(made, ground, request, 0)
}

// None of the junctions that the runners go on from is in the area.
spec fn misses(outline: Outline, town: Town, area: StartArea) -> Bool {
  (every way in outline.out + outline.back { not area.has(town, way.from) })
    and if outline.turn is some(turn) { not area.has(town, turn.way.from) }
}

// The old start comes first if it's in the area, and then those nearest the area's center.
fn starts_in(town: Town, area: StartArea, outline: Outline) -> List<JunctionId> {
  claim every id in result { area.has(town, id) }
  claim result.is_empty() == misses(outline, town, area)

  ways = outline.ways()

  // The proof is slow without this step.
  prove misses(outline, town, area) == every way in ways { not area.has(town, way.from) }
  Set.of(ways.map(way => way.from))
    .into_list()
    .filter(id => area.has(town, id))
    .sorted_by(id => (id != outline.start, area.meters_to(town, id)))
}

// A closure on the spur needn't be gone round, since the runners can turn off before it.
fn cut_at_closure(ground: Ground, outline: Outline) -> Outline {
  spur = outline.spur()
  at = spur.find_where(way => not ground.is_open(way)) else return outline
  outline.without_spur().with_spur(spur[..at], BlockPoint { way: spur[at], cm: 1 })
}

spec fn is_fit(shape: Outline, ground: Ground, start: JunctionId, wanted_cm: Int) -> Bool {
  shape.start == start and turns_in_time(ground, shape, wanted_cm)
}

// Tries the whole numbers of laps on either side of the distance, and then more if neither has
// room. If ten laps fall short, the turnaround has to make up the rest.
fn fits(ground: Ground, aim: Aim, outline: Outline, wanted_cm: Int) -> List<Outline> {
  claim every fitted in result { is_fit(fitted, ground, outline.start, wanted_cm) }

  lap_cm = outline.lap_cm(ground)
  var found = List<Outline>()
  for laps in (wanted_cm / lap_cm).clamp(1, max_laps)..=max_laps {
    if fit_to(ground, aim, Outline { ..copy outline, laps }, wanted_cm) is some(fitted) {
      found.push(fitted)
    }

    if laps * lap_cm >= wanted_cm and not found.is_empty() { break }
  }

  found
}

// Returns none if there's no way round the closures.
fn variations(ground: Ground, outline: Outline, wanted_cm: Int) -> List<Outline>? {
  claim if result is some(found) {
    every varied in found { is_fit(varied, ground, outline.start, wanted_cm) }
  }

  bases = Set.of([outline, cut_at_closure(ground, outline)])
  var fitted = Set<Outline>(), is_passable = false
  for aim in Aim.all {
    invariant every varied in fitted { is_fit(varied, ground, outline.start, wanted_cm) }

    for base in bases {
      open = around_closures(ground, aim, base) else continue
      if not open.ways().any(way => ground.is_open(way)) { continue }
      is_passable = true
      fitted.extend(fits(ground, aim, open, wanted_cm))
    }
  }

  if is_passable { fitted.into_list() } else { none }
}

// The variation would be found without the readings, and has been brought to today's figures.
spec fn is_found_without_readings(
  shape: Outline,
  ground: Ground,
  without_readings: Ground,
  outline: Outline,
  wanted_cm: Int,
) -> Bool {
  opaque

  ground.survey.block_cm != without_readings.survey.block_cm
    and variations(without_readings, outline, wanted_cm) is some(earlier)
    and any varied in earlier { adjust(ground, varied, wanted_cm) == shape }
}

// A reading can draw a detour onto a worse way. So the variations that are found without the
// measurer's readings are tried too, with their turnarounds moved to suit his figures.
fn candidates(
  ground: Ground,
  without_readings: Ground,
  outline: Outline,
  wanted_cm: Int,
) -> List<Outline>? {
  claim if result is some(found) {
    every varied in found { is_fit(varied, ground, outline.start, wanted_cm) }
  }

  claim every shape: Outline {
    if is_found_without_readings(shape, ground, without_readings, outline, wanted_cm) {
      result is some(found) and found.has(shape)
    }
  }

  found = variations(ground, outline, wanted_cm)
  if ground.survey.block_cm == without_readings.survey.block_cm { return found }
  earlier = variations(without_readings, outline, wanted_cm) else return found
  refitted = earlier.filter_map(varied => adjust(ground, varied, wanted_cm))
  Set.of((found else []) + refitted).into_list()
}

fn offers_for(
  ground: Ground,
  source: OldCourse,
  outlines: [Outline],
  wanted_cm: Int,
) -> List<Offer> {
  claim every found in result {
    is_honest(found, ground, wanted_cm)
      and has_true_exact_spot(found, ground, wanted_cm)
      and (if turns_in_time(ground, found.outline, wanted_cm) { found.past_exact_cm == 0 })
      and found.source == source
      and outlines.has(found.outline)
      and found.course.cm == found.outline.laps * length_of_lap(ground, found.outline)
  }

  claim every outline in outlines {
    if make_offer(ground, source, outline, wanted_cm) is some(made) {
      any found in result {
        found.outline == outline and found.course.cm == made.course.cm
      }
    }
  }

  var offers = List<Offer>()
  for outline in outlines {
    if make_offer(ground, source, outline, wanted_cm) is some(made) { offers.push(made) }
  }

  offers
}

// A course that has no turnaround to trim, or that turns at a nail, may be at most 1% over.
pub fn is_near(cm: Int, wanted_cm: Int) -> Bool { 100 * cm <= 101 * wanted_cm }

// Each variation from this start that's found without the readings is among the offers, if it's
// still a course that's near the distance.
spec fn has_offers_without_readings(
  offers: [Offer],
  ground: Ground,
  without_readings: Ground,
  source: OldCourse,
  start: JunctionId,
  wanted_cm: Int,
) -> Bool {
  opaque

  source.outline.starting_at(start) is some(restarted) and every shape: Outline {
    if is_found_without_readings(shape, ground, without_readings, restarted, wanted_cm)
        and make_offer(ground, source, shape, wanted_cm) is some(made)
        and is_near(made.course.cm, wanted_cm) {
      any found in offers { found.outline == shape }
    }
  }
}

// Uses the first start that gives an offer within the limits, or else the first that gives any.
pub fn reuse(
  ground: Ground,
  without_readings: Ground,
  source: OldCourse,
  request: Request,
  limits: Limits,
) -> Finding {
  claim if result is :offers(offers) {
    every found in offers { answers(found, ground, request) and found.source == source }
  }

  claim if result is :offers(offers) {
    has_offers_without_readings(
      offers,
      ground,
      without_readings,
      source,
      offers[0].outline.start,
      request.wanted_cm,
    )
  }

  claim if result is :offers(offers) { not offers.is_empty() }
  claim (result is :blocked(:misses_start_area))
    == misses(source.outline, ground.town, request.area)
  claim if result is :blocked(:too_long(cm)) { 100 * cm > 101 * request.wanted_cm }

  starts = starts_in(ground.town, request.area, source.outline)
  if starts.is_empty() { return :blocked(:misses_start_area) }

  var is_passable = false, lengths = List<Int>(), over_limits = List<Offer>()
  for start in starts {
    invariant every found in over_limits {
      answers(found, ground, request) and found.source == source
    }

    invariant if not over_limits.is_empty() {
      has_offers_without_readings(
        over_limits,
        ground,
        without_readings,
        source,
        over_limits[0].outline.start,
        request.wanted_cm,
      )
    }

    invariant if over_limits.is_empty() {
      every cm in lengths { 100 * cm > 101 * request.wanted_cm }
    }

    restarted = source.outline.starting_at(start) else continue
    outlines = candidates(ground, without_readings, restarted, request.wanted_cm) else continue
    offers = offers_for(ground, source, outlines, request.wanted_cm)
    near = offers.filter(made => is_near(made.course.cm, request.wanted_cm))
    prove restarted.start == start
    prove every found in near { found.outline.start == start }
    prove every found in near { answers(found, ground, request) and found.source == source }
    prove has_offers_without_readings(
      near, ground, without_readings, source, start, request.wanted_cm,
    )
    if near.any(made => limits.allow(made)) { return :offers(near) }
    if over_limits.is_empty() { over_limits = near }
    is_passable = true
    lengths.append(offers.map(made => made.course.cm))
  }

  if not over_limits.is_empty() { return :offers(over_limits) }
  if lengths.min() is some(cm) { return :blocked(:too_long(cm)) }
  :blocked(if is_passable { :too_short } else { :cut_off })
}

// Keeps to a route that's been begun, and only moves its turnaround. That's done among the closures
// that it was measured for, so today's can't reshape it. Returns none if one of them is on it.
pub fn refit(ground: Ground, source: OldCourse, begun: Underway, request: Request) -> Offer? {
  claim if result is some(made) { answers(made, ground, request) and made.source == source }

  if not request.area.has(ground.town, begun.outline.start) { return none }
  as_begun = Ground { ..ground, closed: Set.of(begun.closed) }
  fitted = try adjust(as_begun, begun.outline, request.wanted_cm)
  made = try make_offer(ground, source, fitted, request.wanted_cm)
  if is_near(made.course.cm, request.wanted_cm) { made } else { none }
}
