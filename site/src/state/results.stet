// The search's results, which follow the race and the files, and which of them is being looked at.
import ../rules/ground { BlockPoint, Ground }
import ../rules/marks { Mark, marks_for }
import ../rules/notebook { Reading, Underway }
import ../rules/offer { Offer }
import ../search/inquiry { Inquiry }
import ../search/verdict { Verdicts, judge }
import ../wrenmouth/archive
import ../wrenmouth/plan { wrenmouth }
import ./cabinet
import ./race

pub live ground = Ground { town: wrenmouth, survey: cabinet.survey, closed: race.closed }

pub live verdicts = match race.request {
  some(request) => judge(
    Inquiry(
      @ground,
      archive.survey,
      cabinet.notes,
      request,
      limits: race.limits,
      leeway_cm: 100 * race.leeway_m,
    ),
    archive.courses,
  )
  none => Verdicts {}
}

// A finalist is known by its old course, so it stays chosen while closures reshape it.
var chosen_name = ""

pub live chosen: Offer? = @verdicts.finalists.min_by(made => made.source.name != @chosen_name)

pub fn choose(name: Str) { @chosen_name = name }

// The marks are worked out after the search, so they have no say in it.
pub fn marks_of(made: Offer) -> List<Mark> {
  request = race.request else return []
  marks_for(@ground, made, race.marking, request.wanted_cm)
}

// Keeps a finalist on the screen, and on the same route, however a measurement reorders the rest.
fn stay_on(made: Offer, new_nail: BlockPoint? = none) -> Underway {
  wanted_cm = race.request?.wanted_cm else panic("an offer answers a request")
  choose(made.source.name)
  Underway(made, @ground, wanted_cm, cabinet.notes.underway, new_nail: new_nail)
}

pub fn record_block(made: Offer, reading: Reading) { cabinet.record_block(reading, stay_on(made)) }

pub fn record_nail(made: Offer, nail: BlockPoint) {
  cabinet.record_nail(nail, stay_on(made, new_nail: nail))
}
