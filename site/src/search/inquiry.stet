// All that the old courses are judged by.
import ../rules/ground { Ground, Survey }
import ../rules/notebook { Notebook, Underway }
import ../rules/offer { Offer, OldCourse, Request }
import ../rules/shortlist { Limits, is_within }
import ./search { answers_within }

pub data Inquiry {
  ground: read Ground,
  // The same ground as it was before the measurer added to its figures.
  without_readings: Ground,
  request: Request,
  limits: Limits,
  leeway_cm: Int,
  filed: [OldCourse],
  underway: [Underway],
}

// `on_file` has the figures that came with the page.
pub fn Inquiry.new(
  ground: Ground,
  on_file: Survey,
  notes: Notebook,
  request: Request,
  limits: Limits = Limits {},
  leeway_cm: Int = 0,
) -> Inquiry {
  claim identical(result.ground, ground)
  claim identical(result.without_readings, Ground { ..ground, survey: on_file })
  claim (result.request, result.limits, result.leeway_cm) == (request, limits, leeway_cm)
  claim result.filed == notes.courses and result.underway == notes.underway

  Inquiry {
    ground,
    without_readings: Ground { ..ground, survey: on_file },
    request,
    limits,
    leeway_cm,
    filed: notes.courses,
    underway: notes.underway,
  }
}

pub fn Inquiry.underway_for(self, source: OldCourse) -> Underway? {
  @underway.first_where(begun => begun.is_for(source.name, @request.wanted_cm))
}

// The offer keeps every rule, and is within the start area, the leeway and the limits.
pub spec fn is_answer(inquiry: Inquiry, made: Offer) -> Bool {
  answers_within(made, inquiry.ground, inquiry.request, inquiry.leeway_cm)
    and is_within(inquiry.limits, made)
}
