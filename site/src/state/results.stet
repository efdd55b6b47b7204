// The search's results, which follow the race and the files, and which of them is being looked at.
import ../rules/ground { Ground }
import ../rules/offer { Offer }
import ../search/verdict { Verdicts, judge }
import ../wrenmouth/archive
import ../wrenmouth/plan { wrenmouth }
import ./race

pub live streets = Ground { town: wrenmouth, survey: archive.survey, closed: race.closed }

pub live verdicts = match race.request {
  some(request) => judge(@streets, archive.courses, request, race.limits, none)
  none => Verdicts {}
}

// A finalist is known by its old course, so it stays chosen while closures reshape it.
var chosen_name = ""

pub live chosen: Offer? = @verdicts.finalists.min_by(made => made.source.name != @chosen_name)

pub fn choose(name: Str) { @chosen_name = name }
