import random
import ../wrenmouth/sessions { Session, draw_session }

fn suits_by_readme(session: Session, filed: OldCourse) -> Bool {
  (ground, shape, wanted_cm) = (session.ground(), filed.outline, session.request.wanted_cm)
  made = make_offer(ground, filed, shape, 0) else return false
  cm = made.course.pieces.sum(piece => piece.cm)
  past_cm = (cm - wanted_cm) / (2 * shape.laps)
  is_within_leeway = match shape.turn {
    some(turn) if past_cm > 0 => past_cm <= session.leeway_cm
      and past_cm < turn.cm
      and ground.survey.nails_along(turn.way).has(turn.cm)
    else => true
  }

  made.course.pieces.all(piece => not piece.needs_measuring)
    and wanted_cm <= cm <= wanted_cm * 101 / 100
    and session.request.area.has(ground.town, shape.start)
    and session.limits.allow(made)
    and is_within_leeway
}

// It has its old course's start, streets and laps, and goes no farther.
fn is_along_its_source(made: Offer) -> Bool {
  (now, was) = (made.outline, made.source.outline)
  (now.ways(), now.laps) == (was.ways(), was.laps)
    and (now.turn?.cm else 0) <= (was.turn?.cm else 0)
}

// Returns how many times a filed course suited the race.
fn watch_filed_courses(seed: u32) -> Int {
  var rng = random.new(seed), suited = 0
  var session = draw_session(edit rng), has_strayed = Map<(Text, Int), Bool>()
  for _ in 0..40 {
    (finalists, wanted_cm) = (session.finalists(), session.request.wanted_cm)
    for filed in session.notes.courses {
      if not suits_by_readme(session, filed) or has_strayed.get((filed.name, wanted_cm)) == true {
        continue
      }

      expect finalists.any(made => made.source == filed and made.outline == filed.outline)
      suited += 1
    }

    if finalists.is_empty() or rng.below(5) < 2 {
      session.change_race(edit rng)
      continue
    }

    made = finalists[rng.below(finalists.size)]
    session.file(made)
    if session.measure(made, edit rng) {
      has_strayed[(made.source.name, wanted_cm)] = not is_along_its_source(made)
    }
  }

  suited
}

test "a filed course that suits the race is offered as it was filed" (seed: u32) {
  _ = watch_filed_courses(seed)
}

test "drawn sessions have plenty of filed courses that suit the race" {
  expect List.filled_by(20, seed => watch_filed_courses(u32(seed))).sum() >= 200
}
