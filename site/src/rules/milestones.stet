// Which kilometer and mile marks a race has, whatever its course.
import json { Json }

pub table MarkUnit | label: Str | mm: Int {
  kilometer        | "Km"       | 1_000_000
  mile             | "Mile"     | 1_609_344
}

// The marks that the measurer wants.
pub table Marking | label: Str {
  kilometers      | "Kilometers"
  miles           | "Miles"
  both            | "Both"
}

pub Marking is Json

// `run_cm` is how far the runners have come from the start, counting through the laps.
pub data Milestone { unit: MarkUnit, number: Int, run_cm: Int }

// Such as "Mile 2".
pub fn Milestone.name(self) -> Text { "{@unit.label} {@number}" }

spec fn is_whole_unit(stone: Milestone) -> Bool {
  stone.number >= 1 and match stone.unit {
    :kilometer => stone.run_cm == stone.number * 1000_00
    :mile => 10 * (stone.run_cm - 1) < stone.number * 1609_344 <= 10 * stone.run_cm
  }
}

// It's of a kind that was chosen, and comes before the finish.
pub spec fn is_wanted(stone: Milestone, marking: Marking, wanted_cm: Int) -> Bool {
  is_whole_unit(stone) and stone.run_cm < wanted_cm and match marking {
    :kilometers => stone.unit == :kilometer
    :miles => stone.unit == :mile
    :both => true
  }
}

fn every_whole(unit: MarkUnit, wanted_cm: Int) -> List<Milestone> {
  claim every stone: Milestone {
    is_due = stone.unit == unit and is_whole_unit(stone) and stone.run_cm < wanted_cm
    result.count(other => other == stone) == if is_due { 1 } else { 0 }
  }

  var found = List<Milestone>()
  loop {
    number = found.size + 1
    run_cm = (number * unit.mm).ceil_div(10)
    if run_cm >= wanted_cm { return found }
    found.push(Milestone { unit, number, run_cm })
  }
}

pub fn milestones_for(marking: Marking, wanted_cm: Int) -> List<Milestone> {
  // Each that's wanted is there once, and no other is.
  claim every stone: Milestone {
    result.count(other => other == stone)
      == if is_wanted(stone, marking, wanted_cm) { 1 } else { 0 }
  }

  claim every i in 1..result.size { result[i - 1].run_cm <= result[i].run_cm }

  var found = List<Milestone>()
  if marking != :miles { found.append(every_whole(:kilometer, wanted_cm)) }
  if marking != :kilometers { found.append(every_whole(:mile, wanted_cm)) }
  found.sort_by(stone => stone.run_cm)
  found
}
