// Where the marks' signs stand on the plan, so that they hide neither each other nor the other
// signs.
import ../rules/geometry { Point, degrees_per_radian }
import ../rules/marks { Mark }
import ../rules/milestones { Milestone }
import ../wrenmouth/plan { plan_height, plan_width }

// The room that a sign takes around its middle, in the plan's meters.
pub data Plot { x: Int, y: Int, half_width: Int = 0, half_height: Int = 0 }

fn whole(meters: F64) -> Int { meters.round().to_int() else panic("a plan is finite") }

pub fn plot_around(at: Point, half: Int) -> Plot {
  Plot { x: whole(at.x), y: whole(at.y), half_width: half, half_height: half }
}

spec fn are_apart(one: Plot, other: Plot) -> Bool {
  one.x + one.half_width <= other.x - other.half_width
    or other.x + other.half_width <= one.x - one.half_width
    or one.y + one.half_height <= other.y - other.half_height
    or other.y + other.half_height <= one.y - one.half_height
}

fn Plot.overlaps(self, other: Plot) -> Bool {
  (@x - other.x).abs() < @half_width + other.half_width
    and (@y - other.y).abs() < @half_height + other.half_height
}

fn Plot.is_on_plan(self) -> Bool {
  @half_width <= @x <= plan_width - @half_width and @half_height <= @y <= plan_height - @half_height
}

// A long race has a sign only at every fifth mark, or they'd hide the route.
pub fn sign_gap(cm: Int) -> Int {
  if cm > 12_000_00 { 5 } else { 1 }
}

// A mark, and its spot on the plan.
pub data Pin { mark: Mark, at: Point }

// `home` is where the sign would stand if nothing were in its way.
pub data Signpost { pins: List<Pin>, home: Plot, plot: Plot }

const tags_per_row = 4
const half_tag_height = 34
const border = 8

// A sign has a tag for each of its marks. A mile's is wider, since it names its unit.
pub fn half_tag_width(stone: Milestone) -> Int {
  if stone.unit == :kilometer { 34 } else if stone.number < 10 { 48 } else { 58 }
}

fn half_row_width(row: [Pin]) -> Int { row.sum(pin => half_tag_width(pin.mark.stone)) }

// The middle of each tag, from the middle of the sign.
pub fn Signpost.tag_offsets(self) -> List<(Int, Int)> {
  rows = @pins.chunks(tags_per_row).list()
  var offsets = List<(Int, Int)>()
  for down, row in rows {
    for across in 0..row.size {
      x = half_row_width(row[..across]) - half_row_width(row[across + 1..])
      offsets.push((x, (2 * down + 1 - rows.size) * half_tag_height))
    }
  }

  offsets
}

fn home_for(pins: [Pin]) -> Plot {
  rows = pins.chunks(tags_per_row).list()
  edge = if pins.size > 1 { border } else { 0 }
  Plot {
    x: whole(pins.sum(pin => pin.at.x) / F64(pins.size)),
    y: whole(pins.sum(pin => pin.at.y) / F64(pins.size)),
    half_width: (rows.map(half_row_width).max() else 0) + edge,
    half_height: rows.size * half_tag_height + edge,
  }
}

// Looks in wider and wider rings for the nearest room that isn't taken.
fn room_near(home: Plot, taken: [Plot]) -> Plot {
  claim every other in taken { are_apart(result, other) }

  for meters in 0..plan_width by 10 {
    for degrees in 0..360 by 30 {
      radians = F64(degrees) / degrees_per_radian
      (east, north) = (whole(F64(meters) * radians.sin()), whole(F64(meters) * radians.cos()))
      plot = Plot { ..home, x: home.x + east, y: home.y - north }
      if plot.is_on_plan() and not taken.any(other => plot.overlaps(other)) { return plot }
    }
  }

  panic("a course's signs leave most of the plan free")
}

fn signpost_for(pins: [Pin], taken: [Plot]) -> Signpost {
  claim every stone: Milestone { times_named(stone, result.pins) == times_named(stone, pins) }
  claim every other in taken { are_apart(result.plot, other) }

  home = home_for(pins)
  Signpost {
    pins: pins.sorted_by(pin => pin.mark.stone.run_cm),
    home,
    plot: room_near(home, taken),
  }
}

fn Signpost.meets(self, other: Signpost) -> Bool {
  @plot.overlaps(other.plot) or @home.overlaps(other.home)
}

spec fn times_named(stone: Milestone, pins: [Pin]) -> Int {
  pins.count(pin => pin.mark.stone == stone)
}

// Signs that would overlap become one, which is larger and so may take in others.
pub fn signposts_for(pins: [Pin], taken: [Plot]) -> List<Signpost> {
  claim every stone: Milestone {
    result.sum(post => times_named(stone, post.pins)) == times_named(stone, pins)
  }

  claim every post in result {
    every other in taken { are_apart(post.plot, other) }
  }

  claim every later in 0..result.size {
    every earlier in 0..later { are_apart(result[earlier].plot, result[later].plot) }
  }

  var posts = List<Signpost>()
  for done, pin in pins {
    invariant every stone: Milestone {
      posts.sum(post => times_named(stone, post.pins)) == times_named(stone, pins[..done])
    }

    var post = signpost_for([pin], taken)
    while posts.find_where(other => post.meets(other)) is some(at) {
      invariant every stone: Milestone {
        posts.sum(other => times_named(stone, other.pins)) + times_named(stone, post.pins)
          == times_named(stone, pins[..done + 1])
      }

      post = signpost_for(posts.remove(at).pins + post.pins, taken)
    }

    posts.push(post)
  }

  posts
}
