import ../rules/bucket { reaches_of }
import ../rules/watershed { Level, RiverNumber, Watershed }

test "every stream winds from its mouth to its head, and stays on the sheet" (
  number: RiverNumber,
  level: Level,
) {
  whole_river = Watershed(number, level).quest.river
  paper = Sheet(whole_river, level.radius)
  for reach in reaches_of(whole_river) {
    course = paper.course(reach, 0.0)
    expect (course[0] - paper.place(reach.mouth)).length() < 1e-6
    expect (course[course.size - 1] - paper.place(reach.head)).length() < 1e-6
    edge = width_of(reach) / 2.0
    expect course.all(at => edge < at.x < side - edge and edge < at.y < side - edge)
  }
}

// Whether c and d are on opposite sides of the line through a and b.
fn straddles(a: Point, b: Point, c: Point, d: Point) -> Bool {
  (b - a).cross(c - a) * (b - a).cross(d - a) < -1e-6
}

fn crosses(one: [Point], other: [Point]) -> Bool {
  for i in 1..one.size {
    for j in 1..other.size {
      (a, b, c, d) = (one[i - 1], one[i], other[j - 1], other[j])
      if straddles(a, b, c, d) and straddles(c, d, a, b) { return true }
    }
  }

  false
}

test "the two halves of great river 154 don't cross on the map" {
  whole_river = Watershed(154, :great).quest.river
  paper = Sheet(whole_river, Level.great.radius)
  :fork(left, right) = whole_river.source else panic("the river has no fork")
  for one in reaches_of(left) {
    for other in reaches_of(right) {
      expect not crosses(paper.course(one, 0.0), paper.course(other, 0.0))
    }
  }
}

// The names of any two reaches that cross as they're drawn, or that touch with no fork in common.
fn false_junction(number: RiverNumber, level: Level) -> Text? {
  whole_river = Watershed(number, level).quest.river
  paper = Sheet(whole_river, level.radius)
  reaches = reaches_of(whole_river)
  courses = reaches.map(reach => paper.course(reach, 0.0))
  widths = reaches.map(reach => width_of(reach))
  for i, one in reaches {
    for j, other in reaches[..i] {
      share_a_fork = one.mouth == other.mouth or one.mouth == other.head
      banks = (widths[i] + widths[j]) / 2.0
      touch = courses[i].any(a => courses[j].any(b => (a - b).length() < banks))
      if crosses(courses[i], courses[j]) or (touch and not share_a_fork) {
        return "{one.name} and {other.name}"
      }
    }
  }

  none
}

test "as they're drawn, streams meet at their forks and nowhere else" (
  number: RiverNumber,
  level: Level,
) {
  set_time_limit(2m)
  expect false_junction(number, level) is none
}
