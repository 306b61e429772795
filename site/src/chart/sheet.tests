import ../rules/bucket { reaches_of }
import ../rules/watershed { Level, RiverNumber, Watershed }

test "every stream winds from its mouth to its head, and stays on the sheet" (
  number: RiverNumber,
  level: Level,
) {
  paper = Sheet { radius: level.radius }
  for reach in reaches_of(Watershed(number, level).quest.river) {
    course = paper.course(reach, 0.0)
    expect (course[0] - paper.place(reach.mouth)).length() < 1e-6
    expect (course[course.size - 1] - paper.place(reach.head)).length() < 1e-6
    edge = width_of(reach) / 2.0
    expect course.all(at => edge < at.x < side - edge and edge < at.y < side - edge)
  }
}
