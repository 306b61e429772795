// Reads the ending's map back from its pixels.
import test_tabs { BoundingBox, BrowserTab, css, wait }
import ../color { Color, rgb }
import ../rules/bucket { Bucket, reaches_of }
import ../rules/river { Side }
import ../steps { at_ending_after_detour, at_first_fork, swim }

with test_tabs

// `zoom` is how many of the screen's pixels there are to one of the sheet's.
data DrawnMap { tab: BrowserTab, paper: Sheet, zoom: F64 }

fn DrawnMap.new(tab: BrowserTab, world: Watershed) -> DrawnMap {
  DrawnMap {
    tab,
    paper: Sheet(world.quest.river, world.level.radius),
    zoom: tab.bounding_box(css(".chart")).width / sheet.side,
  }
}

// The colors along the middle third of a reach, this many pixels to its right. That's clear of the
// streams that meet it.
fn DrawnMap.colors_along(self, reach: Reach, offset: F64, stride: Int) -> List<Color> {
  course = @paper.course(reach, offset)
  var found = List<Color>()
  for i in course.size / 3..2 * course.size / 3 by stride {
    pixel = @tab.color_at(css(".chart"), course[i].x * @zoom, course[i].y * @zoom)
    found.push(rgb(pixel.r, pixel.g, pixel.b))
  }

  found
}

fn distance(a: Color, b: Color) -> F64 { (a.r - b.r).abs() + (a.g - b.g).abs() + (a.b - b.b).abs() }

// The flavor that a pixel looks most like, or none if it looks more like bare land.
fn flavor_of(pixel: Color) -> Flavor? {
  nearest = try Flavor.all.min_by(flavor => distance(pixel, color.of_flavor(flavor)))
  if distance(pixel, sheet.night) < distance(pixel, color.of_flavor(nearest)) { return none }
  nearest
}

// Looks a pixel inside each edge of each stripe that's wide enough. Edges are smoothed, and a label
// may cross a stream, so it goes by what most of the stripe looks like.
fn DrawnMap.shows_stream(self, reach: Reach) -> Bool {
  // Each stripe is painted a little over the one before, so all the edges show further left.
  overlap = 0.3
  var edge = -width_of(reach) / 2.0 - overlap, stripes_seen = 0
  for i, percent in Bucket(reach, :dry).percents {
    (from, to) = (edge, edge + width_of(reach) * percent / 100.0)
    edge = to
    if to - from < 2.0 { continue }
    for offset in [from + 1.0, to - 1.0] {
      colors = @colors_along(reach, offset, 2)
      if 2 * colors.count(pixel => flavor_of(pixel) == Flavor.all[i]) <= colors.size {
        return false
      }
    }

    stripes_seen += 1
  }

  stripes_seen > 0
}

// Her first trail runs 14 pixels from the bank: up the right side, and back down the left.
fn DrawnMap.shows_trail(self, reach: Reach, bank: Side) -> Bool {
  gap = width_of(reach) / 2.0 + 14.0
  @colors_along(reach, if bank == :right { gap } else { -gap }, 1).has(rgb(96, 205, 255))
}

test "the map has every stream in its own taste, and a trail for each way that she swam it" {
  set_time_limit(4m)
  tab = at_ending_after_detour()
  wait(8s)
  map = DrawnMap(tab, Watershed(1, :small))
  whole_river = Watershed(1, :small).quest.river
  detour: List<List<Side>> = [[:right], [:right, :right]]
  homeward: List<List<Side>> = [[], [:left], [:left, :right], [:left, :right, :left]]
  expect reaches_of(whole_river).size == 17
  for reach in reaches_of(whole_river) {
    is_on_detour = detour.any(turns => whole_river.at(turns) == reach)
    is_homeward = homeward.any(turns => whole_river.at(turns) == reach)
    expect map.shows_stream(reach)
    expect map.shows_trail(reach, :right) == (is_on_detour or is_homeward)
    expect map.shows_trail(reach, :left) == is_on_detour

    // A number's dot is on each fork that she reached.
    head = map.paper.place(reach.head) * map.zoom
    pixel = tab.color_at(css(".chart"), head.x, head.y)
    is_numbered = reach.source is :fork(_, _) and (is_on_detour or is_homeward)
    expect ((pixel.r, pixel.g, pixel.b) == (200, 236, 255)) == is_numbered
  }
}

test "a great river's map has every stream too, and at once for someone who wants less motion" {
  set_time_limit(4m)
  quest = Watershed(1, :great).quest
  tab = at_first_fork(level: "great")
  tab.set_reduced_motion(true)
  for side in quest.way_home { swim(tab, ["Swim up {side.name}"]) }
  wait(5s)
  map = DrawnMap(tab, Watershed(1, :great))
  reaches = reaches_of(quest.river)
  expect reaches.size == 67
  expect reaches.filter(reach => not map.shows_stream(reach)).map(reach => reach.name) == []
}

// The part of the window in which the letters of "The sea" are, going by their pixels.
fn sea_letters(tab: BrowserTab) -> BoundingBox {
  map = tab.bounding_box(css(".chart"))
  var left = map.width, right = 0.0, top = map.height, bottom = 0.0
  for across in -30..=30 {
    for up in 2..=18 by 2 {
      (x, y) = (0.66 * map.width + F64(across), map.height - F64(up))
      if tab.color_at(css(".chart"), x, y).r < 120 { continue }
      (left, right, top, bottom) = (min(left, x), max(right, x), min(top, y), max(bottom, y))
    }
  }

  BoundingBox { x: map.x + left, y: map.y + top, width: right - left, height: bottom - top }
}

test "on a phone, the names grow, and the zoom buttons are off the sea's" {
  set_time_limit(4m)
  tab = at_first_fork(level: "great", number: 2024)
  tab.set_reduced_motion(true)
  for side in Watershed(2024, :great).quest.way_home { swim(tab, ["Swim up {side.name}"]) }
  wait(5s)
  for (width, height) in [(390, 800), (320, 568), (740, 360), (590, 900)] {
    tab.resize(width, height)
    wait(1s)

    // It's about 39 wide in letters of 14 pixels, and 33 in 12. Ungrown, it would be 24 at 390.
    letters = sea_letters(tab)
    buttons = tab.bounding_boxes(css("figure button"))
    expect letters.width > if width == 320 { 31.0 } else { 36.0 }
    expect buttons.size == 3 and not buttons.any(button => button.overlaps(letters))
    expect not tab.overflows_horizontally(css("html"))
  }
}
