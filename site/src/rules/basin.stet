// The land that a reach drains. Each branch gets its own part of it, so no two streams cross.
import math { pi, tau }
import ./point { Point }

// A convex shape. Its rim runs counterclockwise from the outlet, and y points inland.
pub type Basin { pub readonly outlet: Point, rim: List<Point> }

// A round basin whose outlet is at the origin.
pub fn Basin.new(radius: F64) -> Basin {
  corners = 24
  rim = List.filled_by(corners - 1, i => {
    angle = tau * F64(i + 1) / F64(corners) - pi / 2.0
    Point { x: angle.cos(), y: 1.0 + angle.sin() } * radius
  })

  Basin { outlet: Point {}, rim }
}

pub fn Basin.area(self) -> F64 {
  var total = 0.0
  for i in 1..@rim.size { total += @wedge(i) }
  total
}

// The area between the outlet and the edge that ends at corner i.
fn Basin.wedge(self, i: Int) -> F64 { (@rim[i - 1] - @outlet).cross(@rim[i] - @outlet) / 2.0 }

// Cuts the basin along a line from its outlet, and returns the left and right parts. Both drain to
// the point that's the fraction `along` up that line.
pub fn Basin.divide(self, right_share: F64, along: F64) -> (Basin, Basin) {
  var wanted = @area() * right_share, i = 1
  while i < @rim.size - 1 and @wedge(i) < wanted {
    wanted -= @wedge(i)
    i += 1
  }

  cut = @rim[i - 1].toward(@rim[i], wanted / @wedge(i))
  fork = @outlet.toward(cut, along)
  left = Basin { outlet: fork, rim: [cut] + @rim[i..] + [@outlet] }
  right = Basin { outlet: fork, rim: [@outlet] + @rim[..i] + [cut] }
  (left, right)
}

// Gives up the land that's downstream of the outlet, so that no branch turns back toward the sea.
pub fn Basin.upstream_part(self, upstream: Point) -> Basin {
  var rim = List<Point>()
  for i, corner in @rim {
    height = (corner - @outlet).dot(upstream)
    if i > 0 {
      before = (@rim[i - 1] - @outlet).dot(upstream)
      if before * height < 0.0 {
        rim.push(@rim[i - 1].toward(corner, before / (before - height)))
      }
    }

    if height >= 0.0 { rim.push(corner) }
  }

  Basin { outlet: @outlet, rim }
}

test "the parts of a basin have the areas that were asked for" {
  whole = Basin(10.0)
  (left, right) = whole.divide(0.25, 0.3)
  expect right.area().is_near(whole.area() * 0.25, 1e-9)
  expect left.area().is_near(whole.area() * 0.75, 1e-9)
}

test "a fork at the center leaves each branch a quarter" {
  (left, _) = Basin(10.0).divide(0.5, 0.5)
  expect left.upstream_part(Point { y: 1.0 }).area().is_near(Basin(10.0).area() / 4.0, 1e-6)
}
