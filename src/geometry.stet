// Lengths are whole hundredths of a millimetre, so an outline is exactly what was weighed.
pub const mm = 100

pub type Length = Int where it >= 0

// y grows downward, as it does in an SVG.
pub data Point { x: Int, y: Int }

pub fn Point.plus(self, other: Point) -> Point { Point { x: @x + other.x, y: @y + other.y } }

pub fn circle_area(radius: Int) -> Int { radius * radius * 31_416 / 10_000 }

pub const hole_radius = 1 * mm
pub const hole_area = circle_area(hole_radius)

// The sines of 0 to 90 degrees in eight steps, in ten-thousandths.
const sines = [0, 1951, 3827, 5556, 7071, 8315, 9239, 9808, 10_000]

// Returns points from (0, radius) to (radius, 0).
pub fn quarter_circle(radius: Length) -> List<Point> {
  claim every point in result { 0 <= point.x <= radius and 0 <= point.y <= radius }

  List.filled_by(9, i => Point { x: radius * sines[i] / 10_000, y: radius * sines[8 - i] / 10_000 })
}

// Returns a clockwise outline, with the middle of its top edge at (0, 0).
pub fn rounded_rectangle(half_width: Int, height: Int, radius: Length) -> List<Point> {
  require radius <= half_width and radius <= height
  claim every point in result { point.x.abs() <= half_width and 0 <= point.y <= height }

  corner = quarter_circle(radius)
  inner = half_width - radius
  right = corner.map(p => Point { x: inner + p.x, y: radius - p.y })
    + corner.reversed().map(p => Point { x: inner + p.x, y: height - radius + p.y })
  var outline = right + right.reversed().map(p => Point { x: -p.x, y: p.y })
  prove every p in outline { p.x.abs() <= half_width and 0 <= p.y <= height }
  outline.dedup()
  if inner == 0 { _ = outline.pop() }  // With no top edge, the last point repeats the first.
  outline
}

// Returns the area inside a clockwise outline.
pub fn area(outline: [Point]) -> Int {
  var doubled = 0
  for i, point in outline {
    next = outline[(i + 1) % outline.size]
    doubled += (point.x - next.x) * (point.y + next.y)
  }

  doubled / 2
}

expect area(rounded_rectangle(20, 30, 0)) == 1200

test "a rectangle that's all corners is nearly a circle" {
  expect 3_100_000 < area(rounded_rectangle(1000, 2000, 1000)) < 3_141_593
}

pub data Bounds { left: Int, top: Int, right: Int, bottom: Int }

pub fn Bounds.width(self) -> Int { @right - @left }

pub fn Bounds.height(self) -> Int { @bottom - @top }

pub fn Bounds.moved(self, by: Point) -> Bounds {
  Bounds { left: @left + by.x, top: @top + by.y, right: @right + by.x, bottom: @bottom + by.y }
}

pub fn Bounds.contains(self, inner: Bounds) -> Bool {
  @left <= inner.left and @top <= inner.top and inner.right <= @right and inner.bottom <= @bottom
}

pub spec fn encloses(box: Bounds, points: [Point]) -> Bool {
  every point in points {
    box.left <= point.x <= box.right and box.top <= point.y <= box.bottom
  }
}

pub fn bounds(points: [Point]) -> Bounds {
  claim encloses(result, points)

  var box = Bounds { left: points[0].x, top: points[0].y, right: points[0].x, bottom: points[0].y }
  for point in points {
    box.left = min(box.left, point.x)
    box.top = min(box.top, point.y)
    box.right = max(box.right, point.x)
    box.bottom = max(box.bottom, point.y)
  }

  box
}

expect bounds(rounded_rectangle(20, 30, 5)) == Bounds { left: -20, top: 0, right: 20, bottom: 30 }
