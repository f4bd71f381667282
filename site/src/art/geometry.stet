// The artwork's coordinates are millimeters of paper, from the pin.

pub data Rect { x: F64, y: F64, width: F64, height: F64 }

// A rectangle that's centered on the horizontal line through the pin.
pub fn Rect.on_axis(left: F64, right: F64, half_height: F64) -> Rect {
  Rect { x: left, y: -half_height, width: right - left, height: 2.0 * half_height }
}

pub fn Rect.right(self) -> F64 { @x + @width }
pub fn Rect.bottom(self) -> F64 { @y + @height }

pub fn Rect.grown(self, by: F64) -> Rect {
  Rect { x: @x - by, y: @y - by, width: @width + 2.0 * by, height: @height + 2.0 * by }
}

pub fn Rect.path(self) -> Text { "M{@x} {@y}h{@width}v{@height}h{-@width}z" }

pub fn disc_path(radius: F64) -> Text {
  "M{radius} 0A{radius} {radius} 0 0 0 {-radius} 0A{radius} {radius} 0 0 0 {radius} 0z"
}

// Where a circle around the pin crosses the line at height `y`, or 0 if it's too small to.
pub fn x_on_circle(radius: F64, y: F64) -> F64 { max(radius * radius - y * y, 0.0).sqrt() }

expect x_on_circle(5.0, -3.0) == 4.0 and x_on_circle(2.0, 3.0) == 0.0
