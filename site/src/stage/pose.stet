// Where the paper crane lies on the screen, and how a hand moves it.

// The stage's own size. The crane is magnified to suit it, so a pose outlasts a change of scale.
pub const width = 1000.0
pub const height = 560.0

pub data Point { x: F64, y: F64 }

// Angles are in degrees, clockwise from the right.
pub data Pose { pin: Point = Point { x: 360.0, y: 320.0 }, arm: F64 = 344.0, base: F64 = 0.0 }

pub type Handle = arm | base

// A drag under way. It's worked out afresh from its start at each move, so nothing jumps or drifts.
pub data Grip { handle: Handle, pointer: Int, from: Point, pose: Pose }

pub fn Pose.swung(self, degrees: F64) -> Pose {
  Pose { ..self, arm: (@arm + degrees).floor_mod(360.0) }
}

fn Pose.bearing(self, to: Point) -> F64 { (to.y - @pin.y).atan2(to.x - @pin.x).to_degrees() }

pub fn Grip.dragged(self, to: Point) -> Pose {
  if @handle == :arm { return @pose.swung(@pose.bearing(to) - @pose.bearing(@from)) }
  x = (@pose.pin.x + to.x - @from.x).clamp(0.0, width)
  y = (@pose.pin.y + to.y - @from.y).clamp(0.0, height)
  Pose { ..@pose, pin: Point { x, y } }
}

test "the base can't be dragged out of sight" {
  grip = Grip { handle: :base, pointer: 1, from: Point { x: 350.0, y: 300.0 }, pose: Pose {} }
  expect grip.dragged(Point { x: -500.0, y: 9000.0 }).pin == Point { x: 0.0, y: height }
}
