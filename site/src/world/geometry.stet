// Positions and shapes on the map, in its units.
import math { tau }
import random { Rng }
import vectors { Vec2, vec2 }
import ../rules/grid

pub type Position = Vec2<F64>

pub const width = F64(grid.width)
pub const height = F64(grid.height)

pub fn between(edit rng: Rng, low: F64, high: F64) -> F64 { low + (high - low) * rng.float() }

pub fn any_angle(edit rng: Rng) -> F64 { rng.float() * tau }

pub fn anywhere(edit rng: Rng) -> Position { vec2(rng.float() * width, rng.float() * height) }

pub fn heading(angle: F64) -> Position { vec2(angle.cos(), angle.sin()) }

pub fn partway(from: Position, to: Position, share: F64) -> Position {
  from + (to - from).scale(share)
}

// The corners go clockwise on the screen.
pub fn rectangle(center: Position, across: F64, down: F64, angle: F64) -> List<Position> {
  right = heading(angle).scale(across / 2.0)
  below = heading(angle + tau / 4.0).scale(down / 2.0)
  [center - right - below, center + right - below, center + right + below, center - right + below]
}

// This is for a convex shape whose corners go clockwise, as a rectangle's do.
pub fn holds(corners: [Position], x: F64, y: F64) -> Bool {
  for i, from in corners {
    to = corners[(i + 1) % corners.size]
    if (to.x - from.x) * (y - from.y) < (to.y - from.y) * (x - from.x) { return false }
  }

  true
}

pub fn distance_to(points: [Position], x: F64, y: F64) -> F64 {
  var least = F64.infinity()
  for point in points {
    (across, down) = (point.x - x, point.y - y)
    least = min(least, across * across + down * down)
  }

  least.sqrt()
}

test "a tilted square holds its middle, but not the corners that it turned away from" {
  square = rectangle(vec2(0.0, 0.0), 20.0, 20.0, tau / 8.0)
  expect holds(square, 0.0, 0.0) and holds(square, 13.0, 0.0)
  expect not holds(square, 9.0, 9.0) and not holds(square, 0.0, -15.0)
}
