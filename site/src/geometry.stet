// Small helpers for placing and moving things in a picture.

pub data Point { x: F64 = 0.0, y: F64 = 0.0 }
pub Point is vector

pub fn Point.toward(self, other: Point, part: F64) -> Point { self + (other - self) * part }

pub fn mix(from: F64, to: F64, part: F64) -> F64 { from + (to - from) * part }

// Rises smoothly from 0 at `start` to 1 at `end`.
pub fn ease(now: F64, start: F64, end: F64) -> F64 {
  part = ((now - start) / (end - start)).clamp(0.0, 1.0)
  part * part * (3.0 - 2.0 * part)
}

// A number from 0 to 1 that looks random, but is the same in every frame. Each `salt` gives
// another.
pub fn scatter(index: Int, salt: Int) -> F64 {
  ((F64(index) * 12.9898 + F64(salt) * 78.233).sin() * 43758.5453).floor_mod(1.0)
}
