// Points and angles in the garden. As on a canvas, y grows downward and angles turn clockwise.
import math { pi, tau }
import vectors

pub type Point = vectors.Vec2<F64>

pub const origin = point(0, 0)

pub fn point(x: F64, y: F64) -> Point { vectors.vec2(x, y) }

pub fn direction(angle: F64) -> Point { point(angle.cos(), angle.sin()) }

pub fn distance(a: Point, b: Point) -> F64 { (a - b).length() }

// The shorter way round from one angle to another, between -pi and pi.
pub fn turn_between(from: F64, to: F64) -> F64 { (to - from + pi).floor_mod(tau) - pi }

pub fn limited(vector: Point, longest: F64) -> Point {
  length = vector.length()
  if length > longest { vector * (longest / length) } else { vector }
}

pub fn mix(from: F64, to: F64, share: F64) -> F64 { from + (to - from) * share }

// Rises smoothly from 0 to 1 as `value` goes from `start` to `end`, whichever of them is larger.
pub fn ramp(value: F64, start: F64, end: F64) -> F64 {
  share = ((value - start) / (end - start)).clamp(0.0, 1.0)
  share * share * (3.0 - 2.0 * share)
}

// The share of a gap that closes in this time. It comes out the same however the time is divided.
pub fn catch_up(rate: F64, seconds: F64) -> F64 { 1.0 - (-rate * seconds).exp() }

expect turn_between(0.1, tau - 0.1).is_near(-0.2, 1e-9)
expect limited(point(6, 8), 5) == point(3, 4)
expect ramp(15, 20, 10) == 0.5 and ramp(0, 20, 10) == 1.0
