// Points and angles on the slab. Lengths are in centimeters, and y points down the screen. Angles
// are in degrees, clockwise from the x axis, so a positive turn is a turn to the right.

pub data Point { x: F64, y: F64 }
pub Point is vector

pub fn Point.length(self) -> F64 { @x.hypot(@y) }
pub fn Point.angle(self) -> F64 { @y.atan2(@x).to_degrees() }

// The point that's one centimeter from the origin at this angle.
pub fn toward(angle: F64) -> Point {
  Point { x: angle.to_radians().cos(), y: angle.to_radians().sin() }
}

// The shortest turn from one angle to another, from -180 to 180.
pub fn turn_between(from: F64, to: F64) -> F64 { (to - from + 180.0).floor_mod(360.0) - 180.0 }

// Where something is, and which way it faces.
pub data Place { point: Point, angle: F64 }

pub fn Place.offset(self, ahead: F64, right: F64) -> Point {
  @point + toward(@angle) * ahead + toward(@angle + 90.0) * right
}

expect turn_between(350.0, 10.0) == 20.0
expect turn_between(10.0, 350.0) == -20.0
