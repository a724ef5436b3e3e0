// A place or a velocity on the ground, in meters. x runs to the right from the middle of the trail,
// and y runs along it.
pub data Vector { x: F64 = 0.0, y: F64 = 0.0 }
pub Vector is vector

pub fn Vector.length(self) -> F64 { (@x * @x + @y * @y).sqrt() }

// One meter to the right of a heading, which is in radians clockwise from straight ahead.
pub fn rightward_of(heading: F64) -> Vector { Vector { x: heading.cos(), y: -heading.sin() } }
