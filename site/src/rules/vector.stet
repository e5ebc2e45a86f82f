// A place or a direction on the oil, in millimeters from the middle of the pan.
pub data Vector { x: F64 = 0.0, y: F64 = 0.0 }
pub Vector is vector

pub fn Vector.polar(length: F64, angle: F64) -> Vector {
  Vector { x: length * angle.cos(), y: length * angle.sin() }
}

pub fn Vector.length(self) -> F64 { (@x * @x + @y * @y).sqrt() }

pub fn Vector.angle(self) -> F64 { @y.atan2(@x) }

pub fn Vector.distance_to(self, other: Vector) -> F64 { (other - self).length() }

pub fn Vector.dot(self, other: Vector) -> F64 { @x * other.x + @y * other.y }

pub fn Vector.cross(self, other: Vector) -> F64 { @x * other.y - @y * other.x }

pub fn Vector.toward(self, other: Vector, share: F64) -> Vector { self + (other - self) * share }

// The nearest place on the straight line between two others.
pub fn Vector.nearest_on(self, from: Vector, to: Vector) -> Vector {
  run = to - from
  share = if from == to { 0.0 } else { (self - from).dot(run) / run.dot(run) }
  from + run * share.clamp(0.0, 1.0)
}

pub fn Vector.no_longer_than(self, limit: F64) -> Vector {
  length = @length()
  if length > limit { self * (limit / length) } else { self }
}
