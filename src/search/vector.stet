import ../pumps { max_amines }

// A float for each pump. It's a point that may lie between whole steps, a direction from such a
// point, or the weights that measure along one.
pub data Vector { parts: [F64; max_amines] }
pub Vector is vector

pub const zero = Vector { parts: [0.0; max_amines] }

// The places past the last part hold zero.
pub fn Vector.of(parts: [F64]) -> Vector {
  require parts.size <= max_amines

  var padded = zero
  for pump, part in parts { padded.parts[pump] = part }
  padded
}

pub fn Vector.of_ints(parts: [Int]) -> Vector { Vector.of(parts.map(part => F64(part))) }

// One step of this pump, and none of the others.
pub fn Vector.axis(pump: Int) -> Vector {
  var unit = zero
  unit.parts[pump] = 1.0
  unit
}

pub fn Vector.over(self, other: Vector) -> Vector {
  var quotient = self
  for pump in 0..max_amines { quotient.parts[pump] /= other.parts[pump] }
  quotient
}

pub fn dot(a: Vector, b: Vector) -> F64 {
  var products = a.parts
  for pump in 0..max_amines { products[pump] *= b.parts[pump] }
  products.sum()
}

pub fn Vector.largest_part(self) -> F64 {
  var largest = 0.0
  for part in @parts { largest = max(largest, part.abs()) }
  largest
}
