import ./pumps { max_amines }

// One number for each amine, in the layout's order, such as its feed rate or its concentration.
pub data Blend { parts: [F64; max_amines] }
pub Blend is vector

pub fn Blend.uniform(part: F64) -> Blend { Blend { parts: [part; max_amines] } }

// The places past the last amine hold zero.
pub fn Blend.of(parts: [F64]) -> Blend {
  require parts.size <= max_amines

  var blend = Blend.uniform(0.0)
  for amine, part in parts { blend.parts[amine] = part }
  blend
}

pub fn Blend.of_ints(parts: [Int]) -> Blend { Blend.of(parts.map(part => F64(part))) }

pub fn Blend.times(self, other: Blend) -> Blend {
  var product = self
  for amine in 0..max_amines { product.parts[amine] *= other.parts[amine] }
  product
}

pub fn Blend.over(self, other: Blend) -> Blend {
  var quotient = self
  for amine in 0..max_amines { quotient.parts[amine] /= other.parts[amine] }
  quotient
}

pub fn Blend.total(self) -> F64 { @parts.sum() }
