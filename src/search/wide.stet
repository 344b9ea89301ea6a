import big { Integer }
import ../pumps { max_amines }
import ../rules { Weights }
import ./vector { Vector }

// A whole number of any size for each pump.
pub data Wide { parts: List<Integer> } where parts.size == max_amines

pub fn Wide.of(parts: [Int]) -> Wide { Wide { parts: parts.map(part => Integer.from_int(part)) } }

pub fn Wide.weighed(self, weights: Weights) -> Integer {
  var sum = Integer.from_int(0)
  for pump, part in @parts {
    if weights[pump] != 0 and not part.is_zero() { sum = sum.add(part.mul_int(weights[pump])) }
  }

  sum
}

// Becomes (self * times - other * other_times) / divisor, which has to leave no remainder.
pub fn Wide.combine(
  edit self,
  times: Integer,
  other: Wide,
  other_times: Integer,
  divisor: Integer,
) {
  for pump in 0..max_amines {
    if @parts[pump].is_zero() and other.parts[pump].is_zero() { continue }

    difference = @parts[pump].mul(times).sub(other.parts[pump].mul(other_times))
    @parts[pump] = (difference.div_rem_truncated(divisor) else panic("it isn't zero")).quotient
  }
}

// Each part over the divisor, as nearly as floats can give it.
pub fn Wide.over(self, divisor: Integer) -> Vector {
  var floats = vector.zero
  for pump, part in @parts { floats.parts[pump] = nearest_float(part) }
  floats / nearest_float(divisor)
}

fn nearest_float(number: Integer) -> F64 {
  number.to_float() else panic("it's only as large as a product of a few Ints")
}
