// Finds the directions in which a shape is thin, among those that whole steps can be counted along.
// It uses the basis reduction of Lenstra, Lenstra and Lovász, in floats. Any direction is safe to
// cut along, so a rounding error here can only make the search slower.

import ../pumps { max_amines }
import ./vector { Vector, dot }

// Rounding can make the method go round in circles.
const max_rounds = 1000

// `weights` has a whole number for each pump. `extent` is how far each of the shape's spans reaches
// along them.
type Direction { weights: Vector, extent: Vector }

// The shape reaches from a corner along each of `spans`. Returns weights for the pumps, with those
// whose total varies least over the shape first.
pub fn thin_directions(spans: [Vector]) -> List<Vector> {
  var directions = List.filled_by(max_amines, pump => Direction {
    weights: Vector.axis(pump),
    extent: Vector.of(spans.map(span => span.parts[pump])),
  })

  // The part of each settled direction's extent that's at right angles to all those before it.
  var settled = List<Vector>()
  for _ in 0..max_rounds {
    at = settled.size
    if at == max_amines { break }

    for earlier in reverse 0..at {
      times = share(directions[at].extent, settled[earlier]).round()
      directions[at].weights -= directions[earlier].weights * times
      directions[at].extent -= directions[earlier].extent * times
    }

    // A direction that adds much less than the one before it goes ahead of that one.
    extent = directions[at].extent
    if at > 0 and square(apart(extent, settled[..at - 1])) < 0.75 * square(settled[at - 1]) {
      directions.swap(at - 1, at)
      _ = settled.pop()
    } else {
      settled.push(apart(extent, settled))
    }
  }

  directions.map(direction => direction.weights)
}

fn apart(extent: Vector, others: [Vector]) -> Vector {
  var rest = extent
  for other in others { rest -= other * share(rest, other) }
  rest
}

fn share(extent: Vector, along: Vector) -> F64 { dot(extent, along) / square(along) }

fn square(extent: Vector) -> F64 { dot(extent, extent) }
