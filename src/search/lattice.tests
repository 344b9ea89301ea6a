test "a shape that's long where one pump replaces another is thinnest across their total feed" {
  // Three steps of the first pump feed as much as two of the second.
  spans = [Vector.of([3000.0, -2000.0]), Vector.of([0.1, 0.0])]
    + List.filled_by(6, other => Vector.axis(other + 2) * 5.0)
  thinnest = thin_directions(spans)[0]
  expect thinnest == Vector.of([2.0, 3.0]) or thinnest == Vector.of([-2.0, -3.0])
}

test "a box is measured along its own sides, with the much shorter ones first" {
  spans = List.filled_by(max_amines, pump => Vector.axis(pump) / F64(10).powi(pump))
  expect thin_directions(spans) == List.filled_by(max_amines, pump => Vector.axis(pump)).reversed()
}
