test "a shape that's long where one pump replaces another is thinnest across their total feed" {
  // Three steps of the first pump feed as much as two of the second.
  spans = [Blend.of([3000.0, -2000.0]), Blend.of([0.1, 0.0])]
    + List.filled_by(6, other => Blend.axis(other + 2) * 5.0)
  thinnest = thin_directions(spans)[0]
  expect thinnest == Blend.of([2.0, 3.0]) or thinnest == Blend.of([-2.0, -3.0])
}

test "a box is measured along its own sides, with the much shorter ones first" {
  spans = List.filled_by(max_amines, pump => Blend.axis(pump) / F64(10).powi(pump))
  expect thin_directions(spans) == List.filled_by(max_amines, pump => Blend.axis(pump)).reversed()
}
