fn pixel_at(place: F64) -> Text {
  (x, y) = point_at(place)
  "{x.to_fixed(0)} {y.to_fixed(0)}"
}

test "the loop starts at the head, and goes round counterclockwise" {
  expect [0.0, 9.0, 18.0, 27.0, -9.0].map(pixel_at)
    == ["500 534", "930 352", "500 170", "70 352", "70 352"]
}

test "the shorter way may cross the place where the loop closes" {
  expect shortest_way(35.0, 1.0) == 2.0 and shortest_way(1.0, 35.0) == -2.0
}
