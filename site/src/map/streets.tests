import ../rules/sketch { at }

test "a ramp is the same curve from either end" {
  (foot, top) = (at(3, 5), at(4, 5))
  expect point_along(:ramp, foot, top, 0.2).distance(point_along(:ramp, top, foot, 0.8)) < 0.001
}
