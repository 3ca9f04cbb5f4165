import ../rules/sketch { at, town_along }

test "a steep street has a sign, which a ramp relaxes or removes" {
  expect slope_signs(town_along(1, "ne e")).values()
    == [Sign { at: Point { x: 364.0, y: 412.0 }, kg: 170, degrees: -13.0 }]
  expect slope_signs(town_along(1, "ne e^")).is_empty()
  expect slope_signs(town_along(1, "ne ne ne nw nw")).values().map(sign => sign.kg) == [90]
  expect slope_signs(town_along(1, "ne ne ne nw nw^")).values().map(sign => sign.kg) == [230]
}

test "a sharp corner has a sign, and a bend doesn't" {
  expect corner_signs(town_along(1, "e nw")).map(sign => sign.kg) == [190]
  expect corner_signs(town_along(1, "w nw")).is_empty()
}

test "a ramp is the same curve from either end" {
  (foot, top) = (at(3, 5), at(4, 5))
  expect point_along(:ramp, foot, top, 0.2).distance(point_along(:ramp, top, foot, 0.8)) < 0.001
}
