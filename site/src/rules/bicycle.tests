const without_papa = everyone.after_stop(:bakery, 1)
const without_mama = everyone.after_stop(:windmill, 1)

expect (everyone.kg(1), everyone.kg(8)) == (253, 365)
expect (everyone.pedalers(1), everyone.pedalers(3), everyone.pedalers(8)) == (2, 3, 5)
expect everyone.after_stop(:village_school, 1).riders() == [:mama, :juno, :pip, :papa]

test "it matters who is aboard, and not just how many" {
  // In the second year, the six weigh 187 kg without Papa and 205 kg without Mama.
  expect can_turn(without_papa, 2, :sharp) and not can_turn(without_mama, 2, :sharp)
}

test "a corner that worked last year can be too sharp once the children have grown" {
  expect can_turn(without_mama, 1, :sharp) and not can_turn(without_mama, 2, :sharp)
}

test "one kilogram over a limit is too much, and the limit itself isn't" {
  expect without_papa.kg(1) == 171 and not can_climb(without_papa, 1, 8)

  papa_and_two = without_mama.after_stop(:high_school, 3).after_stop(:village_school, 3)
  expect papa_and_two.kg(1) == 106 and can_turn(papa_and_two, 1, :u_turn)
  expect papa_and_two.kg(2) == 111 and not can_turn(papa_and_two, 2, :u_turn)

  mama_and_theo = without_papa.after_stop(:nursery, 2).after_stop(:village_school, 2)
  expect mama_and_theo.kg(4) == 110 and can_turn(mama_and_theo, 4, :u_turn)
}

test "hills and heavy loads are slow, and a second pedaler helps" {
  expect [-8, 0, 4].map(grade => riding_seconds(everyone, 1, grade)) == [25, 56, 87]
  expect riding_seconds(without_papa, 1, 0) == 67
}
