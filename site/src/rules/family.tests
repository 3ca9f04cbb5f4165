import ./model

expect stops(1) == [:bakery, :windmill, :nursery, :village_school]
expect bound_for(:village_school, 1) == [:theo, :bea, :otto]
expect not Rider.theo.can_pedal(2) and Rider.theo.can_pedal(3)

test "each year the children grow, and one of them needs a place that nobody has needed yet" {
  year: Year = each(2..=last_year)
  expect Rider.all.count(rider => rider.kg(year) > rider.kg(year - 1)) == 5

  var fresh = stops(year)
  for earlier in 1..year { fresh.retain(place => not stops(earlier).has(place)) }
  expect fresh.size == 1
}

test "the riders and their stops are the model's" {
  year: Year = each(1..=last_year)
  expected = model.passengers(year)
  expect stops(year).sum(place => bound_for(place, year).size) == 7
  for place in Place.all {
    expect bound_for(place, year).map(rider => (rider.kg(year), rider.can_pedal(year))).sorted()
      == expected.filter(it => it.stop == place).map(it => (it.kg, it.can_pedal)).sorted()
  }
}
