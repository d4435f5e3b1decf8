import ./samples { hold_ending, january }

test "the average of a mix is weighted by the number of fish" {
  mixed = mix(Stock(3000, 2000), Stock(1000, 4000))
  expect mixed.count == 4000 and mixed.average() == 2500
}

test "the later hold wins, whichever side it's on" {
  (early, late) = (Stock(9000, 3000, hold: hold_ending(10)), Stock(1, 3000, hold: hold_ending(20)))
  expect mix(early, late).hold == hold_ending(20)
  expect mix(late, early).hold == hold_ending(20)
  expect mix(Stock(9000, 3000), late).hold == hold_ending(20)
}

test "fish may be harvested on the day that their hold names" {
  fish = Stock(10, 3000, hold: hold_ending(20))
  expect fish.hold_on(january(19)) == hold_ending(20)
  expect fish.hold_on(january(20)) is none
}

test "an empty pen has no weight and no hold" {
  expect Stock(0, 3000, hold: hold_ending(20)) == no_fish
  expect no_fish.average() is none
}
