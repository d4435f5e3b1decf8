import ./samples { january }
import ./skarra { opening_farm }
import ./transfer { Delivery, Difference }

test "a transfer changes its own pens, and the farm loses only the dead and the missing" {
  var farm = opening_farm(january(8))
  expect farm.count() == 205_650

  (booked, residents) = (farm.stock(3), farm.stock(5))
  arrivals = Stock(24_600, 3100, hold: booked.hold)
  farm.apply(Transfer {
    date: january(8),
    source: 3,
    booked,
    groups: 1,
    deliveries: [
      Delivery {
        pen: 5,
        grade: :ungraded,
        booked: residents,
        residents,
        arrivals,
        difference: none,
      },
    ],
    dead: 100,
    remaining: Stock(27_000, 3200, hold: booked.hold),
    is_remainder_estimated: false,
    difference: Difference { fish: -300, reason: :counter_error },
    signed_by: "Morag",
  })

  expect farm.count() == 205_250
  expect farm.stock(3) == Stock(27_000, 3200, hold: booked.hold)
  expect farm.stock(5) == Stock(49_200, 3500, hold: booked.hold)
  expect farm.as_of(5) == january(8) and farm.as_of(1) < january(1)
}
