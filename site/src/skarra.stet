// The invented farm.
import time { Date }
import ./farm { Farm, Pen }
import ./stock { Hold, Stock, no_fish }

pub const site_name = "Skarra Sound"
pub const company_name = "Selkie Salmon Ltd"

// Its dates are counted from the day that the book is started, so that there are always holds to
// meet.
pub fn opening_farm(today: Date) -> Farm {
  run_out = Hold { until: offset(today, -5), treatment_kind: :lice_bath, treated_in: 2 }
  medium = Hold { until: offset(today, 34), treatment_kind: :lice_feed, treated_in: 3 }
  long = Hold { until: offset(today, 58), treatment_kind: :antibiotic, treated_in: 6 }
  short = Hold { until: offset(today, 9), treatment_kind: :lice_bath, treated_in: 7 }

  stocks = [
    Stock(38_400, 4850),
    Stock(41_250, 4100, hold: run_out),
    Stock(52_000, 3200, hold: medium),
    no_fish,
    Stock(24_600, 3900),
    Stock(30_500, 2450, hold: long),
    Stock(18_900, 2800, hold: short),
    no_fish,
  ]

  Farm { pens: stocks.map(stock => Pen { stock, as_of: offset(today, -14) }) }
}

fn offset(today: Date, days: Int) -> Date {
  today.plus_days(days) else panic("the clock is at an end of the calendar")
}
