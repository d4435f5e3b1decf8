// How counts, weights and dates are written.
import time { Date }
import zone
import ./stock { Stock }

pub fn kilograms(grams: Int) -> Text {
  hundredths = (grams + 5) / 10
  "{hundredths / 100}.{(hundredths % 100).zero_pad(2)}"
}

pub fn tonnes(grams: Int) -> Text {
  tenths = (grams + 50_000) / 100_000
  "{(tenths / 10).with_commas()}.{tenths % 10}"
}

pub fn degrees(tenths: Int) -> Text { "{tenths / 10}.{tenths % 10}" }
pub fn degree_days(period: Int) -> Text { period.with_noun("degree-day", "degree-days") }

pub fn short_date(date: Date) -> Text { zone.format("%-d %b %Y", date.start_of_day()) }
pub fn long_date(date: Date) -> Text { zone.format("%-d %B %Y", date.start_of_day()) }
pub fn full_date(date: Date) -> Text { zone.format("%A %-d %B %Y", date.start_of_day()) }

pub fn fish(count: Int) -> Text { "{count.with_commas()} fish" }

pub fn average_weight(stock: Stock) -> Text {
  grams = stock.average() else return "–"
  "{kilograms(grams)} kg"
}

pub fn hold_status(stock: Stock, day: Date) -> Text {
  hold = stock.hold_on(day) else return "No hold"
  "Held until {short_date(hold.until)}"
}

pub fn earliest_harvest(stock: Stock, day: Date) -> Text {
  if stock.is_empty() { return "–" }
  hold = stock.hold_on(day) else return "Any time"
  short_date(hold.until)
}

expect [3204, 3205, 80, 9995].map(kilograms) == ["3.20", "3.21", "0.08", "10.00"]
expect tonnes(1_234_550_000) == "1,234.6" and tonnes(49_999) == "0.0"
expect degrees(80) == "8.0" and degree_days(2000) == "2,000 degree-days"
