// Reads the numbers that she types. Anything that could mean two things is refused.
import ./questions { Counted }
import ./stock { Weight }
import ./treatment { DegreeDays, Temperature }

// Thousands may be set off with commas or spaces, as in "12,400".
pub fn read_count(text: Str) -> Counted? {
  spaced = text.trim().replace(",", " ")
  groups = spaced.split(' ').list()
  if groups.size > 1 and not (1 <= groups[0].size <= 3 and groups[1..].all(it => it.size == 3)) {
    return none
  }

  Counted.of(try spaced.replace(" ", "").parse_digits(10))
}

// It's typed in kilograms, with up to two decimals.
pub fn read_weight(text: Str) -> Weight? {
  hundredths = try read_decimal(text, 2)
  Weight.of(try hundredths.checked_mul(10))
}

pub fn read_period(text: Str) -> DegreeDays? { DegreeDays.of(try read_count(text)) }

// It's typed in degrees, with up to one decimal.
pub fn read_temperature(text: Str) -> Temperature? { Temperature.of(try read_decimal(text, 1)) }

// The number in units of its last place, so "3.2" to two places is 320. A comma will do as a point.
fn read_decimal(text: Str, places: Size) -> Int? {
  pointed = text.trim().replace(",", ".")
  (whole, fraction) = pointed.cut('.')
  decimals = fraction else ""
  if decimals.size > places { return none }

  "{whole}{decimals.pad_end(places, fill: '0')}".parse_digits(10)
}

test "a count is read with or without its separators" {
  expect read_count(each("12400", "12,400", " 12 400 ")) == 12_400
  expect read_count("0") == 0 and read_count("999,999") == 999_999
}

test "a count that's unclear is refused" {
  expect read_count(each("", "12.400", "12,40", ",400", "-5", "1e3", "1,000,000", "lots")) is none
  expect read_count("9".repeat(30)) is none
}

test "a weight is read in kilograms" {
  expect read_weight(each("3.2", "3,2", " 3.20 ")) == 3200
  expect read_weight("4") == 4000 and read_weight(".08") == 80 and read_weight("20") == 20_000
}

test "a weight in grams, or one that's no weight at all, is refused" {
  expect read_weight(each("", ".", "0", "3200", "3,200", "20.01", "-3", "3.2.1", "3.x")) is none
  expect read_weight("9".repeat(each(15..=20))) is none
}

test "a count reads back as it's shown" (count: Counted) {
  expect read_count(count.with_commas()) == count
}

test "a withdrawal period is 1 to 2,000 whole degree-days" {
  expect read_period("1") == 1 and read_period(each("2000", "2,000")) == 2000
  expect read_period(each("", "0", "2,001", "17.5", "17,5", "-5")) is none
}

test "a temperature is 1.0 to 20.0 degrees, in tenths" {
  expect read_temperature(each("7.5", " 7,5 ")) == 75
  expect read_temperature("1") == 10 and read_temperature("20.0") == 200
  expect read_temperature(each("", ".", "0.9", "20.1", "75", "7.55", "1.05", "-3", "7.x")) is none
}
