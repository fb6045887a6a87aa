fn at(text: Str) -> Minute { parse(text) else panic("a test's time is well formed") }

test "times are read with their day" {
  expect parse("00:00") == 0
  expect parse("09:05") == 545
  expect parse("00:30+1") == 1470
  expect parse("23:00-1") == -60
}

test "a time that isn't well formed is refused" {
  expect parse(each("", "9:05", "24:00", "12:60", "12.00", "+1:00", "12:00+", "12:00Z", "12:00+10"))
    is none
}

type Readable = Int where -9 * minutes_per_day <= it < 10 * minutes_per_day

test "a printed time reads back" (minute: Readable) { expect parse(format(minute)) == minute }

test "a curfew is in force from its first minute, and lifts at its end on every day" {
  night = Curfew { from: at("23:00"), to: at("06:00") }
  expect night.wait(at("22:59")) == 0
  expect night.wait(at("23:00")) == 420
  expect night.wait(at("05:59+1")) == 1
  expect night.wait(at("06:00+1")) == 0
  expect night.wait(at("05:00")) == 60

  lunch = Curfew { from: at("12:00"), to: at("13:00") }
  expect lunch.wait(at("12:15")) == 45
  expect lunch.wait(at("23:30")) == 0
}
