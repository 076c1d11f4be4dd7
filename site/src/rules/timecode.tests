expect parse("1:05") == 65_000
expect parse(" 75:00.5 ") == 4_500_500
expect parse("14:01:05.0259") == 50_465_025

expect parse_clock("12:00", :am) == 0
expect parse_clock("12:00", :pm) == 12 * hour
expect parse_clock("11:59:59.5", :pm) == 24 * hour - 500

expect show(65_250) == "1:05.25"
expect show(3_600_007) == "1:00:00.007"
expect show_tenths(59_999) == "0:59.9"
expect show_seconds(61_500) == "61.5 s"

expect show_clock(ClockTime { at: 0, has_am_or_pm: true }) == "12:00:00 AM"
expect show_clock(ClockTime { at: 12 * hour + 500, has_am_or_pm: true }) == "12:00:00.5 PM"
expect show_clock(ClockTime { at: 24 * hour + 10 * minute, has_am_or_pm: false }) == "0:10:00"

test "what isn't a time is refused" {
  expect parse(each("", "5", "1:60", "1:", ":05", "-1:05", "1:05.", "1:05.1x", "49:00:00")) is none
  expect parse("99999999999999999999:00") is none
}

test "a time reads back as it was shown" (at: Time) { expect parse(show(at)) == at }
