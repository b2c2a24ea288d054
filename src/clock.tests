test "a time is hours and minutes, and may go past midnight" {
  expect Time.read("18:30") == Time { seconds: 66_600 }
  expect Time.read("6:00:01") == Time { seconds: 21_601 }
  expect Time.read("25:30") == Time { seconds: 91_800 }
  expect Time.read("99:59:59") == Time { seconds: 359_999 }
  expect "{Time { seconds: 21_601 }}" == "06:00:01"
}

test "a length is minutes and seconds" {
  expect Length.read("0:30") == Length { seconds: 30 }
  expect Length.read("90:00") == Length { seconds: 5400 }
  expect Length.read("1:05:00") == Length { seconds: 3900 }
  expect "{Length { seconds: 3905 }}" == "65:05"
}

test "anything else is neither a time nor a length" {
  text = each(
    "",
    "30",
    ":30",
    "1:5",
    "1:60",
    "1:005",
    "-1:00",
    "+1:00",
    "1:00:60",
    "1:00:00:00",
    " 1:00",
    "100:00:00",
    "6000:00",
    "9223372036854775807:00",
  )
  expect Time.read(text) is none and Length.read(text) is none
}

test "times and lengths read back as they're printed" (time: Time, length: Length) {
  expect Time.read("{time}") == time and Length.read("{length}") == length
}

test "a span that straddles the hour counts in each by its actual seconds" {
  span = Span { start: 19 * 3600 - 10, end: 19 * 3600 + 20 }
  expect [17, 18, 19, 20].map(hour => span.seconds_in_hour(hour)) == [0, 10, 20, 0]
  expect span.first_hour() == 18 and span.end_hour() == 20
}

test "a span that ends on the hour doesn't touch the next one" {
  span = Span { start: 19 * 3600 - 30, end: 19 * 3600 }
  expect span.seconds_in_hour(19) == 0 and span.end_hour() == 19
  expect not span.overlaps(Span { start: 19 * 3600, end: 20 * 3600 })
}
