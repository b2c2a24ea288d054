// The command on logs that go past midnight: the limits of their hours, and their windows.
import breaks { ClockHour, Commercial, Length }
import json
import server/scenarios { CommandResult, run_command }
import ../samples { ad_break, evening_of, length, segment, spot, time }
import ./desk { recounted, section }
import ./main { with_tool }

// The segment "day" runs from `start` until the break "last". Each hour's limit is 2:00, apart from
// `hours`, which is JSON so that it can have a wrong key.
fn late_log(
  start: Str,
  break_at: Str,
  break_runs: Str,
  take commercials: List<Commercial>,
  hours: Str = "",
) -> Text {
  day = Length { seconds: time(break_at).seconds - time(start).seconds }
  var evening = evening_of(
    [segment("day", "{day}"), ad_break("last", break_runs)],
    commercials,
    per_hour: "2:00",
  )
  evening.start = time(start)
  json.encode(evening).replace(`"hours":{}`, `"hours":{` + hours + `}`)
}

// One of those from 05:30, with two 1:00s at ten past `last_hour`.
fn long_day(hours: Str, last_hour: Int = 29) -> Text {
  (from, to) = ("{last_hour}:00", "{last_hour + 1}:00")
  spots = ["C1", "C2"].map(id => spot(id, "1:00", "last", from, to, "Acme"))
  late_log("05:30", "{last_hour}:10", "2:00", spots, hours)
}

// C1 has 0:10 before midnight and 0:20 after it. The 00:00 hour's limit is 0:00.
fn straddling_midnight(limit_at_24: Str) -> Text {
  var evening = evening_of(
    [segment("film", "59:50"), ad_break("midnight", "0:30"), segment("news", "10:00")],
    [spot("C1", "0:30", "midnight", "23:00", "25:00", "Acme")],
    per_hour: "2:00",
  )
  evening.start = time("23:00")
  evening.limits.hours[ClockHour { hour: 0 }] = length("0:00")
  evening.limits.hours[ClockHour { hour: 24 }] = length(limit_at_24)
  json.encode(evening)
}

test "a day's first and last hours can have different limits" with scenarios {
  with_tool(() => {
    rows = recounted(long_day(`"05:00": "1:00", "29:00": "2:00"`), "day 0:00")
    expect rows.has("29:10:00 1:00 C1 Acme") and rows.has("29:11:00 1:00 C2 Acme")
    expect section(rows, "OWED") == ["none"]
    expect rows.has("05:00 0:00 0:00 0:00 1:00") and rows.has("29:00 2:00 2:00 2:00 2:00")
  })
}

test "an hour after midnight has its own limit, or else that of its hour of the clock"
    with scenarios {
  (hours, first_limit) = each(
    (`"05:00": "1:00"`, "1:00"),
    (`"29:00": "1:00"`, "2:00"),
    (`"29:00": "1:00", "05:00": "3:00"`, "3:00"),
  )
  with_tool(() => {
    rows = recounted(long_day(hours), "day 0:00")
    expect section(rows, "OWED")
      == ["C2 Acme 1:00 29:00:00 to 30:00:00 over the 29:00 hour's limit"]
    expect rows.has("05:00 0:00 0:00 0:00 {first_limit}")
  })
}

test "a limit for an hour after midnight doesn't apply on the day after" with scenarios {
  with_tool(() => {
    rows = recounted(long_day(`"29:00": "1:00"`, last_hour: 53), "day 0:00")
    expect section(rows, "OWED") == ["none"]
  })
}

test "a limit for any other hour is refused, with the range" with scenarios {
  hour = each("29:30", "100:00")
  with_tool(() => {
    result = run_command("- day 0:00", input: long_day("\"{hour}\": \"1:00\""))
    expect result.exit_code == 1 and result.stdout == ""
    expect result.stderr.ends_with("must be an hour from 00:00 to 99:00\n")
  })
}

test "a commercial that straddles midnight needs room under the 24:00 hour's own limit"
    with scenarios {
  with_tool(() => {
    rows = recounted(straddling_midnight("0:20"), "film 0:00")
    expect section(rows, "OWED") == ["none"]
    expect section(rows, "ADVERTISING BY HOUR")
      == ["23:00 0:10 0:10 0:10 2:00", "24:00 0:20 0:20 0:20 0:20"]
    expect section(recounted(straddling_midnight("0:19"), "film 0:00"), "OWED")
      == ["C1 Acme 0:30 23:00:00 to 25:00:00 over the 24:00 hour's limit"]
  })
}

test "an evening is refused if such a commercial has already aired over that limit" with scenarios {
  message = "0:20 of advertising has already aired in the 24:00 hour, over its limit of 0:19"
  with_tool(() => {
    expect run_command("- news 0:00", input: straddling_midnight("0:19"))
      == CommandResult { exit_code: 1, stderr: "breaks: {message}\n" }
  })
}

test "a window is read as written, and never as the next day's" with scenarios {
  early = spot("C1", "0:30", "last", "01:00", "02:00", "Acme")
  meant = spot("C1", "0:30", "last", "25:00", "26:00", "Acme")
  with_tool(() => {
    expect section(recounted(late_log("00:00", "25:10", "1:00", [early]), "day 0:00"), "OWED")
      == ["C1 Acme 0:30 01:00:00 to 02:00:00 outside its window"]
    rows = recounted(late_log("00:00", "25:10", "1:00", [meant]), "day 0:00")
    expect rows.has("25:10:00 0:30 C1 Acme") and section(rows, "OWED") == ["none"]
  })
}

test "a window that's over when the log starts is refused, with a hint" with scenarios {
  early = spot("C1", "0:30", "last", "01:00", "02:00", "Acme")
  input = late_log(each("02:00", "18:00"), "25:10", "1:00", [early])
  message = "the window of commercial C1 ends before the evening starts (write 1 a.m. as 25:00)"
  with_tool(() => {
    expect run_command("- day 0:00", input)
      == CommandResult { exit_code: 1, stderr: "breaks: {message}\n" }
  })
}
