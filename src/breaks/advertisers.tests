// How the command keeps an advertiser's commercials in different breaks, and when it doesn't.
import breaks { ClockHour, Evening }
import json
import server/scenarios
import ../samples { ad_break, filler, length, segment, spot, time }
import ./desk { Since, example, example_report, owed_diner, recounted, rows_of, section, since }
import ./main { with_tool }

const barn_in_fourth = "C5 Mattress Barn break-3 break-4 20:10:30 cut by a network join"
const barn_in_fifth = "C5 Mattress Barn break-3 break-5 20:21:30 cut by a network join"

// The example with a fifth break, planned for 20:21:30, and with C6 sold to this advertiser.
fn with_fifth_break(advertiser: Str = "State Fair") -> Evening {
  var evening = Evening.from_json(example)
  evening.running_order.push(segment("drama-2", "10:00"))
  evening.running_order.push(ad_break("break-5", "1:30", "Drama"))
  evening.commercials[5].advertiser = advertiser
  evening
}

test "a displaced commercial passes over a break that has its advertiser" with scenarios {
  with_tool(() => {
    rows = recounted(json.encode(with_fifth_break("Mattress Barn")), "news-2 3:45")
    expect rows.has("20:10:00 0:30 C6 Mattress Barn")
    expect section(rows, "MOVED") == [barn_in_fifth]
    expect section(rows, "OWED") == [owed_diner]
  })
}

test "names that differ by a capital or a space are different advertisers" with scenarios {
  evening = with_fifth_break(each("mattress barn", "Mattress  Barn", "Mattress Barn "))
  with_tool(() => {
    rows = recounted(json.encode(evening), "news-2 3:45")
    expect section(rows, "MOVED") == [barn_in_fourth]
    expect section(rows, "OWED") == [owed_diner]
  })
}

test "a commercial that has already chosen counts in its new break" with scenarios {
  var evening = with_fifth_break()
  evening.commercials.push(spot("C7", "0:30", "break-3", "19:00", "21:00", "Mattress Barn"))
  with_tool(() => {
    rows = recounted(json.encode(evening), "news-2 3:45")
    expect section(rows, "MOVED")
      == [barn_in_fifth, "C7 Mattress Barn break-3 break-4 20:10:30 cut by a network join"]
    expect section(rows, "OWED") == [owed_diner]
  })
}

test "a displaced commercial doesn't count in the break that it left" with scenarios {
  var evening = with_fifth_break("Mattress Barn")
  evening.commercials[5].window.from = time("20:15")
  with_tool(() => {
    rows = recounted(json.encode(evening), "news-2 3:45")
    expect section(rows, "MOVED") == [
      "C5 Mattress Barn break-3 break-4 20:10:00 cut by a network join",
      "C6 Mattress Barn break-4 break-5 20:21:30 outside its window",
    ]
    expect section(rows, "OWED") == [owed_diner]
  })
}

test "two commercials of one advertiser that are booked in one break stay there" with scenarios {
  var evening = with_fifth_break()
  evening.commercials[3].advertiser = "Lakeside Ford"
  with_tool(() => {
    rows = recounted(json.encode(evening), "news-2 3:45")
    expect rows.has("18:59:45 0:30 C2 Lakeside Ford") and rows.has("19:00:45 0:30 C4 Lakeside Ford")
    expect section(rows, "MOVED") == [barn_in_fourth]
    expect section(rows, "OWED") == [owed_diner]
  })
}

test "a displaced commercial's own break is judged like any other" with scenarios {
  (advertiser, place) =
    each(("State Fair", "break-5 20:21:30"), ("Harbor Bank", "break-4 20:11:00"))
  var evening = with_fifth_break()
  evening.commercials.push(spot("C7", "0:30", "break-4", "20:11", "23:00", advertiser))
  with_tool(() => {
    rows = recounted(json.encode(evening), "drama 0:00")
    expect section(rows, "MOVED") == ["C7 {advertiser} break-4 {place} outside its window"]
    expect section(rows, "OWED") == ["none"]
  })
}

test "an owed commercial that tries again passes over its advertiser's break" with scenarios {
  var evening = with_fifth_break("Mattress Barn")
  evening.limits.hours[ClockHour { hour: 20 }] = length("0:30")
  input = json.encode(evening)
  with_tool(() => {
    expect section(recounted(input, "news-2 3:45"), "OWED").map(row => "{row[..2]}") == ["C3", "C5"]
    rows = recounted(input, "news-2 3:45 drama 49:30")
    expect rows.has("20:59:30 0:30 C6 Mattress Barn")
    expect section(rows, "MOVED")
      == ["C5 Mattress Barn break-3 break-5 21:11:00 cut by a network join"]
    expect section(rows, "OWED") == [owed_diner]
    expect since(rows).changes == ["C5 Mattress Barn owed break-5 21:11:00"]
  })
}

test "a commercial shares a break with its advertiser sooner than be owed" with scenarios {
  with_tool(() => {
    expect recounted(example.replace("State Fair", "Mattress Barn"), "news-2 3:45")
      == rows_of(example_report.replace("State Fair", "Mattress Barn"))
  })
}

test "dropped filler can bring two of one advertiser together" with scenarios {
  var evening = Evening.from_json(example.replace("State Fair", "Mattress Barn"))
  _ = evening.running_order.pop()
  evening.running_order += [
    ad_break("break-4", "0:30", "Drama"),
    filler("bumper", "1:00"),
    ad_break("break-5", "0:30", "Drama"),
  ]
  with_tool(() => {
    rows = recounted(json.encode(evening), "news-2 3:45 drama 1:00")
    expect section(rows, "RUNNING ORDER").last_items(4) == [
      "20:11:00 0:30 C6 Mattress Barn",
      "20:11:30 0:00 bumper dropped",
      "20:11:30 0:30 break-5",
      "20:11:30 0:30 C5 Mattress Barn moved from break-3",
    ]
    expect since(rows) == Since { run: "news-2 3:45", changes: ["none"] }
  })
}
