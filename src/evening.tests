const sample = """
  \{
    "start": "18:00",
    "running_order": [
      \{"type": "segment", "id": "news", "length": "26:00"},
      \{"type": "break", "id": "b1", "length": "2:00", "program": "News"},
      \{"type": "filler", "id": "promo", "length": "2:00"},
      \{"type": "join", "id": "network", "at": "18:30"}
    ],
    "commercials": [
      \{"id": "c1", "advertiser": "Ann's", "length": "0:30", "booked_in": "b1",
        "window": \{"from": "18:00", "to": "19:00"}}
    ],
    "limits": \{"per_hour": "12:00", "hours": \{"00:00": "9:00"}, "programs": \{"News": "8:00"}}
  }
  """

test "an evening is read from JSON" {
  evening = Evening.from_json(sample)
  expect evening.running_order.map(item => item.id()) == ["news", "b1", "promo", "network"]
  expect evening.running_order.map(item => item.length()) == [1560, 120, 120, 0]
  expect evening.running_order[1] is :ad_break(ad_break) and ad_break.program == "News"
  expect evening.commercials[0].window.to == Time { seconds: 19 * 3600 }
}

test "an hour has its own limit or else the usual one, after midnight too" {
  limits = Evening.from_json(sample).limits
  expect [0, 18, 24, 25].map(hour => limits.for_hour(hour)) == [540, 720, 540, 720]
}

test "a limit can be for any hour, and only one before 24:00 comes round again" {
  named = each(0..100)
  limits = Evening.from_json(sample.replace("00:00", "{named.zero_pad(2)}:00")).limits
  for hour in 0..100 {
    applies = if named < 24 { hour % 24 == named } else { hour == named }
    expect limits.for_hour(hour) == if applies { 540 } else { 720 }
  }
}

test "a window holds a commercial only if it holds all of it" {
  window = Window { from: Time { seconds: 100 }, to: Time { seconds: 130 } }
  expect window.holds(Span { start: 100, end: 130 })
  expect not window.holds(Span { start: 99, end: 129 })
  expect not window.holds(Span { start: 101, end: 131 })
}

test "a mistake in the file is refused" {
  (right, wrong) = each(
    (`"hours"`, `"huors"`),
    (`"00:00"`, `"0:00"`),
    (`"00:00"`, `"100:00"`),
    (`"00:00"`, `"024:00"`),
    (`"00:00"`, `"24:30"`),
    (`"00:00": "9:00"`, `"00:00": "9:00", "00:00": "8:00"`),
    (`"0:30"`, `"0:00"`),
    (`"to": "19:00"`, `"to": "01:00"`),
    (`"filler"`, `"weather"`),
  )
  expect Evening.from_json(sample.replace(right, wrong)) fails json.Error { .. }
}
