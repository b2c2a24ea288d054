{
  "start": "18:00",
  "running_order": [
    {"type": "segment", "id": "news-1", "length": "14:00"},
    {"type": "break", "id": "break-1", "length": "1:00", "program": "News"},
    {"type": "segment", "id": "news-2", "length": "41:00"},
    {"type": "break", "id": "break-2", "length": "1:30", "program": "News"},
    {"type": "filler", "id": "promo", "length": "1:00"},
    {"type": "segment", "id": "quiz", "length": "29:30"},
    {"type": "break", "id": "break-3", "length": "1:00", "program": "Quiz"},
    {"type": "filler", "id": "trailer", "length": "1:00"},
    {"type": "join", "id": "network", "at": "19:30"},
    {"type": "segment", "id": "drama", "length": "40:00"},
    {"type": "break", "id": "break-4", "length": "1:30", "program": "Drama"}
  ],
  "commercials": [
    {"id": "C1", "advertiser": "Harbor Bank", "length": "1:00", "booked_in": "break-1",
      "window": {"from": "18:00", "to": "19:00"}},
    {"id": "C2", "advertiser": "Lakeside Ford", "length": "0:30", "booked_in": "break-2",
      "window": {"from": "18:00", "to": "23:00"}},
    {"id": "C3", "advertiser": "Joe's Diner", "length": "0:30", "booked_in": "break-2",
      "window": {"from": "17:00", "to": "19:00"}},
    {"id": "C4", "advertiser": "City Dental", "length": "0:30", "booked_in": "break-2",
      "window": {"from": "18:00", "to": "20:00"}},
    {"id": "C5", "advertiser": "Mattress Barn", "length": "0:30", "booked_in": "break-3",
      "window": {"from": "19:00", "to": "22:00"}},
    {"id": "C6", "advertiser": "State Fair", "length": "0:30", "booked_in": "break-4",
      "window": {"from": "20:00", "to": "23:00"}}
  ],
  "limits": {
    "per_hour": "2:30",
    "hours": {"19:00": "0:45"},
    "programs": {"News": "2:30", "Quiz": "1:00", "Drama": "1:30"}
  }
}
