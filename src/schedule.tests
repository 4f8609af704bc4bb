import time

fn night_after(now: Str, every_seconds: Period = 86_400) -> Text {
  moment = time.parse(now) else panic("that's a time")
  time.format(Schedule { every_seconds, hour: 2 }.next_night(moment))
}

expect night_after("2027-03-01T09:00:00Z") == "2027-03-02T02:00:00.000Z"
expect night_after("2027-03-02T01:59:59.999Z") == "2027-03-02T02:00:00.000Z"
expect night_after("2027-03-02T02:00:00Z") == "2027-03-03T02:00:00.000Z"
expect night_after("2027-03-01T09:00:10Z", 60) == "2027-03-01T09:01:00.000Z"
