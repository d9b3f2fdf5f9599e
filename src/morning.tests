fn at(text: Str) -> Moment { time.parse(text) else panic("that isn't a time") }

fn morning_in(name: Str, starts: MorningHour) -> Morning {
  Morning { zone: tzdata.load(name) else panic("that isn't a zone"), starts }
}

test "a report waits for 07:00, unless its run ended during the morning" {
  (ended, sent) = each(
    ("2027-03-01T23:00:00Z", "2027-03-02T07:00:00Z"),
    ("2027-03-02T06:59:59.999Z", "2027-03-02T07:00:00Z"),
    ("2027-03-02T07:00:00Z", "2027-03-02T07:00:00Z"),
    ("2027-03-02T11:59:59.999Z", "2027-03-02T11:59:59.999Z"),
    ("2027-03-02T12:00:00Z", "2027-03-03T07:00:00Z"),
    ("2399-12-31T18:00:00Z", "2400-01-01T07:00:00Z"),
  )
  expect Morning {}.report_time(at(ended)) == at(sent)
}

test "the morning follows the lab's clocks when they change" {
  (spring, autumn) = (at("2027-03-27T20:00:00Z"), at("2027-10-30T20:00:00Z"))
  expect morning_in("Europe/Berlin", 7).report_time(spring) == at("2027-03-28T05:00:00Z")
  expect morning_in("Europe/Berlin", 7).report_time(autumn) == at("2027-10-31T06:00:00Z")

  // 02:00 is skipped in the spring, and comes twice in the autumn.
  expect morning_in("Europe/Berlin", 2).report_time(spring) == at("2027-03-28T01:00:00Z")
  expect morning_in("Europe/Berlin", 2).report_time(autumn) == at("2027-10-31T00:00:00Z")

  // Here the clocks go back from 03:00 to 01:00, and the run ends at the second 01:30.
  expect morning_in("Antarctica/Troll", 2).report_time(at("2027-10-31T01:30:00Z"))
    == at("2027-10-31T02:00:00Z")
}

test "a report is due in a morning, and within a day after its run" (
  seconds: u32,
  starts: MorningHour,
) {
  morning = morning_in(each("UTC", "America/Santiago", "Australia/Lord_Howe"), starts)
  ended_at = at("2027-01-01T00:00:00Z") + 1s * Int(seconds)
  due = morning.report_time(ended_at)
  expect ended_at <= due <= ended_at + 24h
  expect starts <= morning.zone.to_local(due).time.hour < 12
}
