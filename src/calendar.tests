fn month_in(zone_name: Str, at: Str) -> Text {
  city = Calendar { zone: tzdata.load(zone_name) else panic("that's a zone") }
  moment = time.parse(at) else panic("that's a time")
  month = city.month_of(moment)
  expect city.start(month) <= moment < city.end(month)
  "{month}"
}

expect month_in("America/Chicago", "2027-02-01T05:59:59Z") == "2027-01"
expect month_in("America/Chicago", "2027-02-01T06:00:00Z") == "2027-02"
expect month_in("America/Chicago", "2000-01-01T00:00:00Z") == "1999-12"

// At a minute past midnight, these clocks went back to 23:01 on October 31.
expect month_in("America/St_Johns", "2009-11-01T02:45:00Z") == "2009-11"
