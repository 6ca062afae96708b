import server/scenarios
import ./scenes { City, february, lift, new_city, weigh, with_key, with_server }

with scenarios

// North has three quarters of the recycling bins, and half of the others.
fn busy_city() -> City {
  city = new_city()
  city.collect(1, 50, 50, 1500)
  city.collect(2, 75, 25, 800, "recycling")
  city.collect(3, 75, 25, 800, "recycling")
  _ = weigh(city.scale, "no-lifts", "T2", february(3, 12), 300, "recycling")
  _ = weigh(city.scale, "january", "T2", "2027-01-15T12:00:00Z", 40)
  city
}

test "the council sees each neighborhood's tonnage and rate, and what's unallocated" {
  with_server(() => {
    city = busy_city()
    _ = city.sue.put("/neighborhoods/west", `{"name":"West"}`)
    report = with_key("council", "cal").get("/reports/tonnage?to=2027-02")
    expect report.json_at("city")
      == `{"garbage_kg":1500,"recycling_kg":1900,"recycling_percent":55.9,"rejected_kg":0,"in_review_kg":0}`
    expect report.int_at("unallocated.recycling_kg") == 300
    expect report.text_at("neighborhoods.0.name") == "North End"
    expect report.int_at("neighborhoods.0.garbage_kg") == 750
    expect report.json_at("neighborhoods.0.recycling_percent") == "61.5"
    expect report.json_at("neighborhoods.2.recycling_percent") == "null"
    expect city.scale.get("/reports/tonnage").status() == 403
  })
}

test "a rejection moves a load to garbage, a flag shows, and a void ticket isn't counted" {
  with_server(() => {
    city = busy_city()
    _ = city.scale.put("/tickets/3/rejection", `{}`)
    _ = city.scale.put("/tickets/no-lifts/rejection", `{}`)
    _ = city.sue.post("/tickets/january/void", `{}`)
    city.collect(10, 1, 0, 1000)

    report = city.sue.get("/reports/tonnage?from=2027-01")
    expect report.json_at("neighborhoods.0")
      == `{"id":"north","name":"North End","garbage_kg":2350,"recycling_kg":600,"recycling_percent":20.3,"rejected_kg":600,"in_review_kg":1000}`
    expect report.int_at("unallocated.garbage_kg") == 300
      and report.int_at("unallocated.recycling_kg") == 0
    expect report.int_at("city.garbage_kg") == 3600 and report.int_at("city.rejected_kg") == 1100
  })
}

test "a period is this month unless it's given, and is at most five years" {
  with_server(() => {
    sue = busy_city().sue
    latest = sue.get("/reports/tonnage")
    expect latest.text_at("from") == "2027-03" and latest.int_at("city.garbage_kg") == 0
    expect sue.get("/reports/tonnage?from=2022-04").int_at("city.garbage_kg") == 1540
    for query in ["from=2022-03", "from=2027-02&to=2027-01", "to=2027-13", "to=0000-01"] {
      expect sue.get("/reports/tonnage?{query}").status() == 400
    }

    for month in ["1970-01", "9998-12"] {
      expect sue.get("/reports/tonnage?to={month}").status() == 200
    }
  })
}

test "a trend shows one neighborhood's recycling rising, though every load is mixed" {
  with_server(() => {
    city = new_city()

    // In north, a recycling bin holds 4 kg in January and 8 kg in February. In south it's always 6.
    for (month, north_kg) in [(1, 4), (2, 8)] {
      for day in 10..20 {
        (north, south) = if day % 2 == 0 { (80, 20) } else { (20, 80) }
        _ = lift(city.t1, "2027-0{month}-{day}T14:00:00Z", "Elm St", north)
        _ = lift(city.t1, "2027-0{month}-{day}T15:00:00Z", "Pier Rd", south)
        _ = weigh(
          city.scale,
          "{month}-{day}",
          "T1",
          "2027-0{month}-{day}T16:00:00Z",
          north * north_kg + south * 6,
          "recycling",
        )
      }
    }

    trend = city.sue.get("/reports/trend")
    expect trend.int_at("city.size") == 12 and trend.text_at("city.11.month") == "2027-03"
    expect trend.int_at("city.9.recycling_kg") == 5000
      and trend.int_at("city.10.recycling_kg") == 7000
    for (place, month, truth) in [(0, 9, 2000), (0, 10, 4000), (1, 9, 3000), (1, 10, 3000)] {
      expect (trend.int_at("neighborhoods.{place}.months.{month}.recycling_kg") - truth).abs() <= 30
    }

    weights = city.sue.get("/reports/bin-weights?month=2027-02")
    expect weights.json_at("garbage") == `{"loads":0,"bins":[]}`
      and weights.int_at("recycling.loads") == 10
    expect weights.text_at("recycling.bins.0.neighborhood") == "north"
    expect (weights.int_at("recycling.bins.0.grams") - 8000).abs() <= 100
    expect city.sue.get("/reports/trend?to=1970-02").int_at("city.size") == 2
  })
}
