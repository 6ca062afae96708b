import server/scenarios
import ./october { publish, redraw_map, reject_r1, rows, with_first_edition }
import ./scenes {
  City, elm_and_pier, february, in_2026, new_city, on, send_review, weigh, with_key, with_server,
  with_utc_city,
}

with scenarios

// North has three quarters of the recycling bins, and half of the others.
fn busy_city() -> City {
  city = new_city()
  city.post_load("1", elm_and_pier(50, 50), 1500, at: february(1, 16), truck: "T1")
  city.post_load("2", elm_and_pier(75, 25), 800, "recycling", february(2, 16), "T1")
  city.post_load("3", elm_and_pier(75, 25), 800, "recycling", february(3, 16), "T1")
  _ = weigh(city.scale, "no-lifts", "T2", february(3, 12), 300, "recycling")
  _ = weigh(city.scale, "january", "T2", "2027-01-15T12:00:00Z", 40)
  city
}

test "the council sees each neighborhood's tonnage and rate, and what's unallocated" {
  with_server(() => {
    city = busy_city()
    _ = city.sue.put("/neighborhoods/west", `{"name":"West"}`)
    report = with_key("council", "cal").get("/reports/tonnage?to=2027-02")
    expect report.json_at("city")
      == `{"garbage_kg":1500,"recycling_kg":1900,"recycling_percent":55.9,"rejected_kg":0,"in_review_kg":0}`
    expect report.int_at("unallocated.recycling_kg") == 300
    expect report.text_at("neighborhoods.0.name") == "North End"
    expect report.int_at("neighborhoods.0.garbage_kg") == 750
    expect report.json_at("neighborhoods.0.recycling_percent") == "61.5"
    expect report.json_at("neighborhoods.2.recycling_percent") == "null"
    expect city.scale.get("/reports/tonnage").status() == 403
  })
}

test "a rejection moves a load to garbage, a flag shows, and a void ticket isn't counted" {
  with_server(() => {
    city = busy_city()
    _ = city.scale.put("/tickets/3/rejection", `{}`)
    _ = city.scale.put("/tickets/no-lifts/rejection", `{}`)
    _ = city.sue.post("/tickets/january/void", `{}`)
    city.post_load("10", on("Elm St", 1), 1000, at: february(10, 16), truck: "T1")

    report = city.sue.get("/reports/tonnage?from=2027-01")
    expect report.json_at("neighborhoods.0")
      == `{"id":"north","name":"North End","garbage_kg":2350,"recycling_kg":600,"recycling_percent":20.3,"rejected_kg":600,"in_review_kg":1000}`
    expect report.int_at("unallocated.garbage_kg") == 300
      and report.int_at("unallocated.recycling_kg") == 0
    expect report.int_at("city.garbage_kg") == 3600 and report.int_at("city.rejected_kg") == 1100
  })
}

test "a period is this month unless it's given, and is at most five years" {
  with_server(() => {
    sue = busy_city().sue
    latest = sue.get("/reports/tonnage")
    expect latest.text_at("from") == "2027-03" and latest.int_at("city.garbage_kg") == 0
    longest = sue.get("/reports/tonnage?from=2022-04")
    expect longest.int_at("city.garbage_kg") == 1540
    expect longest.text_at("from") == "2022-04" and longest.text_at("to") == "2027-03"
    for query in ["from=2022-03", "from=2027-02&to=2027-01", "to=2027-13", "to=0000-01"] {
      expect sue.get("/reports/tonnage?{query}").status() == 400
    }

    for month in ["1970-01", "9998-12"] {
      expect sue.get("/reports/tonnage?to={month}").status() == 200
    }
  })
}

test "a trend shows one neighborhood's recycling rising, though every load is mixed" {
  with_server(() => {
    city = new_city()

    // In north, a recycling bin holds 4 kg in January and 8 kg in February. In south it's always 6.
    for (month, north_kg) in [(1, 4), (2, 8)] {
      for day in 10..20 {
        (north, south) = if day % 2 == 0 { (80, 20) } else { (20, 80) }
        (kg, at) = (north * north_kg + south * 6, "2027-0{month}-{day}T16:00:00Z")
        city.post_load("{month}-{day}", elm_and_pier(north, south), kg, "recycling", at, "T1")
      }
    }

    trend = city.sue.get("/reports/trend")
    expect trend.int_at("city.size") == 12 and trend.text_at("city.11.month") == "2027-03"
    expect trend.text_at("neighborhoods.1.id") == "south"
      and trend.text_at("neighborhoods.1.name") == "South Shore"
    expect trend.int_at("city.9.recycling_kg") == 5000
      and trend.int_at("city.10.recycling_kg") == 7000
    for (place, month, truth) in [(0, 9, 2000), (0, 10, 4000), (1, 9, 3000), (1, 10, 3000)] {
      expect (trend.int_at("neighborhoods.{place}.months.{month}.recycling_kg") - truth).abs() <= 30
    }

    weights = city.sue.get("/reports/bin-weights?month=2027-02")
    expect weights.json_at("garbage") == `{"loads":0,"bins":[]}`
      and weights.int_at("recycling.loads") == 10
    expect weights.text_at("recycling.bins.0.neighborhood") == "north"
    expect (weights.int_at("recycling.bins.0.grams") - 8000).abs() <= 100
    expect city.sue.get("/reports/trend?to=1970-02").int_at("city.size") == 2
  })
}

test "a trend shows a ticket with no lifts as unallocated, in its own month" {
  with_server(() => {
    trend = busy_city().sue.get("/reports/trend?from=2027-01")
    expect trend.json_at("unallocated.0")
      == `{"month":"2027-01","garbage_kg":40,"recycling_kg":0,"recycling_percent":0.0,"rejected_kg":0,"in_review_kg":0}`
    expect trend.json_at("unallocated.1")
      == `{"month":"2027-02","garbage_kg":0,"recycling_kg":300,"recycling_percent":100.0,"rejected_kg":0,"in_review_kg":0}`
    expect trend.json_at("unallocated.2")
      == `{"month":"2027-03","garbage_kg":0,"recycling_kg":0,"recycling_percent":null,"rejected_kg":0,"in_review_kg":0}`
  })
}

// The kilograms in review in February, for the city, north and south. Both reports have to agree.
fn in_review(city: City) -> List<Int> {
  report = city.sue.get("/reports/tonnage?to=2027-02")
  trend = city.sue.get("/reports/trend?from=2027-02")
  kgs = ["city", "neighborhoods.0", "neighborhoods.1"].map(at => report.int_at("{at}.in_review_kg"))
  points = ["city.0", "neighborhoods.0.months.0", "neighborhoods.1.months.0"]
  expect points.map(at => trend.int_at("{at}.in_review_kg")) == kgs
  kgs
}

test "what's in review is the sum of the flagged loads that nobody has reviewed" {
  with_server(() => {
    city = busy_city()
    city.post_load("10", on("Elm St", 1), 1000, at: february(10, 16), truck: "T1")
    city.post_load("11", elm_and_pier(1, 1), 600, "recycling", february(11, 16), "T1")
    city.post_load("12", on("Pier Rd", 1), 2000, at: february(12, 16), truck: "T1")
    expect in_review(city) == [3600, 1300, 2300]

    _ = send_review(city.sue, "10", "accept")
    expect in_review(city) == [2600, 300, 2300]
    _ = send_review(city.sue, "12", "set_aside")
    expect in_review(city) == [600, 300, 300]

    // These two bins go to load 12, so its review lapses.
    _ = city.sue.post("/tickets/11/void", `{}`)
    expect in_review(city) == [2000, 667, 1333]
  })
}

test "a ticket at the very start or end of a month is counted in that month alone" {
  with_server(() => {
    city = new_city()

    // Midnight in Chicago, in summer time and then in winter.
    _ = weigh(city.scale, "a", "T1", "2026-11-01T04:59:59.999Z", 1)
    _ = weigh(city.scale, "b", "T1", "2026-11-01T05:00:00Z", 10)
    _ = weigh(city.scale, "c", "T1", "2026-12-01T05:59:59.999Z", 100)
    _ = weigh(city.scale, "d", "T1", "2026-12-01T06:00:00Z", 1000)

    trend = city.sue.get("/reports/trend?from=2026-10&to=2026-12")
    expect List.filled_by(3, i => trend.int_at("city.{i}.garbage_kg")) == [1, 110, 1000]
    expect city.sue.get("/reports/tonnage?from=2026-10").int_at("city.garbage_kg") == 1111
  })
}

test "a period may be given as one month, but not in both ways" {
  with_utc_city(city => {
    for id in 1..=4 { city.post_load("{id}", on("A St", 400), 6000) }
    for id in 5..=6 { city.post_load("{id}", on("B St", 400), 15_000) }

    report = city.sue.get("/reports/tonnage?month=2026-10")
    expect report.text_at("from") == "2026-10" and report.text_at("to") == "2026-10"
    expect report.int_at("city.garbage_kg") == 54_000

    trend = city.sue.get("/reports/trend?month=2026-10")
    expect trend.int_at("city.size") == 1 and trend.text_at("city.0.month") == "2026-10"

    for kind in ["tonnage", "trend"] {
      for query in ["month=2026-10&to=2026-10", "month=2026-10&from=2026-10", "month=2026-13"] {
        expect city.sue.get("/reports/{kind}?{query}").status() == 400
      }
    }
  })
}

test "every report answers for the month that it's given" (month: Month) {
  with_server(() => {
    cal = with_key("council", "cal")
    for kind in ["tonnage", "trend"] {
      by_month = cal.get("/reports/{kind}?month={month}")
      expect by_month.status() == 200
      expect by_month.body == cal.get("/reports/{kind}?from={month}&to={month}").body
    }

    expect cal.get("/reports/bin-weights?month={month}").text_at("month") == "{month}"
  })
}

test "the tonnage stays as it was published, and says when that's outdated" {
  with_first_edition(city => {
    expect city.sue.get("/reports/tonnage?month=2026-10").json_at("editions")
      == `[{"month":"2026-10","edition":1,"outdated":false}]`

    reject_r1(city)
    published = city.sue.get("/reports/tonnage?month=2026-10{each("", "&live=false")}")
    expect published.json_at("city")
      == `{"garbage_kg":12000,"recycling_kg":3000,"recycling_percent":20.0,"rejected_kg":0,"in_review_kg":0}`
    expect published.json_at("editions") == `[{"month":"2026-10","edition":1,"outdated":true}]`

    live = city.sue.get("/reports/tonnage?month=2026-10&live=true")
    expect live.json_at("city")
      == `{"garbage_kg":15000,"recycling_kg":0,"recycling_percent":0.0,"rejected_kg":3000,"in_review_kg":0}`
    expect live.json_at("editions") == "[]"
    expect city.sue.get("/tickets/r1").text_at("counted_as") == "garbage"

    expect publish(city, "r1 was rejected").status() == 201
    again = city.sue.get("/reports/tonnage?month=2026-10")
    expect again.int_at("city.garbage_kg") == 15_000
    expect again.json_at("editions") == `[{"month":"2026-10","edition":2,"outdated":false}]`
    expect city.sue.get("/reports/tonnage?month=2026-10&live=true").body == live.body
  })
}

test "a period adds its published months to its live ones" {
  with_first_edition(city => {
    reject_r1(city)
    city.post_load("n1", on("A St", 400), 5000, at: in_2026("11-02"))
    report = city.sue.get("/reports/tonnage?from=2026-10&to=2026-11")
    expect report.json_at("city")
      == `{"garbage_kg":17000,"recycling_kg":3000,"recycling_percent":15.0,"rejected_kg":0,"in_review_kg":0}`
    expect report.json_at("editions") == `[{"month":"2026-10","edition":1,"outdated":true}]`

    (live, october_kg, used) =
      each((false, 12_000, report.json_at("editions")), (true, 15_000, "[]"))
    trend = city.sue.get("/reports/trend?from=2026-10&to=2026-11&live={live}")
    expect (trend.int_at("city.0.garbage_kg"), trend.int_at("city.1.garbage_kg"))
      == (october_kg, 5000)
    expect trend.json_at("editions") == used
  })
}

test "a deleted neighborhood keeps its row while an edition that's used charges it" {
  with_first_edition(city => {
    redraw_map(city)
    path = "/reports/tonnage?month=2026-10"
    expect rows(city.sue.get(path)) == ["a Alder 6000", "b Birch 6000", "c Cedar 0"]
    expect rows(city.sue.get("{path}&live=true")) == ["a Alder 12000", "c Cedar 0"]
    expect rows(city.sue.get("/reports/tonnage?month=2026-11")) == ["a Alder 0", "c Cedar 0"]

    expect publish(city, "b is now in a").status() == 201
    expect rows(city.sue.get(path)) == ["a Alder 12000", "c Cedar 0"]
  })
}

// The months aren't published in order, and b has nothing in the last of them.
test "a deleted neighborhood has its name in the last month whose edition charges it" {
  with_first_edition(city => {
    city.post_load("s1", on("B St", 400), 5000, at: in_2026("09-02"))
    city.post_load("n1", on("B St", 400), 4000, at: in_2026("11-02"))
    for (month, name) in [("11", "Beech"), ("09", "Box"), ("12", "Bay")] {
      expect city.sue.put("/neighborhoods/b", "\{\"name\":\"{name}\"}").status() == 200
      expect publish(city, month: "2026-{month}").status() == 201
    }

    redraw_map(city)
    report = city.sue.get("/reports/tonnage?from=2026-09&to=2026-12")
    expect rows(report) == ["a Alder 6000", "b Beech 15000", "c Cedar 0"]
    expect rows(city.sue.get("/reports/tonnage?month=2026-12")) == ["a Alder 0", "c Cedar 0"]

    trend = city.sue.get("/reports/trend?from=2026-09&to=2026-12")
    expect trend.text_at("neighborhoods.1.name") == "Beech"
    expect List.filled_by(4, i => trend.int_at("neighborhoods.1.months.{i}.garbage_kg"))
      == [5000, 6000, 4000, 0]
    expect trend.json_at("editions") == report.json_at("editions")
    expect List.filled_by(4, i => trend.text_at("editions.{i}.month"))
      == ["2026-09", "2026-10", "2026-11", "2026-12"]

    expect city.sue.put("/neighborhoods/b", `{"name":"Back"}`).status() == 201
    expect rows(city.sue.get("/reports/tonnage?month=2026-10"))[1] == "b Back 6000"
  })
}
