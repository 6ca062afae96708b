import server/scenarios { TestClient }
import ./scenes {
  all_pages, City, elm_and_pier, february, in_2026, lift, listed, new_city, on, send_review, weigh,
  with_key, with_server, with_utc_city,
}

with scenarios

test "a ticket is saved once, and a bad one is refused" {
  with_server(() => {
    scale = with_key("scale", "dump")
    first = weigh(scale, "1", "T1", february(1, 12), 5000)
    expect first.status() == 201 and first.int_at("net_kg") == 5000
    expect weigh(scale, "1", "T1", february(1, 12), 5000).status() == 200
    expect weigh(scale, "1", "T1", february(1, 12), 5001).text_at("error") == "ticket_differs"
    expect weigh(scale, "2", "T1", february(1, 12), 5000).text_at("error") == "already_weighed"
    expect weigh(scale, "2", "T1", february(1, 13), -1).text_at("field") == "empty_kg"
    expect weigh(scale, "2", "T1", february(1, 13), 190_001).status() == 400
    expect weigh(scale, "2", "T1", "2028-01-01T00:00:00Z", 5000).text_at("field") == "at"
    expect weigh(with_key("truck", "T1"), "2", "T1", february(1, 13), 5000).status() == 403
  })
}

test "a late ticket takes its lifts back from the next one" {
  with_server(() => {
    (t1, scale, sue) =
      (with_key("truck", "T1"), with_key("scale", "dump"), with_key("supervisor", "sue"))
    for hour in [8, 13, 17] { _ = lift(t1, february(1, hour), "Elm St", 1) }
    _ = weigh(scale, "afternoon", "T1", february(1, 16), 20)
    expect sue.get("/trucks/T1/lifts").text_at("items.0.ticket") == "afternoon"

    _ = weigh(scale, "morning", "T1", february(1, 11), 20)
    lifts = sue.get("/trucks/T1/lifts")
    expect lifts.text_at("items.0.ticket") == "morning"
      and lifts.text_at("items.1.ticket") == "afternoon"
    expect lifts.json_at("items.2.ticket") == "null"
  })
}

// The ids on each page, as in "1 2 | 3".
fn pages(reader: TestClient, query: Str) -> Text {
  all_pages(reader, "/tickets?{query}").map(page => listed(page, ["id"]).join(" ")).join(" | ")
}

test "tickets are listed by time, and can be narrowed to a status or one of the city's months" {
  with_server(() => {
    city = new_city()
    for day in 1..=4 {
      kg = if day == 3 { 4000 } else { 1500 }
      city.post_load("{day}", elm_and_pier(50, 50), kg, at: february(day, 16), truck: "T1")
    }

    _ = weigh(city.scale, "twin", "T2", february(2, 16), 700)
    _ = weigh(city.scale, "january", "T2", february(1, 5), 700)

    expect pages(city.sue, "limit=3") == "january 1 2 | twin 3 4"
    expect pages(city.sue, "status=unallocated&limit=1") == "january | twin"
    expect pages(city.sue, "status=in_review") == "3"
    expect pages(city.sue, "month=2027-01") == "january"
    expect pages(city.sue, "month=2027-02&status=unallocated") == "twin"
    expect pages(city.sue, "month=2026-12") == ""
    expect city.sue.get("/tickets?cursor=nothing").status() == 400
    expect city.sue.get("/tickets?month=9999-12").status() == 400
  })
}

test "an unallocated ticket is still listed years later" {
  with_server(() => {
    city = new_city()
    for year in 2001..=2014 {
      _ = weigh(city.scale, "{year - 2000}", "T1", "{year}-06-15T12:00:00Z", 700)
    }

    expect pages(city.sue, "status=unallocated") == "1 2 3 4 5 6 7 8 9 10 11 12 | 13 14"
  })
}

test "a time finer than a millisecond, or in another zone, is still a repeat after a restart" {
  with_server(() => {
    city = new_city()
    _ = lift(city.t1, "2027-02-01T12:00:00.123456789Z", "Elm St", 1)
    _ = weigh(city.scale, "1", "T1", "2027-02-01T12:00:00.123456789Z", 20)
    scenarios.kill()
    scenarios.start([])

    again = "2027-02-01T06:00:00.123456789-06:00"
    expect lift(city.t1, again, "Elm St", 1).int_at("repeated") == 1
    expect weigh(city.scale, "1", "T1", again, 20).status() == 200
    expect city.sue.get("/tickets/1").int_at("lifts") == 1
  })
}

fn flag_of(city: City, id: Str) -> Text { city.sue.get("/tickets/{id}").json_at("flag") }

fn november_garbage(city: City) -> Int {
  city.sue.get("/reports/tonnage?to=2026-11").int_at("city.garbage_kg")
}

test "a rejected load's second weighing is flagged, and counts until it's voided" {
  with_utc_city(city => {
    city.weigh_twice(in_2026("10-31", hour: 23), again_at: in_2026("11-01", hour: 1))
    expect flag_of(city, "g") == `"maybe_reweighed"`
    expect city.sue.get("/tickets/g").text_at("status") == "unallocated"
    expect pages(city.sue, "flag=maybe_reweighed") == "g"
    expect november_garbage(city) == 2980

    expect city.sue.post("/tickets/g/void", `{}`).status() == 204
    expect pages(city.sue, "flag=maybe_reweighed") == ""
    expect november_garbage(city) == 0
  })
}

test "a ticket isn't taken for a second weighing once its lifts arrive" {
  with_utc_city(city => {
    city.weigh_twice(in_2026("10-31", hour: 23), again_at: in_2026("11-01", hour: 1))
    expect flag_of(city, "g") == `"maybe_reweighed"`
    expect lift(city.t1, "2026-11-01T00:30:00Z", "A St", 1).status() == 200
    expect flag_of(city, "g") == `"too_heavy"`

    // It still has lifts when they've been set aside.
    expect send_review(city.sue, "g", "set_aside", revision: 2).status() == 204
    expect flag_of(city, "g") == "null"
  })
}

test "a second weighing is at most 96 hours after the first" {
  (at, flag) = each(("2026-11-04T23:00:00Z", `"maybe_reweighed"`), ("2026-11-04T23:00:01Z", "null"))
  with_utc_city(city => {
    city.weigh_twice(in_2026("10-31", hour: 23), again_at: at)
    expect flag_of(city, "g") == flag
  })
}

test "tickets can be narrowed to a flag, alone or with a status and a month" {
  with_utc_city(city => {
    city.weigh_twice(in_2026("10-31", hour: 23), again_at: in_2026("11-01", hour: 1))
    city.post_load("off", on("New Way", 10), 150)
    city.post_load("partly-off", on("New Way", 10) + on("A St", 10), 300, at: in_2026("11-05"))

    expect pages(city.sue, "flag=unknown_streets&limit=1") == "off | partly-off"
    expect pages(city.sue, "flag=unknown_streets&status=unallocated") == "off"
    expect pages(city.sue, "flag=unknown_streets&month=2026-11") == "partly-off"
    expect pages(city.sue, "flag=maybe_reweighed&month=2026-10") == ""
    expect city.sue.get("/tickets?flag=odd").status() == 400
  })
}
