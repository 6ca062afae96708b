import server/scenarios { Reply }
import ./october { publish, reject_r1, with_october_of }
import ./scenes { City, in_2026, on, weigh, with_key }

with scenarios

fn with_uneven_october(scene: fn(City)) { with_october_of(6010, 6070, 3020, scene) }

fn tonnage_in_tonnes(city: City, query: Str = "month=2026-10") -> Reply {
  city.sue.get("/reports/tonnage?unit=tonnes&{query}")
}

// One field as it's written, for the city, for unallocated and then for each neighborhood.
fn column(reply: Reply, field: Str) -> Text {
  rows = List.filled_by(reply.int_at("neighborhoods.size"), i => "neighborhoods.{i}")
  (["city", "unallocated"] + rows).map(path => reply.json_at("{path}.{field}")).join(" ")
}

// The same for one month of a trend.
fn column_at(trend: Reply, at: Int, field: Str) -> Text {
  rows = List.filled_by(trend.int_at("neighborhoods.size"), i => "neighborhoods.{i}.months")
  (["city", "unallocated"] + rows).map(path => trend.json_at("{path}.{at}.{field}")).join(" ")
}

test "the council reads the tonnage in tonnes" {
  with_uneven_october(_ => {
    reply = with_key("council", "cal").get("/reports/tonnage?month=2026-10&unit=tonnes")
    expect reply.json_at("city")
      == `{"garbage_t":12.1,"recycling_t":3.0,"recycling_percent":20.0,"rejected_t":0.0,"in_review_t":0.0}`
    expect column(reply, "garbage_t") == "12.1 0.0 6.0 6.1"
    expect column(reply, "recycling_t") == "3.0 0.0 3.0 0.0"
    expect column(reply, "recycling_percent") == "20.0 null 33.4 0.0"
    expect column(reply, "rejected_t") == "0.0 0.0 0.0 0.0"
    expect column(reply, "in_review_t") == "0.0 0.0 0.0 0.0"
    expect not reply.body.contains("_kg")
  })
}

test "the unit is kg unless it's tonnes, and no other is taken" {
  with_uneven_october(city => {
    path = "/reports/{each("tonnage", "trend")}?month=2026-10"
    usual = city.sue.get(path)
    expect usual.json_at("city").contains(`"garbage_kg":12080,`)
    expect city.sue.get("{path}&unit=tonnes").status() == 200
    expect city.sue.get("{path}&unit=kg").body == usual.body
    for unit in ["tons", "", "Tonnes", "t"] {
      expect city.sue.get("{path}&unit={unit}").status() == 400
    }

    expect city.t1.get("{path}&unit=tonnes").status() == 403
  })
}

test "half a tenth goes up, and the rate still comes from the kilograms" {
  with_uneven_october(city => {
    expect weigh(city.scale, "s1", "s1", "2026-09-08T09:00:00Z", 250).status() == 201
    expect weigh(city.scale, "s2", "s2", "2026-09-09T09:00:00Z", 40, "recycling").status() == 201
    reply = tonnage_in_tonnes(city, "month=2026-09")
    expect column(reply, "garbage_t") == "0.3 0.3 0.0 0.0"
    expect column(reply, "recycling_t") == "0.0 0.0 0.0 0.0"
    expect column(reply, "recycling_percent") == "13.8 13.8 null null"
  })
}

test "a period's kilograms are summed before they're converted" {
  with_uneven_october(city => {
    city.post_load("n1", on("B St", 400), 5060, at: in_2026("11-02"))
    reply = tonnage_in_tonnes(city, "from=2026-10&to=2026-11")
    expect column(reply, "garbage_t") == "17.1 0.0 6.0 11.1"
    expect reply.text_at("from") == "2026-10" and reply.text_at("to") == "2026-11"
  })
}

test "a trend converts each month by itself" {
  with_uneven_october(city => {
    city.post_load("n1", on("B St", 400), 5060, at: in_2026("11-02"))
    reply = city.sue.get("/reports/trend?from=2026-10&to=2026-11&unit=tonnes")
    expect column_at(reply, 0, "garbage_t") == "12.1 0.0 6.0 6.1"
    expect column_at(reply, 1, "garbage_t") == "5.1 0.0 0.0 5.1"
    expect reply.json_at("neighborhoods.0.months.1")
      == `{"month":"2026-11","garbage_t":0.0,"recycling_t":0.0,"recycling_percent":null,"rejected_t":0.0,"in_review_t":0.0}`
    expect not reply.body.contains("_kg")
  })
}

test "a published month is given in tonnes, and its edition stays in kilograms" {
  with_uneven_october(city => {
    before = tonnage_in_tonnes(city)
    expect publish(city).status() == 201
    reject_r1(city)

    published = tonnage_in_tonnes(city)
    for path in ["city", "unallocated", "neighborhoods"] {
      expect published.json_at(path) == before.json_at(path)
    }

    expect published.json_at("editions") == `[{"month":"2026-10","edition":1,"outdated":true}]`

    live = tonnage_in_tonnes(city, "month=2026-10&live=true")
    expect column(live, "garbage_t") == "15.1 0.0 9.0 6.1"
    expect column(live, "recycling_t") == "0.0 0.0 0.0 0.0"
    expect column(live, "rejected_t") == "3.0 0.0 3.0 0.0"
    expect city.sue.get("/months/2026-10/editions/1?unit=tonnes").int_at("city.garbage_kg")
      == 12_080
  })
}

test "what's in review is given in tonnes" {
  with_uneven_october(city => {
    city.post_load("x", on("A St", 400), 60_000, at: in_2026("10-08"))
    expect city.sue.get("/tickets/x").text_at("flag") == "too_heavy"
    reply = tonnage_in_tonnes(city)
    expect column(reply, "garbage_t") == "72.1 0.0 66.0 6.1"
    expect column(reply, "in_review_t") == "60.0 0.0 60.0 0.0"
  })
}

test "a deleted neighborhood keeps its row in tonnes" {
  with_uneven_october(city => {
    expect publish(city).status() == 201
    expect city.sue.post("/neighborhoods/a/streets", `{"streets":["B St"]}`).status() == 200
    expect city.sue.delete("/neighborhoods/b").status() == 204

    published = tonnage_in_tonnes(city)
    expect column(published, "garbage_t") == "12.1 0.0 6.0 6.1"
    expect published.json_at("neighborhoods.0").starts_with(`{"id":"a","name":"Ash",`)
    expect published.json_at("neighborhoods.1").starts_with(`{"id":"b","name":"Birch",`)

    live = tonnage_in_tonnes(city, "month=2026-10&live=true")
    expect column(live, "garbage_t") == "12.1 0.0 12.1"
      and live.text_at("neighborhoods.0.id") == "a"
  })
}

test "the rows add up to the city where their nearest tenths wouldn't" {
  (a_kg, b_kg, shown) = each(
    (6030, 6040, "12.1 0.0 6.0 6.1"),
    (6070, 6060, "12.1 0.0 6.1 6.0"),
    (6040, 6040, "12.1 0.0 6.1 6.0"),
  )

  with_october_of(a_kg, b_kg, 3000, city => {
    expect column(tonnage_in_tonnes(city), "garbage_t") == shown
    monthly = city.sue.get("/reports/trend?from=2026-09&unit=tonnes")
    expect column_at(monthly, 1, "garbage_t") == shown
  })
}

test "unallocated is rounded with the neighborhoods, and wins a tie" {
  with_october_of(6040, 6040, 3000, city => {
    expect weigh(city.scale, "u", "u", "2026-10-09T09:00:00Z", 540).status() == 201
    expect column(tonnage_in_tonnes(city), "garbage_t") == "12.6 0.6 6.0 6.0"
  })
}

test "a row never shows more rejected than garbage" {
  with_october_of(6070, 6070, 3000, city => {
    expect weigh(city.scale, "u", "u", "2026-10-09T09:00:00Z", 3060, "recycling").status() == 201
    expect city.scale.put("/tickets/u/rejection", `{}`).status() == 204
    reply = tonnage_in_tonnes(city)
    expect column(reply, "rejected_t") == "3.1 3.1 0.0 0.0"
    expect column(reply, "garbage_t") == "15.2 3.1 6.1 6.0"
  })
}
