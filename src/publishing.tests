import tasks
import server/scenarios { Reply, kill, power_loss, start, wait }
import ./october {
  lift_late_and_rename, publish, redraw_map, reject_r1, rows, void_and_add, with_first_edition,
  with_october,
}
import ./scenes {
  elm_and_pier, City, in_2026, lift, new_city, on, send_review, weigh, with_key, with_server,
  with_utc_city,
}

with scenarios

fn conflict(reply: Reply) -> Text {
  expect reply.status() == 409
  reply.text_at("error")
}

test "a supervisor publishes a month that's over, once" {
  with_october(city => {
    for role in ["council", "scale", "truck"] {
      expect with_key(role, "x").post("/months/2026-10/editions", `{}`).status() == 403
    }

    live = city.sue.get("/reports/tonnage?month=2026-10")
    first = publish(city)
    expect first.status() == 201
    expect first.text_at("month") == "2026-10" and first.int_at("edition") == 1
    expect first.text_at("published.by") == "supervisor:sue"
    expect first.text_at("published.at").starts_with("2027-03-01T09:")
    expect first.text_at("published.note") == ""
    expect first.json_at("city")
      == `{"garbage_kg":12000,"recycling_kg":3000,"recycling_percent":20.0,"rejected_kg":0,"in_review_kg":0}`
    expect first.json_at("neighborhoods.0")
      == `{"id":"a","name":"Ash","garbage_kg":6000,"recycling_kg":3000,"recycling_percent":33.3,"rejected_kg":0,"in_review_kg":0}`
    for part in ["unallocated", "neighborhoods"] {
      expect first.json_at(part) == live.json_at(part)
    }

    expect conflict(publish(city)) == "unchanged"
    expect conflict(publish(city, month: "2027-03")) == "not_over"

    september = publish(city, month: "2026-09")
    expect september.status() == 201 and september.int_at("edition") == 1
    expect september.json_at("city")
      == `{"garbage_kg":0,"recycling_kg":0,"recycling_percent":null,"rejected_kg":0,"in_review_kg":0}`
    expect rows(september) == ["a Ash 0", "b Birch 0"]
  })
}

test "the example in README.md gives the rates that it shows" {
  with_server(() => {
    city = new_city()
    city.post_load("1", elm_and_pier(300, 100), 5400)
    city.post_load("2", elm_and_pier(100, 300), 6600)
    city.post_load("3", elm_and_pier(300, 100), 3300, "recycling")
    city.post_load("4", elm_and_pier(100, 300), 2700, "recycling")

    edition = publish(city)
    expect rows(edition) == ["north North End 4966", "south South Shore 7034"]
    expect [0, 1].map(i => edition.json_at("neighborhoods.{i}.recycling_percent")).join(" ")
      == "41.5 26.1"
  })
}

test "a month ends at the city's midnight, and that's checked before what's in review" {
  with_server(() => {
    city = new_city()
    city.post_load("x", on("Elm St", 1), 9000, at: "2027-03-01T08:00:00Z")

    // March ends in Chicago at 05:00 UTC.
    wait(24h * 30 + 19h + 55m)
    expect conflict(publish(city, month: "2027-03")) == "not_over"
    wait(5m)
    expect conflict(publish(city, month: "2027-03")) == "in_review"
  })
}

test "a later edition needs a note, and both outlast a crash" {
  with_october(city => {
    first = publish(city)
    reject_r1(city)
    for note in [none, some(""), some(" \t\u{A0}")] { expect publish(city, note).status() == 400 }
    expect city.sue.post("/months/2026-10/editions", `{"note":null}`).status() == 400
    second = publish(city, "r1 was rejected")
    expect second.status() == 201 and second.int_at("edition") == 2
    expect second.int_at("city.garbage_kg") == 15_000

    kill()
    start([])
    cal = with_key("council", "cal")
    expect cal.get("/months/2026-10/editions/1").body == first.body
    expect cal.get("/months/2026-10/editions/2").body == second.body
    expect second.text_at("published.note") == "r1 was rejected"
    for path in ["2026-10/editions/3", "2026-10/editions/0", "2026-09/editions/1", "x/editions/1"] {
      expect cal.get("/months/{path}").status() == 404
    }
  })
}

test "a load in review stops publishing, even if it weighs nothing" {
  with_october(city => {
    (kg, flag) = each((60_000, "too_heavy"), (0, "too_light"))
    city.post_load("x", on("A St", 400), kg, at: in_2026("10-08"))
    expect city.sue.get("/tickets/x").text_at("flag") == flag
    expect conflict(publish(city)) == "in_review"
    expect city.sue.get("/months/2026-10").body
      == `{"month":"2026-10","outdated":false,"editions":[],"difference":null}`

    expect send_review(city.sue, "x", "accept").status() == 204
    first = publish(city)
    expect first.status() == 201
    expect first.int_at("city.garbage_kg") == 12_000 + kg and first.int_at("city.in_review_kg") == 0
  })
}

test "a load in review is named before a month that's unchanged, or a missing note" {
  with_first_edition(city => {
    city.post_load("x", on("A St", 400), each(0, 60_000), at: in_2026("10-08"))
    expect conflict(publish(city)) == "in_review"
  })
}

test "an unallocated ticket with no flag doesn't stop publishing" {
  with_first_edition(city => {
    void_and_add(city)
    second = publish(city, "g2 was wrong")
    expect second.status() == 201
    expect second.int_at("city.garbage_kg") == 6500
    expect second.int_at("unallocated.garbage_kg") == 500
  })
}

test "a suspected second weighing stops publishing until it's voided" {
  with_utc_city(city => {
    city.weigh_twice(in_2026("10-05"), again_at: in_2026("10-05", hour: 10))
    expect conflict(publish(city)) == "maybe_reweighed"
    expect city.sue.get("/months/2026-10").json_at("editions") == "[]"

    expect city.sue.post("/tickets/g/void", `{}`).status() == 204
    expect publish(city).int_at("city.garbage_kg") == 3000
  })
}

test "a suspected second weighing is published after a review of either verdict" {
  with_utc_city(city => {
    city.weigh_twice(in_2026("10-05"), again_at: in_2026("10-05", hour: 10))
    expect send_review(city.sue, "g", each("accept", "set_aside")).status() == 204
    g = city.sue.get("/tickets/g")
    expect g.text_at("status") == "unallocated" and g.text_at("flag") == "maybe_reweighed"
    expect publish(city).int_at("city.garbage_kg") == 5980
  })
}

test "a second weighing that was reviewed before it was suspected is published" {
  with_utc_city(city => {
    city.post_load("r", on("A St", 400), 3000, "recycling", truck: "T1")
    expect weigh(city.scale, "g", "T1", "2026-10-05T10:00:00Z", 2980).status() == 201
    expect city.sue.get("/tickets/g").json_at("flag") == "null"
    expect send_review(city.sue, "g", "accept").status() == 204

    expect city.scale.put("/tickets/r/rejection", `{}`).status() == 204
    expect city.sue.get("/tickets/g").text_at("flag") == "maybe_reweighed"
    expect publish(city).int_at("city.garbage_kg") == 5980
  })
}

test "a suspected second weighing stops only its own month" {
  with_utc_city(city => {
    city.weigh_twice(in_2026("10-31", hour: 23), again_at: in_2026("11-01", hour: 1))
    expect publish(city).status() == 201
    expect conflict(publish(city, month: "2026-11")) == "maybe_reweighed"
  })
}

test "a suspected second weighing is named after a load in review, and before `unchanged`" {
  with_utc_city(city => {
    // Rejecting r makes g suspect, and moves none of November's kilograms.
    city.weigh_twice(in_2026("10-31", hour: 23), again_at: in_2026("11-01", hour: 1))
    expect city.sue.delete("/tickets/r/rejection").status() == 204
    expect publish(city, month: "2026-11").status() == 201
    expect city.scale.put("/tickets/r/rejection", `{}`).status() == 204
    expect city.sue.get("/months/2026-11").json_at("outdated") == "false"
    expect conflict(publish(city, month: "2026-11")) == "maybe_reweighed"

    city.post_load("x", on("A St", 400), 60_000, at: in_2026("11-08"))
    expect conflict(publish(city, month: "2026-11")) == "in_review"
  })
}

test "an edition keeps the neighborhoods and names that it was published with" {
  with_first_edition(city => {
    redraw_map(city)
    expect rows(publish(city, "b is now in a")) == ["a Alder 12000", "c Cedar 0"]
    expect rows(city.sue.get("/months/2026-10/editions/1")) == ["a Ash 6000", "b Birch 6000"]
  })
}

test "a month is unchanged until a kilogram moves" {
  with_first_edition(city => {
    lift_late_and_rename(city)
    expect city.sue.put("/neighborhoods/c", `{"name":"Cedar"}`).status() == 201
    expect city.sue.get("/months/2026-10").json_at("outdated") == "false"
    expect conflict(publish(city, "a late lift")) == "unchanged"
  })
}

test "a month lists its own editions, oldest first" {
  with_october(city => {
    first = publish(city)
    reject_r1(city)
    second = publish(city, "r1 was rejected")
    expect publish(city, month: each("2026-09", "2026-11")).status() == 201

    month = with_key("council", "cal").get("/months/2026-10")
    expect month.json_at("outdated") == "false" and month.int_at("editions.size") == 2
    for i, saved in [first, second] {
      expect month.int_at("editions.{i}.edition") == i + 1
      expect month.json_at("editions.{i}.published") == saved.json_at("published")
    }
  })
}

const no_difference = `{"garbage_kg":0,"recycling_kg":0,"rejected_kg":0,"in_review_kg":0}`

test "a late rejection outdates a month, until it's withdrawn" {
  with_first_edition(city => {
    reject_r1(city)
    month = city.sue.get("/months/2026-10")
    expect month.json_at("outdated") == "true"
    expect month.json_at("difference.city")
      == `{"garbage_kg":3000,"recycling_kg":-3000,"rejected_kg":3000,"in_review_kg":0}`
    expect month.json_at("difference.unallocated") == no_difference
    expect month.json_at("difference.neighborhoods")
      == `[{"id":"a","garbage_kg":3000,"recycling_kg":-3000,"rejected_kg":3000,"in_review_kg":0}]`

    expect city.sue.delete("/tickets/r1/rejection").status() == 204
    restored = city.sue.get("/months/2026-10")
    expect restored.json_at("outdated") == "false"
    expect restored.json_at("difference.city") == no_difference
    expect restored.json_at("difference.neighborhoods") == "[]"
  })
}

test "the difference is the live figures less the latest edition's" {
  with_first_edition(city => {
    void_and_add(city)
    month = city.sue.get("/months/2026-10")
    expect month.int_at("difference.city.garbage_kg") == -5500
    expect month.int_at("difference.unallocated.garbage_kg") == 500
    expect month.json_at("difference.neighborhoods")
      == `[{"id":"b","garbage_kg":-6000,"recycling_kg":0,"rejected_kg":0,"in_review_kg":0}]`
  })
}

test "a row that's missing on either side counts as zeros" {
  with_first_edition(city => {
    expect city.sue.put("/neighborhoods/B", `{"name":"Beech"}`).status() == 201
    expect city.sue.post("/neighborhoods/B/streets", `{"streets":["B St"]}`).status() == 200
    expect city.sue.delete("/neighborhoods/b").status() == 204

    month = city.sue.get("/months/2026-10")
    expect month.json_at("outdated") == "true" and month.json_at("difference.city") == no_difference
    expect month.int_at("difference.neighborhoods.size") == 2
    for i, (id, kg) in [("B", 6000), ("b", -6000)] {
      expect month.text_at("difference.neighborhoods.{i}.id") == id
      expect month.int_at("difference.neighborhoods.{i}.garbage_kg") == kg
    }
  })
}

test "a change of time zone can count a load in two months" {
  with_utc_city(city => {
    start(["TIME_ZONE=America/Chicago"])
    city.post_load("x", on("A St", 400), 6000, at: in_2026("11-01", hour: 2))
    expect publish(city).status() == 201

    start(["TIME_ZONE=UTC"])
    expect city.sue.get("/months/2026-10/editions/1").int_at("city.garbage_kg") == 6000
    expect city.sue.get("/months/2026-10").json_at("outdated") == "true"
    expect city.sue.get("/months/2026-10/changes").json_at("items") == "[]"

    path = "/reports/tonnage?from=2026-10&to=2026-11"
    expect city.sue.get(path).int_at("city.garbage_kg") == 12_000
    expect city.sue.get("{path}&live=true").int_at("city.garbage_kg") == 6000
  })
}

// Gives October one small load, which is r1, so that many orders of a race can be tried.
fn with_one_load(scene: fn(City)) {
  with_utc_city(city => {
    city.post_load("r1", on("A St", 1), 10, "recycling", truck: "T1")
    scene(city)
  })
}

test "of several who publish at once, one does" {
  with_one_load(city => {
    replies = simulate(only: [], () => tasks.map_index(3, _ => publish(city, "mine")))
    expect replies.count(reply => reply.status() == 201) == 1
    expect replies.all(reply => reply.status() == 201 or conflict(reply) == "unchanged")
    expect city.sue.get("/months/2026-10").int_at("editions.size") == 1
  })
}

test "a rejection that races with publishing is in the edition, or else is shown as a change" {
  with_one_load(city => {
    replies = simulate(only: [], () => tasks.map_index(3, i => match i {
      0 => publish(city)
      1 => city.scale.put("/tickets/r1/rejection", `{}`)
      else => city.sue.get("/reports/tonnage?month=2026-10")
    }))

    is_late = replies[0].int_at("city.rejected_kg") == 0
    expect replies[0].int_at("neighborhoods.0.recycling_kg") == if is_late { 10 } else { 0 }
    expect city.sue.get("/months/2026-10").json_at("outdated") == "{is_late}"
    expect city.sue.get("/months/2026-10/changes").int_at("items.size")
      == if is_late { 1 } else { 0 }
    expect replies[2].int_at("city.garbage_kg") + replies[2].int_at("city.recycling_kg") == 10
  })
}

test "whatever fails, an edition that was acknowledged is kept, and none is half saved" {
  set_time_limit(5m)
  with_one_load(city => {
    reply = simulate(() => publish(city))
    power_loss()
    start([])

    kept = city.sue.get("/months/2026-10/editions/1")
    if reply.end is :status(201) { expect kept.body == reply.body }
    expect publish(city).status() == if kept.status() == 200 { 409 } else { 201 }
    reject_r1(city)
    expect city.sue.get("/months/2026-10/changes").json_at("items")
      == `[{"id":"r1","change":"rejection"}]`
  })
}
