import server/scenarios { Reply, kill, start, wait }
import ./october {
  lift_late_and_rename, post_load, publish, redraw_map, reject_r1, rows, void_and_add,
  with_first_edition, with_october,
}
import ./scenes { new_city, weigh, with_key, with_server }

with scenarios

fn conflict(reply: Reply) -> Text {
  expect reply.status() == 409
  reply.text_at("error")
}

test "a supervisor publishes a month that's over, once" {
  with_october(city => {
    for role in ["council", "scale", "truck"] {
      expect with_key(role, "x").post("/months/2026-10/editions", `{}`).status() == 403
    }

    live = city.sue.get("/reports/tonnage?month=2026-10")
    first = publish(city)
    expect first.status() == 201
    expect first.text_at("month") == "2026-10" and first.int_at("edition") == 1
    expect first.text_at("published.by") == "supervisor:sue"
    expect first.text_at("published.at").starts_with("2027-03-01T09:")
    expect first.text_at("published.note") == ""
    expect first.json_at("city")
      == `{"garbage_kg":12000,"recycling_kg":3000,"recycling_percent":20.0,"rejected_kg":0,"in_review_kg":0}`
    expect first.json_at("neighborhoods.0")
      == `{"id":"a","name":"Ash","garbage_kg":6000,"recycling_kg":3000,"recycling_percent":33.3,"rejected_kg":0,"in_review_kg":0}`
    for part in ["unallocated", "neighborhoods"] {
      expect first.json_at(part) == live.json_at(part)
    }

    expect conflict(publish(city)) == "unchanged"
    expect conflict(publish(city, month: "2027-03")) == "not_over"

    september = publish(city, month: "2026-09")
    expect september.status() == 201 and september.int_at("edition") == 1
    expect september.json_at("city")
      == `{"garbage_kg":0,"recycling_kg":0,"recycling_percent":null,"rejected_kg":0,"in_review_kg":0}`
    expect rows(september) == ["a Ash 0", "b Birch 0"]
  })
}

test "a month ends at the city's midnight, and that's checked before what's in review" {
  with_server(() => {
    city = new_city()
    expect scenes.lift(city.t1, "2027-03-01T07:00:00Z", "Elm St", 1).status() == 200
    expect weigh(city.scale, "x", "T1", "2027-03-01T08:00:00Z", 9000).status() == 201

    // March ends in Chicago at 05:00 UTC.
    wait(24h * 30 + 19h + 55m)
    expect conflict(publish(city, month: "2027-03")) == "not_over"
    wait(5m)
    expect conflict(publish(city, month: "2027-03")) == "in_review"
  })
}

test "a later edition needs a note, and both outlast a crash" {
  with_october(city => {
    first = publish(city)
    reject_r1(city)
    for note in [none, some(""), some(" \t\u{A0}")] { expect publish(city, note).status() == 400 }
    expect city.sue.post("/months/2026-10/editions", `{"note":null}`).status() == 400
    second = publish(city, "r1 was rejected")
    expect second.status() == 201 and second.int_at("edition") == 2
    expect second.int_at("city.garbage_kg") == 15_000

    kill()
    start([])
    cal = with_key("council", "cal")
    expect cal.get("/months/2026-10/editions/1").body == first.body
    expect cal.get("/months/2026-10/editions/2").body == second.body
    expect second.text_at("published.note") == "r1 was rejected"
    for path in ["2026-10/editions/3", "2026-10/editions/0", "2026-09/editions/1", "x/editions/1"] {
      expect cal.get("/months/{path}").status() == 404
    }
  })
}

test "a load in review stops publishing, even if it weighs nothing" {
  with_october(city => {
    (kg, flag) = each((60_000, "too_heavy"), (0, "too_light"))
    post_load(city, "x", "10-08", "A St", kg)
    expect city.sue.get("/tickets/x").text_at("flag") == flag
    expect conflict(publish(city)) == "in_review"
    expect city.sue.get("/months/2026-10/editions/1").status() == 404

    expect city.sue.put("/tickets/x/review", `{"verdict":"accept","revision":1}`).status() == 204
    first = publish(city)
    expect first.status() == 201
    expect first.int_at("city.garbage_kg") == 12_000 + kg and first.int_at("city.in_review_kg") == 0
  })
}

test "a load in review is named before a month that's unchanged, or a missing note" {
  with_first_edition(city => {
    post_load(city, "x", "10-08", "A St", each(0, 60_000))
    expect conflict(publish(city)) == "in_review"
  })
}

test "an unallocated ticket doesn't stop publishing" {
  with_first_edition(city => {
    void_and_add(city)
    second = publish(city, "g2 was wrong")
    expect second.status() == 201
    expect second.int_at("city.garbage_kg") == 6500
    expect second.int_at("unallocated.garbage_kg") == 500
  })
}

test "an edition keeps the neighborhoods and names that it was published with" {
  with_first_edition(city => {
    redraw_map(city)
    expect rows(publish(city, "b is now in a")) == ["a Alder 12000", "c Cedar 0"]
    expect rows(city.sue.get("/months/2026-10/editions/1")) == ["a Ash 6000", "b Birch 6000"]
  })
}

test "a month is unchanged until a kilogram moves" {
  with_first_edition(city => {
    lift_late_and_rename(city)
    expect city.sue.put("/neighborhoods/c", `{"name":"Cedar"}`).status() == 201
    expect conflict(publish(city, "a late lift")) == "unchanged"
  })
}
