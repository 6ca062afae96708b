import tasks
import server/scenarios { Reply }
import ./october { publish }
import ./scenes {
  City, elm_and_pier, february, in_2026, lift, listed, new_city, on, send_review, weigh, with_key,
  with_server, with_utc_city,
}
import ./towns { fitted_loads, post_plain_town, with_plain_town }

with scenarios

// Tickets 1 to 4 are ordinary, and 5 is far too heavy.
fn city_with_heavy_load() -> City {
  city = new_city()
  for day in 1..=4 {
    city.post_load("{day}", elm_and_pier(50, 50), 1500, at: february(day, 16), truck: "T1")
  }

  city.post_load("5", elm_and_pier(80, 20), 6000, at: february(5, 16), truck: "T1")
  city
}

fn status_of(city: City, id: Str) -> Text { city.sue.get("/tickets/{id}").text_at("status") }

test "an accepted load leaves the queue, and still doesn't skew the others" {
  with_server(() => {
    city = city_with_heavy_load()
    flagged = city.sue.get("/tickets/5")
    expect flagged.text_at("flag") == "too_heavy" and flagged.int_at("expected_kg") == 1500

    for client in [city.t1, city.scale, with_key("council", "cal")] {
      expect send_review(client, "5", "accept").status() == 403
    }

    expect send_review(city.sue, "6", "accept").status() == 404
    expect send_review(city.sue, "5", "accept", note: "flood debris").status() == 204
    accepted = city.sue.get("/tickets/5")
    expect accepted.text_at("status") == "allocated" and accepted.int_at("shares.0.kg") == 4800
    expect accepted.text_at("review.remark.by") == "supervisor:sue"
    expect city.sue.get("/tickets?status=in_review").int_at("items.size") == 0
    expect city.sue.get("/tickets/1").int_at("shares.0.kg") == 750
  })
}

test "a load that's set aside is unallocated, until it's accepted" {
  with_server(() => {
    city = city_with_heavy_load()
    _ = send_review(city.sue, "5", "set_aside")
    page = city.sue.get("/tickets?status=unallocated")
    expect page.text_at("items.0.id") == "5" and page.json_at("items.0.shares") == "[]"

    _ = send_review(city.sue, "5", "accept")
    expect status_of(city, "5") == "allocated"
  })
}

test "a review lapses when the load's lifts change, and only then" {
  with_server(() => {
    city = city_with_heavy_load()
    verdict = each("accept", "set_aside")
    _ = send_review(city.sue, "5", verdict)

    expect lift(city.t1, february(5, 15), "Elm St", 80).int_at("repeated") == 80
    _ = weigh(city.scale, "before-its-lifts", "T1", february(5, 1), 40)
    expect status_of(city, "5") != "in_review"

    _ = lift(city.t1, february(5, 13), "Oak St", 1)
    expect status_of(city, "5") == "in_review"
    expect send_review(city.sue, "5", verdict).text_at("error") == "stale_revision"
  })
}

// Ticket 6 weighs more than its bins could, but that isn't judged, since New Way isn't on the map.
fn city_with_unjudged_load(elm_bins: Int) -> City {
  city = new_city()
  bins = on("Elm St", elm_bins) + on("New Way", 1)
  city.post_load("6", bins, 15_000, at: february(6, 16), truck: "T1")
  city
}

fn map_new_way(city: City) {
  expect city.sue.post("/neighborhoods/south/streets", `{"streets":["New Way"]}`).status() == 200
}

test "accepting a load's unknown street doesn't accept a weight that hadn't been judged" {
  with_server(() => {
    city = city_with_unjudged_load(elm_bins: each(1, 0))
    expect send_review(city.sue, "6", "accept").status() == 204
    expect status_of(city, "6") != "in_review"

    map_new_way(city)
    expect city.sue.get("/tickets/6").text_at("flag") == "too_heavy"
    expect status_of(city, "6") == "in_review"

    expect send_review(city.sue, "6", "accept").status() == 204
    expect status_of(city, "6") == "allocated"
  })
}

test "a review that races with a change to the map never accepts a weight that it didn't see" {
  with_server(() => {
    city = city_with_unjudged_load(elm_bins: 1)
    stale = "unknown_streets"
    _ = simulate(only: [], () => tasks.map_index(2, i => match i {
      0 => expect send_review(city.sue, "6", "accept", flag: stale).status() is 204 | 409
      else => map_new_way(city)
    }))

    expect send_review(city.sue, "6", "accept", flag: stale).text_at("error") == "stale_flag"
    expect status_of(city, "6") == "in_review"

    fresh = "too_heavy"
    expect send_review(city.sue, "6", "accept", flag: fresh).status() == 204
    expect status_of(city, "6") == "allocated"

    _ = city.sue.delete("/streets/New%20Way")
    expect send_review(city.sue, "6", "accept", flag: fresh).text_at("error") == "stale_flag"
    expect send_review(city.sue, "6", "accept", flag: stale).status() == 204
  })
}

test "a void ticket stays on record, and gives its lifts to the one that replaces it" {
  with_server(() => {
    city = city_with_heavy_load()
    expect city.scale.post("/tickets/5/void", `{}`).status() == 403
    expect city.sue.post("/tickets/5/void", `{"note":"typo"}`).status() == 204
    expect weigh(city.scale, "5b", "T1", february(5, 16), 1500).status() == 201

    // A late repeat of the wrong ticket doesn't bring it back.
    expect weigh(city.scale, "5", "T1", february(5, 16), 6000).status() == 200
    voided = city.sue.get("/tickets/5")
    expect voided.text_at("status") == "void" and voided.text_at("voided.note") == "typo"
    expect voided.json_at("shares") == "[]"
    expect city.sue.get("/tickets/5b").int_at("shares.0.kg") == 1200

    expect city.sue.post("/tickets/5/void", `{}`).status() == 409
    expect send_review(city.sue, "5", "accept", revision: 2).text_at("error") == "void"
  })
}

test "a rejected recycling load keeps its shares and counts as garbage, until that's withdrawn" {
  with_server(() => {
    city = new_city()
    city.post_load("1", elm_and_pier(75, 25), 800, "recycling", february(1, 16), "T1")
    city.post_load("2", elm_and_pier(50, 50), 1500, at: february(2, 16), truck: "T1")
    expect city.t1.put("/tickets/1/rejection", `{}`).status() == 403
    expect city.scale.put("/tickets/2/rejection", `{}`).text_at("error") == "not_recycling"
    expect city.scale.put("/tickets/1/rejection", `{"note":"diapers"}`).status() == 204
    expect city.sue.put("/tickets/1/rejection", `{}`).status() == 204

    rejected = city.sue.get("/tickets/1")
    expect rejected.text_at("stream") == "recycling" and rejected.text_at("counted_as") == "garbage"
    expect rejected.text_at("rejection.note") == "diapers" and rejected.int_at("shares.0.kg") == 600

    expect city.scale.delete("/tickets/1/rejection").status() == 403
    expect city.sue.delete("/tickets/1/rejection").status() == 204
    expect city.sue.get("/tickets/1").text_at("counted_as") == "recycling"
  })
}

test "a rejected load still counts as garbage after its weight is mended" {
  with_server(() => {
    city = new_city()
    city.post_load("1", elm_and_pier(75, 25), 8000, "recycling", february(1, 16), "T1")
    expect city.scale.put("/tickets/1/rejection", `{"note":"diapers"}`).status() == 204
    expect city.sue.post("/tickets/1/void", `{"note":"typo"}`).status() == 204
    expect weigh(city.scale, "1b", "T1", february(1, 16), 800, "recycling").status() == 201

    report = city.sue.get("/reports/tonnage?to=2027-02")
    expect report.int_at("city.recycling_kg") == 0 and report.int_at("city.garbage_kg") == 800
    expect city.sue.get("/tickets/1b").text_at("rejection.note") == "diapers"
  })
}

test "a withdrawn rejection doesn't come back with a later ticket, whatever the ids are" {
  with_server(() => {
    city = new_city()
    city.post_load("1", elm_and_pier(75, 25), 8000, "recycling", february(1, 16), "T1")
    _ = city.scale.put("/tickets/1/rejection", `{}`)
    _ = city.sue.post("/tickets/1/void", `{}`)

    second = each("0", "2")
    _ = weigh(city.scale, second, "T1", february(1, 16), 80, "recycling")
    expect city.sue.delete("/tickets/{second}/rejection").status() == 204
    expect city.sue.post("/tickets/{second}/void", `{}`).status() == 204

    _ = weigh(city.scale, "third", "T1", february(1, 16), 800, "recycling")
    expect city.sue.get("/tickets/third").text_at("counted_as") == "recycling"
  })
}

// Posts a ticket for 3,000 kg of recycling, at some minutes past 09:00 on October 1.
fn post_ticket(city: City, id: Str, truck: Str, minute: Int, replaces: Str? = none) -> Reply {
  at = "2026-10-01T09:{minute.zero_pad(2)}:00Z"
  weigh(city.scale, id, truck, at, 3000, "recycling", replaces)
}

fn void_rejected_r1(city: City, bins: Int = 400) {
  city.post_load("r1", on("A St", bins), 3000, "recycling", in_2026("10-01"), "T1")
  expect city.scale.put("/tickets/r1/rejection", `{}`).status() == 204
  expect city.sue.post("/tickets/r1/void", `{}`).status() == 204
}

test "a rejected load still counts as garbage after its time and then its truck are mended" {
  with_utc_city(city => {
    void_rejected_r1(city)
    expect post_ticket(city, "r2", "T1", 1, replaces: "r1").status() == 201
    r2 = city.sue.get("/tickets/r2")
    expect r2.text_at("replaces") == "r1" and r2.text_at("counted_as") == "garbage"
    expect r2.json_at("shares") == `[{"neighborhood":"a","kg":3000}]`
    expect city.sue.get("/tickets/r1").json_at("replaces") == "null"

    expect city.sue.post("/tickets/r2/void", `{}`).status() == 204
    expect post_ticket(city, "r3", "T2", 1, replaces: "r2").status() == 201
    r3 = city.sue.get("/tickets/r3")
    expect r3.text_at("status") == "unallocated" and r3.text_at("counted_as") == "garbage"

    report = city.sue.get("/reports/tonnage?from=2026-10&to=2026-10")
    expect ["garbage_kg", "rejected_kg", "recycling_kg"].map(at => report.int_at("city.{at}"))
      == [3000, 3000, 0]
  })
}

test "only a void ticket is replaced, only once, and a repeat doesn't bring its rejection back" {
  with_utc_city(city => {
    void_rejected_r1(city)
    expect post_ticket(city, "r2", "T1", 1, replaces: "r1").status() == 201
    expect city.sue.post("/tickets/r2/void", `{}`).status() == 204
    expect post_ticket(city, "r3", "T2", 1, replaces: "r2").status() == 201

    for (named, code) in [
      ("r1", "already_replaced"),
      ("r3", "not_void"),
      ("nope", "no_such_ticket"),
      ("r4", "no_such_ticket"),
    ] {
      refused = post_ticket(city, "r4", "T1", 30, replaces: named)
      expect refused.status() == 409 and refused.text_at("error") == code
      expect city.sue.get("/tickets/r4").status() == 404
    }

    expect post_ticket(city, "r3", "T2", 1, replaces: "r2").status() == 200
    for differs in [post_ticket(city, "r3", "T2", 1), post_ticket(city, "r3", "T2", 1, "r1")] {
      expect differs.status() == 409 and differs.text_at("error") == "ticket_differs"
    }

    expect city.sue.delete("/tickets/r3/rejection").status() == 204
    expect post_ticket(city, "r3", "T2", 1, replaces: "r2").status() == 200
    scenarios.kill()
    scenarios.start([])
    expect city.sue.get("/tickets/r3").text_at("counted_as") == "recycling"
    expect post_ticket(city, "r4", "T1", 30, replaces: "r2").text_at("error") == "already_replaced"
  })
}

test "of the tickets that name a void one at once, just one replaces it" {
  with_utc_city(city => {
    void_rejected_r1(city, bins: 1)
    statuses = simulate(only: [], () => tasks.map_index(3, i => {
      post_ticket(city, "new-{i}", "T2", i, replaces: "r1").status()
    }))

    expect statuses.sorted() == [201, 409, 409]
    expect city.sue.get("/reports/tonnage?to=2026-10").int_at("city.rejected_kg") == 3000
  })
}

// T1's load q is an ordinary one, of 400 bins on B St.
fn post_and_set_aside_q(city: City) {
  city.post_load("q", on("B St", 400), 6000, truck: "T1")
  expect send_review(city.sue, "q", "set_aside").status() == 204
}

test "a supervisor is asked again when a late lift undoes a set_aside" {
  set_time_limit(120s)
  (verdict, status) = each(("accept", "allocated"), ("set_aside", "unallocated"))
  with_plain_town(city => {
    post_and_set_aside_q(city)
    expect lift(city.t1, "2026-10-05T08:59:00Z", "B St", 1).status() == 200
    q = city.sue.get("/tickets/q")
    expect q.text_at("status") == "in_review" and q.text_at("flag") == "lifts_changed"
    expect q.json_at("shares") == `[{"neighborhood":"b","kg":6000}]`

    expect listed(city.sue.get("/tickets?flag=lifts_changed"), ["id"]) == ["q"]
    expect fitted_loads(city) == 21
    refusal = publish(city)
    expect refusal.status() == 409 and refusal.text_at("error") == "in_review"

    seen: Str? = each(none, some("lifts_changed"))
    expect send_review(city.sue, "q", verdict, revision: 2, flag: seen).status() == 204
    expect status_of(city, "q") == status and city.sue.get("/tickets/q").json_at("flag") == "null"
    expect publish(city).status() == 201
  })
}

test "a supervisor is asked again when mending the previous ticket undoes a set_aside" {
  with_plain_town(city => {
    at = in_2026("10-05", hour: 5)
    city.post_load("p", on("A St", 400), 6000, at: at, truck: "T1")
    post_and_set_aside_q(city)

    expect city.sue.post("/tickets/p/void", `{}`).status() == 204
    expect weigh(city.scale, "p2", "T1", at, 6100, replaces: "p").status() == 201
    q = city.sue.get("/tickets/q")
    expect q.text_at("status") == "in_review" and q.text_at("flag") == "lifts_changed"
  })
}

test "accepting a load that has no flag covers a weight that's flagged later" {
  with_utc_city(city => {
    city.post_load("x", on("A St", 400), 24_000)
    expect city.sue.get("/tickets/x").json_at("flag") == "null"
    expect send_review(city.sue, "x", "accept").status() == 204

    post_plain_town(city)
    x = city.sue.get("/tickets/x")
    expect x.text_at("flag") == "too_heavy" and x.text_at("status") == "allocated"
    expect x.int_at("expected_kg") == 6000
    expect fitted_loads(city) == 20
    expect publish(city).int_at("city.garbage_kg") == 144_000
  })
}

test "a review's null flag counts as missing" {
  with_utc_city(city => {
    city.post_load("x", on("A St", 399) + on("Z St", 1), 6000)
    expect send_review(city.sue, "x", "accept", flag: "too_heavy").status() == 409
    null_flag = `{"verdict":"accept","revision":1,"flag":null}`
    expect city.sue.put("/tickets/x/review", null_flag).status() == 204

    x = city.sue.get("/tickets/x")
    expect x.text_at("status") == "allocated" and x.text_at("flag") == "unknown_streets"
  })
}

test "only publishing takes a null note, and a long one is refused before any 409" {
  with_utc_city(city => {
    city.post_load("r", on("A St", 400), 3000, "recycling")
    null_note = `{"note":null}`
    in_review = `{"verdict":"accept","revision":1,"note":null}`
    expect city.sue.put("/tickets/r/review", in_review).status() == 400
    expect city.sue.put("/tickets/r/rejection", null_note).status() == 400
    expect city.sue.post("/tickets/r/void", null_note).status() == 400

    first = city.sue.post("/months/2026-10/editions", null_note)
    expect first.status() == 201 and first.text_at("published.note") == ""

    expect publish(city, "x".repeat(1001), "2099-01").status() == 400
    early = publish(city, "x".repeat(1000), "2099-01")
    expect early.status() == 409 and early.text_at("error") == "not_over"
  })
}
