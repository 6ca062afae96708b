import codec
import server/scenarios { kill, start }
import ./october {
  lift_late_and_rename, publish, redraw_map, reject_r1, void_and_add, with_first_edition,
  with_october,
}
import ./scenes {
  all_pages, City, in_2026, lift, listed, on, send_review, weigh, with_key, with_utc_city,
}

with scenarios

fn changes_in_october(city: City, limit: Int = 100) -> List<Text> {
  pages = all_pages(city.sue, "/months/2026-10/changes?limit={limit}")
  expect pages.all(page => page.int_at("items.size") <= limit)
  pages.flat_map(page => listed(page, ["id", "change"]))
}

test "a month with no edition has no changes" {
  with_october(city => {
    expect publish(city, month: "2026-09").status() == 201
    expect with_key("council", "cal").get("/months/2026-10/changes").body
      == `{"items":[],"next":null}`
  })
}

test "a rejection is a change until it's withdrawn or published" {
  with_first_edition(city => {
    reject_r1(city)
    kill()
    start([])
    expect changes_in_october(city) == ["r1 rejection"]

    is_published = each(false, true)
    if is_published {
      expect publish(city, "r1 was rejected").status() == 201
      expect changes_in_october(city).is_empty()
    }

    expect city.sue.delete("/tickets/r1/rejection").status() == 204
    expect changes_in_october(city).join(",") == if is_published { "r1 rejection" } else { "" }
  })
}

test "a ticket that counts in neither isn't listed" {
  with_first_edition(city => {
    void_and_add(city)
    expect changes_in_october(city) == ["g2 voided", "g3 added"]
    expect publish(city, "g2 was wrong").status() == 201
    expect changes_in_october(city).is_empty()
  })
}

test "moving a street changes the bins of its loads" {
  with_first_edition(city => {
    redraw_map(city)
    expect changes_in_october(city) == ["g2 bins"]
  })
}

test "a late lift is a change, even if it moves no kilogram" {
  with_first_edition(city => {
    lift_late_and_rename(city)
    expect changes_in_october(city) == ["g1 bins"]
  })
}

test "setting a load aside changes its bins, and so does a lift that's off the map" {
  with_first_edition(city => {
    expect send_review(city.sue, "g1", "set_aside").status() == 204
    expect lift(with_key("truck", "g2"), "2026-10-06T08:59:00Z", "New Way", 1).status() == 200
    expect changes_in_october(city) == ["g1 bins", "g2 bins"]
  })
}

test "a load whose shares only moved with the fit isn't listed" {
  with_october(city => {
    city.post_load("10", on("A St", 200) + on("B St", 200), 6000, at: in_2026("10-10"), truck: "T1")
    expect publish(city).status() == 201
    published = city.sue.get("/tickets/10").json_at("shares")

    city.post_load("g5", on("A St", 400), 7500, at: in_2026("10-11"))
    expect city.sue.get("/tickets/10").json_at("shares") != published
    expect changes_in_october(city) == ["g5 added"]
  })
}

test "changes are in order of time and then of id, each with the first that applies" {
  with_first_edition(city => {
    reject_r1(city)
    expect lift(with_key("truck", "r1"), "2026-10-07T08:59:00Z", "A St", 1).status() == 200
    void_and_add(city)
    for (id, at) in [("z", "10-01T00"), ("y", "10-01T00"), ("november", "11-01T00")] {
      expect weigh(city.scale, id, id, "2026-{at}:00:00Z", 10).status() == 201
    }

    expect changes_in_october(city, each(1, 2, 5))
      == ["y added", "z added", "g2 voided", "r1 rejection", "g3 added"]
    for query in ["cursor=nope", "limit=0", "limit=1001"] {
      expect city.sue.get("/months/2026-10/changes?{query}").status() == 400
    }
  })
}

test "a cursor may be from any month, both here and in the list of tickets" {
  with_utc_city(city => {
    expect publish(city).status() == 201
    for (id, day) in [("s", "09-05"), ("p", "10-05"), ("q", "10-06"), ("n", "11-04")] {
      expect weigh(city.scale, id, id, "2026-{day}T09:00:00Z", 500).status() == 201
    }

    for path in ["/tickets?month=2026-10&", "/months/2026-10/changes?"] {
      for (cursor, ids) in [("s", "p q"), ("p", "q"), ("n", "")] {
        reply = city.sue.get("{path}cursor={cursor}")
        expect listed(reply, ["id"]).join(" ") == ids and reply.json_at("next") == "null"
      }
    }

    expect city.sue.get("/months/2026-11/changes").json_at("items") == "[]"
    expect city.sue.get("/months/2026-11/changes?cursor=nope").status() == 400
  })
}

test "a load's bins are hashed as they were in earlier releases" {
  lifted = [
    Lifted { neighborhood: "a", liters: 120, count: 3 },
    Lifted { neighborhood: "b", liters: 240, count: 1 },
  ]

  expect codec.hex(hash_of(lifted))
    == "86b039c46d958c66d7a930b349c582d72f79ed512bc1d0c626f19fc120b96d88"
}
