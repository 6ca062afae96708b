import json
import unicode
import server/scenarios
import ./scenes { City, draw_map, on, with_key, with_server, with_utc_city }

with scenarios

test "a street is in one neighborhood, however it's spelled" {
  with_server(() => {
    sue = draw_map()
    added = sue.post("/neighborhoods/south/streets", `{"streets":[" ELM   st","Pier Rd"]}`)
    expect added.json_at("moved") == `[{"name":"Elm St","neighborhood":"north"}]`

    streets = sue.get("/streets")
    expect streets.int_at("items.size") == 3 and streets.text_at("items.0.neighborhood") == "south"
    expect sue.post("/neighborhoods/west/streets", `{"streets":["Elm St"]}`).status() == 404
    expect sue.post("/neighborhoods/south/streets", `{"streets":["  "]}`).status() == 400
  })
}

test "a neighborhood can be renamed, and is removed only once it has no streets" {
  with_server(() => {
    sue = draw_map()
    expect sue.put("/neighborhoods/north", `{"name":"Uptown"}`).status() == 200
    expect sue.delete("/neighborhoods/south").status() == 409
    expect sue.delete("/streets/PIER%20RD").status() == 204
    expect sue.delete("/streets/Pier%20Rd").status() == 404
    expect sue.delete("/neighborhoods/south").status() == 204
    expect sue.get("/neighborhoods").json_at("items") == `[{"id":"north","name":"Uptown"}]`
  })
}

test "there may be 1,000 neighborhoods" {
  set_time_limit(120s)
  with_utc_city(city => {
    naming = `{"name":"Another"}`
    for i in 2..1000 {
      expect city.sue.put("/neighborhoods/n{i}", naming).status() == 201
    }

    refused = city.sue.put("/neighborhoods/c", naming)
    expect refused.status() == 409 and refused.text_at("error") == "too_many_neighborhoods"
    expect city.sue.put("/neighborhoods/a", naming).status() == 200

    expect city.sue.delete("/neighborhoods/n2").status() == 204
    expect city.sue.put("/neighborhoods/c", naming).status() == 201
  })
}

test "the council reads the map a page at a time, and can't change it" {
  with_server(() => {
    _ = draw_map()
    cal = with_key("council", "cal")
    first = cal.get("/streets?limit=2")
    last = cal.get("/streets?limit=2&cursor={first.text_at("next")}")
    expect last.text_at("items.0.name") == "Pier Rd" and last.json_at("next") == "null"
    expect cal.put("/neighborhoods/north", `{"name":"Mine"}`).status() == 403
  })
}

// These return the reply's status.
fn add(city: City, streets: [Text]) -> Int {
  city.sue.post("/neighborhoods/a/streets", json.object().put("streets", streets).finish()).status()
}

fn delete(city: City, street: Str) -> Int {
  city.sue.delete("/streets/{street.percent_encode()}").status()
}

test "no street is added along with one that couldn't be deleted" {
  with_utc_city(city => {
    before = city.sue.get("/streets").body
    expect add(city, ["New St", each("..", ".", "a/../b", "Oak\u{1A}")]) == 400
    expect city.sue.get("/streets").body == before
  })
}

test "a street may have slashes, dots and other marks" {
  with_utc_city(city => {
    street = each("1/2 Mile Rd", "St. Mary's Rd", "50% Way?")
    expect add(city, [street]) == 200 and delete(city, street) == 204
  })
}

test "tabs and line ends in a street's name count as spaces" {
  with_utc_city(city => {
    expect add(city, ["Elm\tSt\r"]) == 200 and delete(city, "Elm St") == 204
  })
}

test "a lift may name a street that can't be added" {
  with_utc_city(city => {
    city.post_load("x", on("Oak\u{1A}", 400), 6000)
    expect city.sue.get("/tickets/x").text_at("flag") == "unknown_streets"
  })
}

// Asks the server whether it would delete the street, by its name with plain spaces.
fn expect_added_just_if_deletable(city: City, street: Str) {
  plain = unicode.trim(street).words().list().join(" ")
  if plain.is_empty() or street.size > 200 or delete(city, plain) == 400 {
    expect add(city, [street]) == 400
  } else {
    expect add(city, [street]) == 200 and delete(city, plain) == 204
  }
}

test "a street of any name is added just if it can be deleted" (street: Text) {
  with_utc_city(city => expect_added_just_if_deletable(city, street))
}

test "so is one with any ASCII character, or any four that mean something in a path" {
  set_time_limit(120s)
  marks: List<Text> = ["", ".", "/", "\\", ";", "%", "\t", "x"]
  first = each(marks)
  with_utc_city(city => {
    for code in 0..128 {
      character = Text.from_latin1([u8(code)])
      expect_added_just_if_deletable(city, "{first}{character}..")
    }

    for second in marks {
      for third in marks {
        for last in marks {
          expect_added_just_if_deletable(city, "{first}{second}{third}{last}")
        }
      }
    }
  })
}
