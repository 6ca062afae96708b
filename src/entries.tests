import server/scenarios
import ./scenes { february, lift, new_city, on, weigh, with_server }

with scenarios

test "a load with a street that isn't on the map is in review until it is" {
  with_server(() => {
    city = new_city()
    _ = lift(city.t1, february(1, 8), "New Way", 50)
    _ = weigh(city.scale, "1", "T1", february(1, 12), 1500)
    expect city.sue.get("/tickets/1").text_at("status") == "unallocated"

    _ = lift(city.t1, february(1, 9), "Elm St", 50)
    flagged = city.sue.get("/tickets/1")
    expect flagged.text_at("status") == "in_review" and flagged.text_at("flag") == "unknown_streets"
    expect flagged.json_at("unknown_streets") == `["new way"]`
      and flagged.int_at("shares.0.kg") == 1500

    _ = city.sue.post("/neighborhoods/south/streets", `{"streets":["New Way"]}`)
    mended = city.sue.get("/tickets/1")
    expect mended.text_at("status") == "allocated" and mended.int_at("shares.1.kg") == 750
  })
}

test "a ticket names its first 20 unknown streets, and counts them all" {
  with_server(() => {
    city = new_city()
    for i in reverse 0..22 { _ = lift(city.t1, february(1, i), "Lane {i.zero_pad(2)}", 2) }
    _ = weigh(city.scale, "1", "T1", february(1, 23), 1500)
    ticket = city.sue.get("/tickets/1")
    expect ticket.int_at("unknown_streets.size") == 20
    expect ticket.text_at("unknown_streets.19") == "lane 19"
    expect ticket.int_at("unknown_street_count") == 22

    _ = city.sue.post("/neighborhoods/south/streets", `{"streets":["Lane 00","Lane 01"]}`)
    expect city.sue.get("/tickets/1").text_at("unknown_streets.19") == "lane 21"
  })
}

test "every bin counts by its size, whichever of a neighborhood's streets it's on" {
  with_server(() => {
    city = new_city()
    bins = on("Pier Rd", 10, 120) + on("Elm St", 20) + on("Oak St", 30) + on("Oak St", 2, 1100)
    city.post_load("1", bins, 1540)

    // With one load to go by, every bin is taken to hold the same for each liter, which is 100 g.
    ticket = city.sue.get("/tickets/1")
    expect ticket.json_at("shares")
      == `[{"neighborhood":"north","kg":1420},{"neighborhood":"south","kg":120}]`
    expect ["loaded_kg", "empty_kg", "net_kg", "expected_kg", "lifts"].map(at => ticket.int_at(at))
      == [11_540, 10_000, 1540, 1540, 62]
  })
}
