import server/scenarios
import ./scenes { elm_and_pier, february, lift, new_city, on, weigh, with_server }

with scenarios

test "a covering truck's load is shared by what each neighborhood's bins weigh" {
  with_server(() => {
    city = new_city()

    // Bins weigh 10 kg in north and 20 kg in south, and no load has just one of them.
    for day in 1..=20 {
      (north, south) = if day % 2 == 0 { (90, 10) } else { (10, 90) }
      kg = 10 * north + 20 * south
      city.post_load("{day}", elm_and_pier(north, south), kg, at: february(day, 16), truck: "T1")
    }

    covered = on("Oak St", 50) + on("Pier Rd", 50)
    city.post_load("cover", covered, 1501, at: february(20, 16), truck: "T2")
    ticket = city.sue.get("/tickets/cover")
    (north, south) = (ticket.int_at("shares.0.kg"), ticket.int_at("shares.1.kg"))
    expect ticket.text_at("status") == "allocated" and ticket.int_at("lifts") == 100
    expect north + south == 1501 and (north - 500).abs() <= 10

    // Recycling has weights of its own, which here have only this load to go by.
    city.post_load("21", elm_and_pier(50, 50), 600, "recycling", february(21, 16), "T1")
    expect city.sue.get("/tickets/21").int_at("shares.0.kg") == 300
  })
}

test "a ticket with no lifts is unallocated until they arrive" {
  with_server(() => {
    city = new_city()
    _ = lift(city.t2, february(1, 8), "Elm St", 100)
    _ = weigh(city.scale, "1", "T1", february(1, 12), 1500)
    waiting = city.sue.get("/tickets/1")
    expect waiting.text_at("status") == "unallocated" and waiting.json_at("shares") == "[]"

    _ = lift(city.t1, february(1, 8), "Pier Rd", 100)
    expect city.sue.get("/tickets/1").json_at("shares") == `[{"neighborhood":"south","kg":1500}]`
    expect city.sue.get("/tickets/2").status() == 404
  })
}

test "a rejected load is still fitted with the recycling" {
  with_server(() => {
    city = new_city()
    city.post_load("1", elm_and_pier(50, 50), 1500, at: february(1, 16), truck: "T1")
    city.post_load("2", elm_and_pier(50, 50), 600, "recycling", february(2, 16), "T1")
    weights = city.sue.get("/reports/bin-weights?month=2027-02")
    expect weights.int_at("recycling.bins.0.grams") == 6000

    expect city.scale.put("/tickets/2/rejection", `{}`).status() == 204
    expect city.sue.get("/reports/bin-weights?month=2027-02").body == weights.body
  })
}
