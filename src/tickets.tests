import server/scenarios
import ./scenes { february, lift, weigh, with_key, with_server }

with scenarios

test "a ticket is saved once, and a bad one is refused" {
  with_server(() => {
    scale = with_key("scale", "dump")
    first = weigh(scale, "1", "T1", february(1, 12), 5000)
    expect first.status() == 201 and first.int_at("net_kg") == 5000
    expect weigh(scale, "1", "T1", february(1, 12), 5000).status() == 200
    expect weigh(scale, "1", "T1", february(1, 12), 5001).text_at("error") == "ticket_differs"
    expect weigh(scale, "2", "T1", february(1, 12), 5000).text_at("error") == "already_weighed"
    expect weigh(scale, "2", "T1", february(1, 13), -1).text_at("field") == "empty_kg"
    expect weigh(scale, "2", "T1", february(1, 13), 190_001).status() == 400
    expect weigh(scale, "2", "T1", "2028-01-01T00:00:00Z", 5000).text_at("field") == "at"
    expect weigh(with_key("truck", "T1"), "2", "T1", february(1, 13), 5000).status() == 403
  })
}

test "a late ticket takes its lifts back from the next one" {
  with_server(() => {
    (t1, scale, sue) =
      (with_key("truck", "T1"), with_key("scale", "dump"), with_key("supervisor", "sue"))
    for hour in [8, 13, 17] { _ = lift(t1, february(1, hour), "Elm St", 1) }
    _ = weigh(scale, "afternoon", "T1", february(1, 16), 20)
    expect sue.get("/trucks/T1/lifts").text_at("items.0.ticket") == "afternoon"

    _ = weigh(scale, "morning", "T1", february(1, 11), 20)
    lifts = sue.get("/trucks/T1/lifts")
    expect lifts.text_at("items.0.ticket") == "morning"
      and lifts.text_at("items.1.ticket") == "afternoon"
    expect lifts.json_at("items.2.ticket") == "null"
  })
}
