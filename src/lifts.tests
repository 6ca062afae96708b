import server/scenarios
import ./scenes { february, lift, with_key, with_server }

with scenarios

test "a lift that's sent again is counted once, and each truck has its own" {
  with_server(() => {
    (t1, t2, sue) =
      (with_key("truck", "T1"), with_key("truck", "T2"), with_key("supervisor", "sue"))
    expect lift(t1, february(1, 8), "Elm St", 2).body == `{"added":2,"repeated":0}`
    expect lift(t1, february(1, 8), "ELM ST", 3).body == `{"added":1,"repeated":2}`
    expect lift(t1, february(1, 9), "Oak St", 1).body == `{"added":1,"repeated":0}`
    expect lift(t2, february(1, 8), "Pier Rd", 1).body == `{"added":1,"repeated":0}`

    expect sue.get("/trucks/T1/lifts").int_at("items.size") == 4
    later = sue.get("/trucks/T1/lifts?from={february(1, 9)}")
    expect later.int_at("items.size") == 1 and later.text_at("items.0.street") == "oak st"
    expect lift(sue, february(1, 8), "Elm St", 1).status() == 403
  })
}

test "a batch with a bad lift saves nothing, and says which it was" {
  with_server(() => {
    (t1, sue) = (with_key("truck", "T1"), with_key("supervisor", "sue"))
    clash = t1.post(
      "/lifts",
      """
        \{"lifts":[\{"id":"a","at":"{february(1, 8)}","street":"Elm St","liters":240},
        \{"id":"a","at":"{february(1, 8)}","street":"Elm St","liters":120}]}
        """,
    )
    expect clash.status() == 409 and clash.text_at("field") == "lifts[1]"

    for at in ["2027-03-01T10:30:00Z", "1970-01-01T00:00:00Z", "9999-12-31T23:59:59Z", "today"] {
      refused = lift(t1, at, "Elm St", 1)
      expect refused.status() == 400 and refused.text_at("field") == "lifts[0].at"
    }

    expect lift(t1, february(1, 8), "Elm St", 1, liters: 0).status() == 400
    expect lift(t1, february(1, 8), "Elm St", 1001).status() == 400
    expect sue.get("/trucks/T1/lifts").int_at("items.size") == 0
  })
}

test "a truck posts at most 10,000 lifts for one day" {
  with_server(() => {
    t1 = with_key("truck", "T1")
    for hour in 0..10 {
      expect lift(t1, february(1, hour), "Elm St", 1000).status() == 200
    }

    expect lift(t1, february(1, 23), "Elm St", 1).status() == 409
    expect lift(t1, february(1, 0), "Elm St", 1).status() == 200
    expect lift(t1, february(2, 0), "Elm St", 1).status() == 200
  })
}
