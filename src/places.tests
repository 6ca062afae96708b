import server/scenarios
import ./scenes { draw_map, with_key, with_server }

with scenarios

test "a street is in one neighborhood, however it's spelled" {
  with_server(() => {
    sue = draw_map()
    added = sue.post("/neighborhoods/south/streets", `{"streets":[" ELM   st","Pier Rd"]}`)
    expect added.json_at("moved") == `[{"name":"Elm St","neighborhood":"north"}]`

    streets = sue.get("/streets")
    expect streets.int_at("items.size") == 3 and streets.text_at("items.0.neighborhood") == "south"
    expect sue.post("/neighborhoods/west/streets", `{"streets":["Elm St"]}`).status() == 404
    expect sue.post("/neighborhoods/south/streets", `{"streets":["  "]}`).status() == 400
  })
}

test "a neighborhood can be renamed, and is removed only once it has no streets" {
  with_server(() => {
    sue = draw_map()
    expect sue.put("/neighborhoods/north", `{"name":"Uptown"}`).status() == 200
    expect sue.delete("/neighborhoods/south").status() == 409
    expect sue.delete("/streets/PIER%20RD").status() == 204
    expect sue.delete("/streets/Pier%20Rd").status() == 404
    expect sue.delete("/neighborhoods/south").status() == 204
    expect sue.get("/neighborhoods").json_at("items") == `[{"id":"north","name":"Uptown"}]`
  })
}

test "the council reads the map a page at a time, and can't change it" {
  with_server(() => {
    _ = draw_map()
    cal = with_key("council", "cal")
    first = cal.get("/streets?limit=2")
    last = cal.get("/streets?limit=2&cursor={first.text_at("next")}")
    expect last.text_at("items.0.name") == "Pier Rd" and last.json_at("next") == "null"
    expect cal.put("/neighborhoods/north", `{"name":"Mine"}`).status() == 403
  })
}
