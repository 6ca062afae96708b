// For a month, a truck posts all the lifts that it may, each on an unknown street of its own. The
// built server still has to answer for that month.
import web
import ./built {
  admin_token, client, first_day, Lift, post_lifts, post_ticket, publish, Report, start, stop,
  with_key,
}

// This character takes three times the room once it's in a street's key.
const long_name = "\u{1D160}".repeat(48)

fn flood_a_day(truck: web.Client, scale: web.Client, day: Int) {
  at = first_day + 24h * day
  for batch in 0..10 {
    lifts = List.filled_by(1000, i => {
      id = "{(day * 10 + batch) * 1000 + i}"
      Lift { id, at, street: id + long_name, liters: 240 }
    })

    post_lifts(truck, lifts)
  }

  post_ticket(scale, "{day}", at, kg: 1000)
}

fn main() {
  server = start()
  admin = client(admin_token)
  (truck, scale) = (with_key(admin, "truck", "T1"), with_key(admin, "scale", "dump"))
  for day in 0..31 { flood_a_day(truck, scale, day) }

  if admin.get_json<Report>("/reports/tonnage?from=2025-10&to=2025-10").city.garbage_kg != 31_000 {
    panic("the month doesn't add up")
  }

  _ = admin.get("/tickets?limit=1000")
  if publish(admin, "2025-10").city.garbage_kg != 31_000 { panic("the edition doesn't add up") }
  _ = admin.get("/months/2025-10/changes")
  stop(server)
}
