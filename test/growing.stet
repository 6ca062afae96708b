// A month grows until reading it takes well over a request's usual 250 ms of CPU time. The largest
// replies have to be sent at every size on the way, whichever part of the work passes that limit.
import web
import ./built {
  add_neighborhoods_of_one_street, admin_token, client, first_day, Lift, post_lifts, post_ticket,
  start, stop, with_key,
}

// Each load has a bin in each neighborhood, and a size of its own, so it's slow to fit.
fn add_load(truck: web.Client, scale: web.Client, number: Int) {
  at = first_day + 3h * number
  lifts = List.filled_by(1000, i => Lift { id: "{i}", at, street: "{i}", liters: 100 + number })
  post_lifts(truck, lifts)
  post_ticket(scale, "{number}", at, kg: 60 * (100 + number) + 100 * (number % 7))
}

fn main() {
  server = start()
  admin = client(admin_token)
  (truck, scale) = (with_key(admin, "truck", "T1"), with_key(admin, "scale", "dump"))
  add_neighborhoods_of_one_street(admin)

  for first in 0..200 by 3 {
    for number in first..first + 3 { add_load(truck, scale, number) }
    began = Clock.monotonic()
    _ = admin.get("/reports/trend?from=2022-01&to=2026-12")
    _ = admin.get("/reports/bin-weights?month=2025-10")
    _ = admin.get("/tickets?limit=1000")
    if Clock.monotonic() - began > 1.2s { break }
  }

  stop(server)
}
