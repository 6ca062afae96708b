// Runs the built server on real sockets and files, with the largest requests and load that it
// takes.
import json { Json }
import web
import ./built {
  add_neighborhoods, add_streets, admin_token, check_tonnes, client, kill_and_restart, Lift,
  post_lifts, post_ticket, publish, json_put, Report, start, stop, with_key,
}

const batch_size = 1000

// A load's lifts may fall on five dates, and a truck may post ten batches for each.
const batches = 50
const next_batches = 40  // The next load's first date is already full.
const weighed_at = Moment.from_seconds(1_767_960_000)  // 2026-01-09 at noon

data Share is Json { kg: Int }
data Ticket is Json { lifts: Int, shares: List<Share>, revision: Int }

fn street(number: Int) -> Text { "{number}".pad_end(200, 'x') }

// Every lift has a street and a size of its own, which is the most that a load can store.
fn post_batch(truck: web.Client, batch: Int, load_ends: Moment = weighed_at) {
  at = load_ends - 24h * (batch / 10)
  lifts = List.filled_by(batch_size, i => {
    number = batch * batch_size + i
    Lift { id: "{number}".pad_end(64, 'x'), at, street: street(number), liters: number + 1 }
  })

  post_lifts(truck, lifts)
}

fn draw_map(admin: web.Client) {
  add_neighborhoods(admin)
  for batch in 0..batches {
    add_streets(admin, batch, List.filled_by(batch_size, i => street(batch * batch_size + i)))
  }
}

// The huge loads are far too light for their bins.
fn accept(admin: web.Client, id: Str) {
  revision = admin.get_json<Ticket>("/tickets/{id}").revision
  review = json.object().put("verdict", "accept").put("revision", revision).finish()
  _ = admin.request("/tickets/{id}/review", json_put(review))
}

fn main() {
  var server = start()
  admin = client(admin_token)
  (truck, scale) = (with_key(admin, "truck", "T1"), with_key(admin, "scale", "dump"))
  draw_map(admin)

  // The truck's next load is posted first, so each ticket below has two huge loads to regroup.
  next_at = weighed_at + 96h
  for batch in 0..next_batches { post_batch(truck, batch, next_at) }
  post_ticket(scale, "next", next_at, kg: 0)

  // One batch is late, and the ticket is voided and replaced, so each way of grouping is tried.
  for batch in 1..batches { post_batch(truck, batch) }
  post_ticket(scale, "wrong", weighed_at)
  post_batch(truck, 0)
  _ = admin.post("/tickets/wrong/void", :json(`{}`))
  post_ticket(scale, "right", weighed_at, replaces: "wrong")

  // This has no lifts, so each read of its month also looks at the huge load before it.
  post_ticket(scale, "again", next_at + 1h, kg: 0)

  server = kill_and_restart(server)
  post_batch(truck, 0)

  ticket = admin.get_json<Ticket>("/tickets/right")
  if ticket.lifts != batches * batch_size { panic("a lift was lost or counted twice") }
  if admin.get_json<Ticket>("/tickets/next").lifts != next_batches * batch_size {
    panic("the next load has the wrong lifts")
  }

  if ticket.shares.size != batches or ticket.shares.sum(share => share.kg) != 200_000 {
    panic("the shares don't add up")
  }

  report = admin.get_json<Report>("/reports/tonnage?from=2022-01&to=2026-12")
  if report.city.garbage_kg != 200_000
      or report.neighborhoods.sum(row => row.garbage_kg) != 200_000 {
    panic("the report doesn't add up")
  }

  _ = admin.get("/reports/trend?from=2022-01&to=2026-12")
  _ = admin.get("/tickets?limit=1000")

  // The longest reports again, now with an edition of 1,000 rows for each of their months.
  for id in ["right", "next"] { accept(admin, id) }
  for year in 2021..=2025 {
    for month in 1..=12 { _ = publish(admin, "{year}-{month.zero_pad(2)}") }
  }

  if publish(admin, "2026-01").neighborhoods.sum(row => row.garbage_kg) != 200_000 {
    panic("the edition doesn't add up")
  }

  if admin.get_json<Report>("/reports/tonnage?from=2021-02&to=2026-01") != report {
    panic("publishing changed the figures")
  }

  _ = admin.get("/reports/trend?from=2021-02&to=2026-01")
  check_tonnes(admin, "2021-02", "2026-01", report)
  _ = admin.get("/months/2026-01")
  _ = admin.get("/months/2026-01/changes")
  stop(server)
}
