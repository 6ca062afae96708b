// Publishes a month of 200 trucks, which takes more CPU time than a request usually gets.
import json { Json }
import tasks
import web
import ./built {
  add_neighborhoods_of_one_street, admin_token, check_tonnes, client, first_day, kill_and_restart,
  Lift, post_lifts, post_ticket, publish, Report, start, stop, with_key,
}

const trucks = 200
const days = 22
const streets_in_a_load = 30
const sizes = [120, 240, 360]

fn net_kg(truck: Int, day: Int) -> Int { 1200 + (truck * 7 + day * 13) % 200 }

// Each street is a neighborhood of its own, so that the month is slow to fit.
fn drive(admin: web.Client, scale: web.Client, number: Int) {
  truck = with_key(admin, "truck", "T{number}")
  for day in 0..days {
    at = first_day + 24h * day
    lifts = List.filled_by(streets_in_a_load * sizes.size, i => {
      street = (number * 5 + day * 31 + i / sizes.size) % 1000
      Lift { id: "{i}", at, street: "{street}", liters: sizes[i % sizes.size] }
    })

    post_lifts(truck, lifts)
    post_ticket(scale, "{number}-{day}", at, net_kg(number, day), truck: "T{number}")
  }
}

data Changed is Json { id: Text, change: Text }
data Changes is Json { items: List<Changed> }

fn main() {
  var server = start()
  admin = client(admin_token)
  scale = with_key(admin, "scale", "dump")
  add_neighborhoods_of_one_street(admin)

  _ = tasks.map_index(8, first => {
    for number in first..trucks by 8 { drive(admin, scale, number) }
  })

  live = admin.get_json<Report>("/reports/tonnage?month=2025-10")
  check_tonnes(admin, "2025-10", "2025-10", live)
  if publish(admin, "2025-10") != live { panic("the edition isn't the live figures") }

  _ = admin.post("/tickets/7-7/void", :json(`{}`))
  server = kill_and_restart(server)
  if admin.get_json<Report>("/reports/tonnage?month=2025-10") != live {
    panic("the published figures moved")
  }

  // The void ticket's lifts go to its truck's next one.
  changes = admin.get_json<Changes>("/months/2025-10/changes").items
  if changes != [Changed { id: "7-7", change: "voided" }, Changed { id: "7-8", change: "bins" }] {
    panic("the wrong changes are listed")
  }

  stop(server)
}
