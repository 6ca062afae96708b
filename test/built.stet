// Helpers for the scripts that run the built server.
import exec
import json { Json }
import settings
import web

pub const admin_token = "a-long-token-for-the-admin"

// 2025-10-01 at noon, for the scripts that fill a month.
pub const first_day = Moment.from_seconds(1_759_320_000)

data Issued is Json { token: Text }
pub data Lift is Json { id: Text, at: Moment, street: Text, liters: Int }

data NewTicket is Json {
  id: Text,
  truck: Text,
  at: Moment,
  stream: Text,
  loaded_kg: Int,
  empty_kg: Int,
  replaces: Text?,
}

pub data Figures is Json { garbage_kg: Int }
pub data Report is Json { city: Figures, neighborhoods: List<Figures> }

pub fn start() -> exec.Child {
  program = settings.program("PROGRAM") else panic("PROGRAM isn't set")
  options = exec.Start {
    output: :pipe,
    env: [exec.Variable { name: "ADMIN_TOKEN", value: admin_token }],
    overrides: exec.any_environment(),
  }

  :started(server) = exec.start(program, options) else panic("the server didn't start")
  if Exec.stream(server, :output)?.next() is none { panic("the server didn't start") }
  server
}

pub fn stop(take server: exec.Child) {
  if exec.stop(server, :term, 30s) is not :exited(0) { panic("the server didn't stop cleanly") }
}

pub fn kill_and_restart(take server: exec.Child) -> exec.Child {
  _ = exec.stop(server, :kill, 0s)
  start()
}

pub fn client(take token: Text) -> web.Client {
  url = settings.url("URL") else panic("URL isn't set")
  web.Client { site: web.site(url), auth: web.bearer_from_secret(token, url) }
}

pub fn with_key(admin: web.Client, role: Str, name: Str) -> web.Client {
  client(
    admin.post_json<Issued>(
      "/keys",
      json.object().put("role", role).put("name", name).finish(),
    ).token
  )
}

pub fn post_lifts(truck: web.Client, lifts: List<Lift>) {
  _ = truck.post("/lifts", :json(json.object().put("lifts", lifts).finish()))
}

pub fn post_ticket(
  scale: web.Client,
  id: Str,
  at: Moment,
  kg: Int = 200_000,
  replaces: Str? = none,
  truck: Str = "T1",
) {
  ticket = NewTicket { id, truck, at, stream: "garbage", loaded_kg: kg, empty_kg: 0, replaces }

  _ = scale.post("/tickets", :json(json.encode(ticket)))
}

pub fn publish(admin: web.Client, month: Str) -> Report {
  admin.post_json<Report>("/months/{month}/editions", `{"note":"checked"}`)
}

type Tonnes = Decimal(1)
data InTonnes is Json { garbage_t: Tonnes }
data ReportInTonnes is Json { city: InTonnes, unallocated: InTonnes, neighborhoods: List<InTonnes> }

// `in_kg` is the same period's tonnage.
pub fn check_tonnes(admin: web.Client, from: Str, to: Str, in_kg: Report) {
  shown = admin.get_json<ReportInTonnes>("/reports/tonnage?from={from}&to={to}&unit=tonnes")
  allocated = shown.neighborhoods.sum(row => row.garbage_t)
  if allocated + shown.unallocated.garbage_t != shown.city.garbage_t {
    panic("the tonnes don't add up")
  }

  for at, row in in_kg.neighborhoods {
    if (shown.neighborhoods[at].garbage_t.units * 100 - row.garbage_kg).abs() >= 100 {
      panic("a row's tonnes are too far from its kilograms")
    }
  }

  _ = admin.get("/reports/trend?from={from}&to={to}&unit=tonnes")
}

pub fn json_put(body: Str) -> web.Request { web.Request { method: "PUT", body: :json(body) } }

const max_neighborhoods = 1000

// Adds as many as there may be. Their ids are numbers from 0.
pub fn add_neighborhoods(admin: web.Client) {
  for id in 0..max_neighborhoods {
    _ = admin.request("/neighborhoods/{id}", json_put(`{"name":"A place"}`))
  }
}

pub fn add_streets(admin: web.Client, neighborhood: Int, streets: List<Text>) {
  body = json.object().put("streets", streets).finish()
  _ = admin.post("/neighborhoods/{neighborhood}/streets", :json(body))
}

// Each of those neighborhoods gets one street, whose name is its id.
pub fn add_neighborhoods_of_one_street(admin: web.Client) {
  add_neighborhoods(admin)
  for id in 0..max_neighborhoods { add_streets(admin, id, ["{id}"]) }
}
