// Helpers for the scripts that run the built server.
import exec
import json { Json }
import settings
import web

pub const admin_token = "a-long-token-for-the-admin"

data Issued is Json { token: Text }
pub data Lift is Json { id: Text, at: Moment, street: Text, liters: Int }

data NewTicket is Json {
  id: Text,
  truck: Text,
  at: Moment,
  stream: Text,
  loaded_kg: Int,
  empty_kg: Int,
  replaces: Text?,
}

pub data Figures is Json { garbage_kg: Int }
pub data Report is Json { city: Figures, neighborhoods: List<Figures> }

pub fn start() -> exec.Child {
  program = settings.program("PROGRAM") else panic("PROGRAM isn't set")
  options = exec.Start {
    output: :pipe,
    env: [exec.Variable { name: "ADMIN_TOKEN", value: admin_token }],
    overrides: exec.any_environment(),
  }

  :started(server) = exec.start(program, options) else panic("the server didn't start")
  if Exec.stream(server, :output)?.next() is none { panic("the server didn't start") }
  server
}

pub fn client(take token: Text) -> web.Client {
  url = settings.url("URL") else panic("URL isn't set")
  web.Client { site: web.site(url), auth: web.bearer_from_secret(token, url) }
}

pub fn with_key(admin: web.Client, role: Str, name: Str) -> web.Client {
  client(
    admin.post_json<Issued>(
      "/keys",
      json.object().put("role", role).put("name", name).finish(),
    ).token
  )
}

pub fn post_ticket(
  scale: web.Client,
  id: Str,
  at: Moment,
  kg: Int = 200_000,
  replaces: Str? = none,
  truck: Str = "T1",
) {
  ticket = NewTicket { id, truck, at, stream: "garbage", loaded_kg: kg, empty_kg: 0, replaces }

  _ = scale.post("/tickets", :json(json.encode(ticket)))
}

pub fn publish(admin: web.Client, month: Str) -> Report {
  admin.post_json<Report>("/months/{month}/editions", `{"note":"checked"}`)
}

type Tonnes = Decimal(1)
data InTonnes is Json { garbage_t: Tonnes }
data ReportInTonnes is Json { city: InTonnes, unallocated: InTonnes, neighborhoods: List<InTonnes> }

// `in_kg` is the same period's tonnage.
pub fn check_tonnes(admin: web.Client, from: Str, to: Str, in_kg: Report) {
  shown = admin.get_json<ReportInTonnes>("/reports/tonnage?from={from}&to={to}&unit=tonnes")
  allocated = shown.neighborhoods.sum(row => row.garbage_t)
  if allocated + shown.unallocated.garbage_t != shown.city.garbage_t {
    panic("the tonnes don't add up")
  }

  for at, row in in_kg.neighborhoods {
    if (shown.neighborhoods[at].garbage_t.units * 100 - row.garbage_kg).abs() >= 100 {
      panic("a row's tonnes are too far from its kilograms")
    }
  }

  _ = admin.get("/reports/trend?from={from}&to={to}&unit=tonnes")
}

// Adds as many as there may be.
pub fn add_neighborhoods(admin: web.Client) {
  for id in 0..1000 {
    _ = admin.request("/neighborhoods/{id}", web.Request {
      method: "PUT",
      body: :json(`{"name":"A place"}`),
    })
  }
}
