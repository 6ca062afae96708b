// These tests run the real server on a simulated network, disk and clock.
import json
import server/scenarios { TestClient, anonymous, as_user, kill, start }

with scenarios

const admin_token = "a-long-token-for-the-admin"

fn with_server(scene: fn()) {
  scenarios.run(main, settings: ["ADMIN_TOKEN={admin_token}"], scene)
}

fn admin() -> TestClient {
  as_user("admin").with_header("authorization", "Bearer {admin_token}")
}

fn with_key(role: Str, name: Str) -> TestClient {
  issued = admin().post("/keys", json.object().put("role", role).put("name", name).finish())
  expect issued.status() == 201
  as_user(name).with_header("authorization", "Bearer {issued.text_at("token")}")
}

test "only the admin issues keys, and a key outlasts a crash" {
  with_server(() => {
    sue = with_key("supervisor", "sue")
    kill()
    start([])

    wanted = `{"role":"truck","name":"T1"}`
    expect sue.post("/keys", wanted).status() == 403
    expect anonymous().post("/keys", wanted).status() == 401
    expect anonymous().with_header("authorization", "Bearer guess").post("/keys", wanted).status()
      == 401
    expect admin().post("/keys", `{"role":"admin","name":"eve"}`).status() == 400
    expect admin().post("/keys", `{"role":"truck","name":"a:b"}`).status() == 400
  })
}
