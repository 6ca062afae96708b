import server/scenarios { anonymous, kill, start }
import ./scenes { admin, issue_key, with_key, with_server, with_token }

with scenarios

test "only the admin issues keys, and a key outlasts a crash" {
  with_server(() => {
    sue = with_key("supervisor", "sue")
    kill()
    start([])

    wanted = `{"role":"truck","name":"T1"}`
    expect sue.post("/keys", wanted).status() == 403
    expect anonymous().post("/keys", wanted).status() == 401
    expect with_token("eve", "guess").post("/keys", wanted).status() == 401
    expect issue_key("admin", "eve").status() == 400
    expect issue_key("truck", "a:b").status() == 400
  })
}

test "a key is listed without its token, and stops working once it's revoked" {
  with_server(() => {
    issued = issue_key("council", "cal")
    (id, token) = (issued.text_at("id"), issued.text_at("token"))
    listed = admin().get("/keys")
    expect listed.text_at("items.0.name") == "cal" and not listed.contains(token)
    expect with_token("cal", token).get("/keys").status() == 403

    expect admin().delete("/keys/{id}").status() == 204
    expect with_token("cal", token).get("/keys").status() == 401
    expect admin().delete("/keys/{id}").status() == 404
  })
}
