// The keys that the admin issues to trucks, the scale house and people.
import codec
import error
import json { Json }
import server/auth
import server/config
import server/http { Request, Response, Staff }
import server/verbs { Verbs }
import ./access { Role }
import ./paging { Page, Wanted }
import ./state { database, Id, Key }

pub fn add_routes(edit router: http.Router<Text>) {
  router.write("POST /keys", issue)
  router.read("GET /keys", list)
  router.write("DELETE /keys/:id", revoke)
}

pub fn sign_in(admin: config.Tokens, request: http.SignInRequest) -> auth.SignIn<Text> {
  if auth.verify_token(request.bearer(), admin) is some(proof) {
    return auth.by_proof(proof, access.admin_code)
  }

  auth.by_hash(request.bearer(), hash => {
    (_, key) = database.state().keys.find(it => it.hash, codec.hex(hash)) else return :unknown
    :found(access.caller_id(key.role, key.name), key.role.code)
  })
}

data NewKey is Json { role: Role, name: Id }
data KeyView is Json { id: Text, role: Role, name: Text }

fn issue(caller: Staff<Text>, request: Request, new: NewKey) -> Response {
  token = auth.new_token()
  database.write(request, caller, (state, tx) => {
    id = tx.new_id()
    state.keys.insert(id, Key { role: new.role, name: new.name, hash: codec.hex(token.hash) })
    http.json_of(201, KeyView { id, role: new.role, name: new.name }).with_token("token", token)
  })
}

fn list(_: Staff<Text>, request: Request, wanted: Wanted) -> Page<KeyView> {
  database.read(request, state => {
    page = state.keys.all().page(wanted.cursor, wanted.limit, (id, key) => {
      KeyView { id, role: key.role, name: key.name }
    })

    Page { items: page.items, next: page.next }
  })
}

fn revoke(caller: Staff<Text>, request: Request, id: Str) -> Response {
  database.write(request, caller, (state, _) => {
    if not state.keys.has(id) { fail error.not_found() }
    state.keys.remove(id)
    http.empty(204)
  })
}
