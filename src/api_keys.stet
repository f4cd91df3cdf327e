// The routes with which managers give keys to scales, the laboratory and suppliers.
import codec
import error
import json { Json }
import server/auth
import server/http { Created, Reply, Request, Response }
import server/verbs { Verbs }
import ./access { Manager }
import ./names { Label, Name }
import ./paging { Paging }
import ./state { database, ApiKey, Holder, KeyDetails }

pub fn add_routes(edit router: http.Router<Text>) {
  router.write("POST /keys", issue)
  router.read("GET /keys", list)
  router.read("GET /keys/:id", show)
  router.write("DELETE /keys/:id", revoke)
}

type Role = scale | lab | supplier
data NewKey is Json { label: Label, role: Role, supplier: Name? }

data KeyReply is Json {
  id: Text,
  label: Text,
  role: Role,
  supplier: Text?,
  issued_by: Text,
  revoked: Bool? = none,  // Only `show` gives this.
}

fn NewKey.holder(self) -> Holder {
  match (@role, @supplier) {
    (:scale, none) => :scale
    (:lab, none) => :lab
    (:supplier, some(name)) => :supplier(name)
    else => fail error.bad_request("A supplier's key names its supplier, and no other key does.")
  }
}

fn key_reply(id: Str, key: KeyDetails) -> KeyReply {
  role: Role = match key.holder {
    :scale => :scale
    :lab => :lab
    :supplier(_) => :supplier
  }

  supplier: Text? = if key.holder is :supplier(name) { name } else { none }
  KeyReply { id, label: key.label, role, supplier, issued_by: key.issued_by }
}

fn issue(manager: Manager, request: Request, new: NewKey) -> Response {
  holder = new.holder()
  token = auth.new_token()
  database.write(request, manager, (state, tx) => {
    if holder is :supplier(name) and not state.yard.suppliers.has(name) {
      fail error.new(422, "There's no such supplier.", code: "unknown_supplier")
    }

    id = tx.new_id()
    key = ApiKey { label: new.label, holder, hash: codec.hex(token.hash), issued_by: tx.user_id }
    state.keys.insert(id, key)
    Created(key_reply(id, key.details())).respond().with_token("token", token)
  })
}

fn list(_: Manager, request: Request, wanted: Paging) -> Response {
  paging.respond(database.read(request, state => {
    state.keys.all().page(wanted.cursor, wanted.limit, (id, key) => key_reply(id, key.details()))
  }))
}

fn show(_: Manager, request: Request, id: Str) -> KeyReply {
  database.read(request, state => {
    key = error.found(state.keys.get(id)?.details() else state.revoked_keys.get(id))
    KeyReply { ..key_reply(id, key), revoked: not state.keys.has(id) }
  })
}

fn revoke(manager: Manager, request: Request, id: Str) -> Response {
  database.write(request, manager, (state, _) => {
    state.revoked_keys.insert(id, error.found(state.keys.get(id)).details())
    state.keys.remove(id)
    http.empty(204)
  })
}
