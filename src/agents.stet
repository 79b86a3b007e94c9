// Engineers register the probe agent on each edge host, and give it keys of its own.
import error
import json { Json }
import sql { Row }
import server/account { Password }
import server/api_keys_sql
import server/auth
import server/db { Page, Tx }
import server/http { Created, Request, Response }
import server/idempotency_sql
import server/members
import server/owned
import server/row_ids { Id }
import server/verbs { Verbs }
import ./access { Agents, Engineer, accounts }
import ./units { Label }

pub fn add_routes(edit router: http.Router<Text>) {
  router.read("GET /agents", list_agents)
  router.change("POST /agents", add_agent)
  router.read("GET /agents/:id/keys", list_keys)
  router.with(members.slow, group => group.write("POST /agents/:id/keys", add_key))
  router.write("DELETE /agents/:id/keys/:key_id", revoke_key)
}

data Agent is Json, Row { id: Id<Agents>, host: Text, site: Text }

fn list_agents(engineer: Engineer, paging: owned.Wanted<100>) -> Page<Agent> {
  db.page<Agent>(access.agents(engineer), "id", paging.page())
}

data NewAgent is Json { host: Label, site: Label }

fn add_agent(engineer: Engineer, edit tx: Tx, new: NewAgent) -> Created<Agent> {
  added = tx.execute_one<Agent>("""
    insert into {access.agents(engineer)} (host, site) values ({new.host}, {new.site})
    on conflict (site, host) do nothing returning *
    """)
  Created(added else fail error.conflict("that site already has that host", code: "taken"))
}

// Returns the id that the library keeps an agent's keys under, or fails with 404.
fn device_id(engineer: Engineer, id: Int) -> Text {
  "{error.found(db.one<Int>("select id from {access.agents(engineer)} where id = {id}"))}"
}

data KeyList is Json { items: List<api_keys_sql.Key> }

fn list_keys(engineer: Engineer, id: Int) -> KeyList {
  KeyList { items: api_keys_sql.list_device_keys(device_id(engineer, id)) }
}

data NewKey is Json { password: Password, label: Text = "" }

// A key outlasts the session that made it, so a stolen session isn't enough to make one.
fn add_key(engineer: Engineer, request: Request, id: Int, new: NewKey) -> Response {
  rights = api_keys_sql.device_key_rights(device_id(engineer, id))
  members.confirm_password(request, engineer, new.password, accounts)
  idempotency_sql.write(request, engineer, tx => {
    token = auth.new_prefixed_token("key_")
    options = api_keys_sql.Options { sessions: accounts.sessions() }
    key = api_keys_sql.add(edit tx, engineer, new.label, token, options, rights)
    http.json(201, json.encode(key)).with_token("key", token)
  })
}

// A mistyped id gets 404, so that nobody believes that a leaked key is dead when it isn't.
fn revoke_key(engineer: Engineer, request: Request, id: Int, key_id: Str) -> Response {
  device = device_id(engineer, id)
  if not api_keys_sql.list_device_keys(device).any(key => key.id == key_id) {
    fail error.not_found()
  }

  idempotency_sql.write(request, engineer, tx => {
    api_keys_sql.revoke_device_keys(edit tx, device, key_id)
    http.empty(204)
  })
}
