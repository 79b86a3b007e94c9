// Engineers declare each kind of tunnel, with the overhead of its headers.
import error
import json { Json }
import sql { Row }
import server/db { Page, Tx }
import server/http { Created }
import server/owned
import server/row_ids { Id }
import server/verbs { Verbs }
import ./access { Engineer, TunnelTypes }
import ./stacks
import ./units { Name, Overhead }

pub fn add_routes(edit router: http.Router<Text>) {
  router.read("GET /tunnel-types", list_tunnel_types)
  router.change("POST /tunnel-types", add_tunnel_type)
  router.change("PUT /tunnel-types/:name", change_overhead)
  router.change("DELETE /tunnel-types/:name", remove_tunnel_type)
}

data TunnelType is Json, Row { name: Id<TunnelTypes>, overhead: Overhead }

fn list_tunnel_types(engineer: Engineer, paging: owned.Wanted<100>) -> Page<TunnelType> {
  db.page<TunnelType>(access.tunnel_types(engineer), "name", paging.page())
}

data NewTunnelType is Json { name: Name, overhead: Overhead }

fn add_tunnel_type(engineer: Engineer, edit tx: Tx, new: NewTunnelType) -> Created<TunnelType> {
  added = tx.execute_one<TunnelType>("""
    insert into {access.tunnel_types(engineer)} (name, overhead)
    values ({new.name}, {new.overhead})
    on conflict (name) do nothing returning *
    """)
  Created(added else fail error.conflict("that tunnel type is already declared", code: "taken"))
}

data NewOverhead is Json { overhead: Overhead }

fn change_overhead(engineer: Engineer, edit tx: Tx, name: Name, new: NewOverhead) -> TunnelType {
  changed = error.found(tx.execute_one<TunnelType>("""
    update {access.tunnel_types(engineer)} set overhead = {new.overhead} where name = {name}
    returning *
    """))
  stacks.recompute_those_using(engineer, edit tx, name)
  changed
}

fn remove_tunnel_type(engineer: Engineer, edit tx: Tx, name: Name) {
  stack =
    tx.one<Text>("select stack from {access.layers(engineer)} where tunnel_type = {name} limit 1")
  if stack is not none {
    fail error.conflict("a stack has a layer of that type", code: "in_use")
  }

  tx.must_change("delete from {access.tunnel_types(engineer)} where name = {name}")
}
