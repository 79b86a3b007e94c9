// Engineers declare each kind of tunnel, with the overhead of its headers.
import error
import json { Json }
import sql { Row }
import server/db { Tx }
import server/http { Created }
import server/row_ids { Id }
import server/verbs { Verbs }
import ./access { Engineer, TunnelTypes }
import ./units { Name, Overhead }

pub fn add_routes(edit router: http.Router<Text>) {
  router.change("POST /tunnel-types", add_tunnel_type)
}

data TunnelType is Json, Row { name: Id<TunnelTypes>, overhead: Overhead }
data NewTunnelType is Json { name: Name, overhead: Overhead }

fn add_tunnel_type(engineer: Engineer, edit tx: Tx, new: NewTunnelType) -> Created<TunnelType> {
  added = tx.execute_one<TunnelType>("""
    insert into {access.tunnel_types(engineer)} (name, overhead)
    values ({new.name}, {new.overhead})
    on conflict (name) do nothing returning *
    """)
  Created(added else fail error.conflict("that tunnel type is already declared", code: "taken"))
}
