// Engineers define each stack: the MTU of its outer link, and its layers from the outside in.
import error
import json { Json }
import sql { Row }
import server/db { Page, Tx }
import server/http { Created }
import server/owned
import server/row_ids { Id }
import server/verbs { Verbs }
import ./access { Engineer, Stacks }
import ./layers { Layer }
import ./units { Name, Overhead, PacketSize }

pub fn add_routes(edit router: http.Router<Text>) {
  router.query("GET /stacks", list_stacks)
  router.query("GET /stacks/:name", show_stack)
  router.change("POST /stacks", add_stack)
  router.change("PUT /stacks/:name", redefine_stack)
  router.change("DELETE /stacks/:name", remove_stack)
}

data StackRow is Row { name: Id<Stacks>, link_mtu: PacketSize, effective_mtu: PacketSize }

data Stack is Json {
  name: Id<Stacks>,
  link_mtu: PacketSize,
  layers: List<Layer>,
  effective_mtu: PacketSize,
}

Stack is row_ids.Searchable { skip layers }

fn list_stacks(engineer: Engineer, edit tx: Tx, paging: owned.Wanted<100>) -> Page<Stack> {
  page = tx.page<StackRow>(access.stacks(engineer), "name", paging.page())
  Page { items: page.items.map(stack => with_layers(engineer, edit tx, stack)), next: page.next }
}

fn show_stack(engineer: Engineer, edit tx: Tx, name: Name) -> Stack {
  stack = tx.one<StackRow>("select * from {access.stacks(engineer)} where name = {name}")
  with_layers(engineer, edit tx, error.found(stack))
}

fn with_layers(engineer: Engineer, edit tx: Tx, stack: StackRow) -> Stack {
  Stack {
    name: stack.name,
    link_mtu: stack.link_mtu,
    layers: tx.all<Layer>("""
      select
        layer.tunnel_type,
        coalesce(layer.own_overhead, tunnel_type.overhead) as overhead,
        layer.own_overhead is not null as has_own_overhead
      from {access.layers(engineer)}
      join {access.tunnel_types(engineer)} on tunnel_type.name = layer.tunnel_type
      where layer.stack = {stack.name}
      order by layer.depth
      """),
    effective_mtu: stack.effective_mtu,
  }
}

type WrittenLayers = List<Text> where it.size <= 100, "can have at most 100 layers"

data NewStack is Json { name: Name, link_mtu: PacketSize, layers: WrittenLayers }

fn add_stack(engineer: Engineer, edit tx: Tx, new: NewStack) -> Created<Stack> {
  parsed = parse_layers(engineer, edit tx, new.layers)
  added = tx.execute_and_count("""
    insert into {access.stacks(engineer)} (name, link_mtu, effective_mtu)
    values ({new.name}, {new.link_mtu}, {mtu_or_refuse(new.link_mtu, parsed)})
    on conflict (name) do nothing
    """)
  if added == 0 {
    fail error.conflict("a stack already has that name", code: "taken")
  }

  save_layers(engineer, edit tx, new.name, parsed)
  Created(show_stack(engineer, edit tx, new.name))
}

data Definition is Json { link_mtu: PacketSize, layers: WrittenLayers }

fn redefine_stack(engineer: Engineer, edit tx: Tx, name: Name, new: Definition) -> Stack {
  parsed = parse_layers(engineer, edit tx, new.layers)
  tx.must_change("""
    update {access.stacks(engineer)}
    set link_mtu = {new.link_mtu}, effective_mtu = {mtu_or_refuse(new.link_mtu, parsed)}
    where name = {name}
    """)
  tx.execute("delete from {access.layers(engineer)} where stack = {name}")
  save_layers(engineer, edit tx, name, parsed)
  show_stack(engineer, edit tx, name)
}

fn remove_stack(engineer: Engineer, edit tx: Tx, name: Name) {
  if tx.one<Int>("select id from {access.paths(engineer)} where stack = {name} limit 1")
      is not none {
    fail error.conflict("probes have crossed that stack", code: "in_use")
  }

  tx.must_change("delete from {access.stacks(engineer)} where name = {name}")
}

// Call this after changing a tunnel type's overhead. It fails if that leaves any stack no room.
pub fn recompute_those_using(engineer: Engineer, edit tx: Tx, tunnel_type: Str) {
  affected = tx.all<StackRow>("""
    select * from {access.stacks(engineer)}
    where name in (select stack from {access.layers(engineer)} where tunnel_type = {tunnel_type})
    order by name
    """)
  for stack in affected {
    mtu = mtu_or_refuse(
      stack.link_mtu,
      with_layers(engineer, edit tx, stack).layers,
    ) catch refusal {
      fail error.with_field(refusal, "stacks.{stack.name.value}")
    }

    tx.must_change(
      "update {access.stacks(engineer)} set effective_mtu = {mtu} where name = {stack.name}"
    )
  }
}

data Declared is Row { name: Text, overhead: Overhead }

fn parse_layers(engineer: Engineer, edit tx: Tx, written: [Text]) -> List<Layer> {
  types = tx.all<Declared>("select * from {access.tunnel_types(engineer)}")
  declared = Map.of(types, declaration => (copy declaration.name, declaration.overhead))
  var parsed = List<Layer>()
  for depth, text in written {
    layer = layers.parse(text, declared) catch problem {
      fail error.with_field(refusal_of(problem), "layers[{depth}]")
    }

    parsed.push(layer)
  }

  parsed
}

fn refusal_of(problem: layers.LayerError) -> error.Error {
  match problem {
    :undeclared => error.bad_request("must name a declared tunnel type", code: "undeclared")
    :bad_byte_count => error.bad_request(
      "must have a byte count that's a non-negative integer",
      code: "bad_byte_count",
    )
  }
}

fn mtu_or_refuse(link_mtu: PacketSize, parsed: [Layer]) -> PacketSize {
  layers.effective_mtu(link_mtu, parsed)
    else fail error.bad_request("the overheads meet or exceed the link's MTU", code: "no_room")
}

fn save_layers(engineer: Engineer, edit tx: Tx, stack: Str, parsed: [Layer]) {
  for depth, layer in parsed {
    own_overhead = if layer.has_own_overhead { some(layer.overhead) } else { none }
    tx.execute("""
      insert into {access.layers(engineer)} (stack, depth, tunnel_type, own_overhead)
      values ({stack}, {depth}, {layer.tunnel_type}, {own_overhead})
      """)
  }
}
