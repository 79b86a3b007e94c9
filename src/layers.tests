fn tunnel_types() -> Map<Text, Overhead> { Map.of_pairs([("gre", 24), ("vxlan", 50)]) }

fn with_overheads(overheads: [Overhead]) -> List<Layer> {
  overheads.map(overhead => Layer { tunnel_type: "gre", overhead, has_own_overhead: true })
}

test "a layer has its type's overhead, unless it gives its own" {
  expect parse("gre", tunnel_types())
    == Layer { tunnel_type: "gre", overhead: 24, has_own_overhead: false }
  expect parse("vxlan:70", tunnel_types())
    == Layer { tunnel_type: "vxlan", overhead: 70, has_own_overhead: true }
  expect parse("gre:0", tunnel_types()).overhead == 0
}

test "a layer's name has to be declared" {
  expect parse(
    each("", "ipsec", "ipsec:73", "GRE", " gre", ":24"),
    tunnel_types(),
  ) fails :undeclared
}

test "a layer's byte count has to be a non-negative integer" {
  count =
    each("", "-1", "-0", "+4", "1.5", "1e2", "0x10", " 4", "4 ", "4:4", "٤", "9223372036854775808")
  expect parse("gre:{count}", tunnel_types()) fails :bad_byte_count
}

test "the layers have to leave at least a byte" {
  expect effective_mtu(1500, []) == 1500
  expect effective_mtu(1500, with_overheads([24, 50, 0])) == 1426
  expect effective_mtu(75, with_overheads([24, 50])) == 1
  expect effective_mtu(each(74, 73, 1), with_overheads([24, 50])) is none
}

test "huge overheads don't wrap around into room" {
  huge = Int.max_value()
  expect effective_mtu(huge, with_overheads([huge - 1, huge, 2])) is none
}
