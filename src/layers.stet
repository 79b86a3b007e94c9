// Reads a stack's layers, and works out how much room they leave for a packet.
import json { Json }
import sql { Row }
import ./units { Overhead, PacketSize }

// A layer that doesn't have its own overhead has its tunnel type's, and follows changes to that.
pub data Layer is Json, Row { tunnel_type: Text, overhead: Overhead, has_own_overhead: Bool }

pub type LayerError = undeclared | bad_byte_count

// Reads a layer such as "gre", or "gre:28" for one whose headers differ from its type's.
// `declared` has each tunnel type's overhead.
pub fn parse(text: Str, declared: Map<Text, Overhead>) -> Layer {
  spec name = text.cut(':').0
  spec byte_count = text.cut(':').1
  claim never panics
  claim succeeds == (declared.has(name) and if byte_count is some(digits) { is_count(digits) })
  claim if succeeds { result.tunnel_type == name and result.overhead >= 0 }
  claim if succeeds { result.has_own_overhead == (byte_count is not none) }
  claim if succeeds and byte_count is some(digits) {
    result.overhead == value_of_digits(digits, 10)
  }

  claim if succeeds and byte_count is none { declared.get(name) == some(result.overhead) }

  (tunnel_type, own) = text.cut(':')
  usual = declared.get(tunnel_type) else fail LayerError.undeclared
  written = own else return Layer { tunnel_type, overhead: usual, has_own_overhead: false }
  overhead = written.parse_digits(10) else fail LayerError.bad_byte_count
  Layer { tunnel_type, overhead, has_own_overhead: true }
}

// A non-negative integer in decimal, which fits in an Int.
spec fn is_count(digits: [u8]) -> Bool {
  digits.size > 0
    and (every digit in digits { '0' <= digit <= '9' })
    and value_of_digits(digits, 10) < 1 << 63
}

// Returns none if the layers leave no room.
pub fn effective_mtu(link_mtu: PacketSize, layers: [Layer]) -> PacketSize? {
  spec total = layers.sum(layer => layer.overhead)
  claim never panics
  claim (result is none) == (total >= link_mtu)
  claim if result is some(mtu) { mtu == link_mtu - total }

  // A stack's MTU is never zero or negative, and never more than its link carries.
  claim if result is some(mtu) { 0 < mtu <= link_mtu }

  // Subtracting can't overflow, as adding the overheads up could.
  var room = link_mtu
  for layer in layers {
    if layer.overhead >= room { return none }
    room -= layer.overhead
  }

  room
}
